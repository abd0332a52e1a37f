// Runs a few megabytes of each kind of input through the built package, and prints the times.

import lace { Bits }
import random
import lace/notation
import ../bench/pieces
import ../demo/made_up
import ./timed { round_trip }

const size = 4_000_000

// `checksum` ended the stream that the package wrote for this strip before it was tuned.
fn check_long_strip(is_mixed: Bool, checksum: u32) {
  instructions = pieces.make(:strip, seed: 0, is_mixed: is_mixed)
  stream = lace.compress(notation.to_bits(instructions))
  if stream.le32(stream.size - 4) != checksum { panic("a strip's stream has changed") }
  restored = notation.to_text(lace.decompress(stream, max_bits: 100_000_000))
  if restored != instructions { panic("a strip didn't come back the same") }
}

fn main() {
  check_long_strip(is_mixed: false, checksum: 0x0690_dbd0)
  check_long_strip(is_mixed: true, checksum: 0xa964_d544)

  var rng = random.new(1)

  strip = notation.to_bits(made_up.strip(seed: 1, rows: 240_000))
  if round_trip("lace", strip) > strip.bytes.size / 4 { panic("lace should shrink to a quarter") }

  zeros = Bits.of_bytes(List.filled(size, u8(0)))
  if round_trip("zeros", zeros) > 21 { panic("every zero should be forced") }

  // Noise has the most different windows, and no pattern that pays.
  noise = Bits.of_bytes(rng.bytes(size))
  if round_trip("noise", noise) > size + 21 { panic("noise should be stored as it is") }
}
