// Runs a few megabytes of each kind of input through the built package, and prints the times.

import lace { Bits }
import random
import lace/notation
import ../demo/made_up
import ./timed { round_trip }

const size = 4_000_000

fn main() {
  var rng = random.new(1)

  strip = notation.to_bits(made_up.strip(seed: 1, rows: 240_000))
  if round_trip("lace", strip) > strip.bytes.size / 4 { panic("lace should shrink to a quarter") }

  zeros = Bits.of_bytes(List.filled(size, u8(0)))
  if round_trip("zeros", zeros) > 21 { panic("every zero should be forced") }

  // Noise has the most different windows, and no pattern that pays.
  noise = Bits.of_bytes(rng.bytes(size))
  if round_trip("noise", noise) > size + 21 { panic("noise should be stored as it is") }
}
