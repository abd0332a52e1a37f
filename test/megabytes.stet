// Runs a few megabytes of each kind of input through the built package, and prints the times.

import lace { Bits }
import random
import lace/notation
import ../demo/made_up

const size = 4_000_000

// Returns the size of the stream.
fn round_trip(name: Str, input: Bits) -> Size {
  start = Clock.monotonic()
  stream = lace.compress(input)
  compressed = Clock.monotonic()
  output = lace.decompress(stream, max_bits: input.size)
  end = Clock.monotonic()

  Console.print(
    "{name}: {input.bytes.size} bytes to {stream.size}, with {lace.absent_patterns(stream).size} patterns"
  )
  Console.print(
    "  {(compressed - start).ms()} ms to compress, {(end - compressed).ms()} ms to decompress"
  )
  if output != input { panic("{name} didn't come back the same") }
  stream.size
}

fn main() {
  var rng = random.new(1)

  strip = notation.to_bits(made_up.strip(seed: 1, rows: 240_000))
  if round_trip("lace", strip) > strip.bytes.size / 4 { panic("lace should shrink to a quarter") }

  zeros = Bits.of_bytes(List.filled(size, u8(0)))
  if round_trip("zeros", zeros) > 21 { panic("every zero should be forced") }

  // Noise has the most different windows, and no pattern that pays.
  noise = Bits.of_bytes(rng.bytes(size))
  if round_trip("noise", noise) > size + 21 { panic("noise should be stored as it is") }

  // Repeated noise has the most patterns that pay, and so the largest automaton.
  repeated = Bits.of_bytes(rng.bytes(size / 32).repeat(32))
  if round_trip("repeated noise", repeated) > size / 2 { panic("repeats should shrink by half") }

  // Sparse noise has many different windows that start alike, and so takes the most splits.
  sparse = List.filled_by(size, _ => u8.wrap(rng.next() & rng.next() & rng.next()))
  _ = round_trip("sparse noise", Bits.of_bytes(sparse))
}
