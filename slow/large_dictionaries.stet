// Times the inputs that are hardest for the package, which have hundreds of thousands of patterns.

import lace { Bits }
import random
import ../test/timed { round_trip }

const size = 4_000_000

fn main() {
  var rng = random.new(1)

  // Repeated noise has the most patterns that pay, and so the largest automaton.
  repeated = Bits.of_bytes(rng.bytes(size / 32).repeat(32))
  if round_trip("repeated noise", repeated) > size / 2 { panic("repeats should shrink by half") }

  // Sparse noise has many different windows that start alike, and so takes the most splits.
  sparse = List.filled_by(size, _ => u8.wrap(rng.next() & rng.next() & rng.next()))
  _ = round_trip("sparse noise", Bits.of_bytes(sparse))
}
