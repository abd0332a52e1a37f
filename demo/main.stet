// A program that uses the package. It archives a strip of lace, shows what that lace never does,
// and gets the strip back.

import lace
import lace/notation
import ./made_up

fn main() {
  instructions = made_up.strip(seed: 1, rows: 2000)
  Console.print("The strip begins:")
  for row in instructions.lines().first_items(3) { Console.print("  {row}") }

  input = notation.to_bits(instructions)
  stream = lace.compress(input)
  Console.print(
    "{instructions.size} characters, {input.bytes.size} bytes as bits, {stream.size} compressed"
  )

  patterns = lace.absent_patterns(stream)
  shortest = patterns.first_items(4).map(pattern => "{pattern}").join(", ")
  Console.print("{patterns.size} absent patterns were worth keeping, starting with {shortest}")

  restored = notation.to_text(lace.decompress(stream, max_bits: 1_000_000))
  Console.print("It came back the same: {restored == instructions}")

  _ = lace.decompress(stream[..stream.size - 1], max_bits: 1_000_000) catch refusal {
    Console.print("Without its last byte: {refusal}")
  }
}
