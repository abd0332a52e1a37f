// The round trip that the timing scripts share.

import lace { Bits }

// Returns the size of the stream.
pub fn round_trip(name: Str, input: Bits) -> Size {
  start = Clock.monotonic()
  stream = lace.compress(input)
  compressed = Clock.monotonic()
  output = lace.decompress(stream, max_bits: input.size)
  end = Clock.monotonic()

  Console.print(
    "{name}: {input.bytes.size} bytes to {stream.size}, with {lace.absent_patterns(stream).size} patterns"
  )
  Console.print(
    "  {(compressed - start).ms()} ms to compress, {(end - compressed).ms()} ms to decompress"
  )
  if output != input { panic("{name} didn't come back the same") }
  stream.size
}
