// Laws about `compress` and `decompress` together, which hold for every input.

import ./coder/envelope
import ./lace { Bits, PatternSize }

fn is_refused(stream: [u8], max_bits: Size) -> Bool {
  _ = lace.decompress(stream, max_bits) catch _ { return true }
  false
}

// A stream is refused if any of its end is missing.
pub fn refuses_cut_stream(input: Bits, limit: PatternSize, max_bits: Size, size: Size) -> Bool {
  claim result

  stream = lace.compress(input, limit)
  if size >= stream.size { return true }

  // What's left still states the whole stream's size.
  proof envelope.cut_is_noticed(stream, size)
  is_refused(stream[..size], max_bits)
}

// A stream is refused if any one of its bytes has changed.
pub fn refuses_changed_byte(
  input: Bits,
  limit: PatternSize,
  max_bits: Size,
  at: Size,
  byte: u8,
) -> Bool {
  claim result

  var stream = lace.compress(input, limit)
  if at >= stream.size or stream[at] == byte { return true }
  proof envelope.changed_byte_is_noticed(stream, at, byte)
  stream[at] = byte
  is_refused(stream, max_bits)
}
