// Wraps a body of bytes so that truncation and damage are found before anything reads it.
//
//   4 bytes   "LAC1" for a stream or "ALB1" for an album. The last is the format's version.
//   8 bytes   the size of the body, little-endian
//   the body
//   4 bytes   the CRC-32 of all the bytes before it, little-endian
//
// A checksum alone would miss one cut in four billion. With the size, none is missed.

import crc
import ./refusal { Refusal }

must not panic

// `mismatch` is the refusal for bytes that start some other way.
pub table Kind | magic: Str | mismatch: Refusal {
  stream       | "LAC1"     | :not_a_stream
  album        | "ALB1"     | :not_an_album
}

const magic_size = 4
const header_size = 12
const checksum_size = 4

pub fn seal(body: [u8], kind: Kind = :stream) -> List<u8> {
  claim is_intact(result, kind) and body_of(result) == body

  var stream = List<u8>()
  stream.extend(kind.magic)
  stream.put_le64(u64(body.size))
  stream.extend(body)
  stream.put_le32(crc.crc32(0, stream))
  stream
}

// Returns the body.
pub fn open(stream: [u8], kind: Kind = :stream) -> [u8] fails Refusal {
  claim succeeds == is_intact(stream, kind)
  claim if succeeds { result == body_of(stream) }

  start = stream.first_items(magic_size)
  if start != kind.magic.bytes[..start.size] { fail kind.mismatch }
  if stream.size < header_size + checksum_size { fail :truncated }

  end = stream.size - checksum_size
  stated_size = stream.load_le64(magic_size)
  if stated_size > u64(end - header_size) { fail :truncated }
  if stated_size < u64(end - header_size) { fail :trailing_bytes }
  if stream.load_le32(end) != crc.crc32(0, stream[..end]) { fail :bad_checksum }
  stream[header_size..end]
}

// Whether a stream has the right start, the size that it states, and the right checksum.
pub spec fn is_intact(stream: [u8], kind: Kind) -> Bool {
  stream.size >= 16
    and stream[..4] == kind.magic.bytes
    and stream.le64(4) is some(body_size)
    and body_size == stream.size - 16
    and stream.le32(stream.size - 4) == some(crc.crc32_of(0, stream[..stream.size - 4]))
}

pub spec fn body_of(stream: [u8]) -> [u8] {
  if stream.size >= 16 { stream[12..stream.size - 4] } else { [] }
}

// No part of an intact stream is intact if its end is missing.
pub proof fn cut_is_noticed(stream: [u8], size: Int, kind: Kind) {
  require is_intact(stream, kind), 0 <= size < stream.size
  claim not is_intact(stream[..size], kind)
}

// Nor is one in which any one byte has been changed.
pub proof fn changed_byte_is_noticed(stream: [u8], at: Int, byte: u8, kind: Kind) {
  require is_intact(stream, kind), 0 <= at < stream.size, byte != stream[at]
  claim not is_intact(stream.with_item_at(at, byte), kind)

  end = stream.size - 4
  if at < end { crc.crc32_shows_change(0, stream[..end], at, byte) }
}
