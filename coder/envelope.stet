// Wraps a body of bytes so that truncation and damage are found before anything reads it.
//
//   4 bytes   "LAC1" for a stream or "ALB1" for an album. The last is the format's version.
//   8 bytes   the size of the body, little-endian
//   the body
//   4 bytes   the CRC-32 of all the bytes before it, little-endian
//
// A checksum alone would miss one cut in four billion. With the size, none is missed.

import crc
import ./refusal { Refusal }

must not panic

// `mismatch` is the refusal for bytes that start some other way.
pub table Kind | magic: Str | mismatch: Refusal {
  stream       | "LAC1"     | :not_a_stream
  album        | "ALB1"     | :not_an_album
}

const magic_size = 4
const header_size = 12
const checksum_size = 4

pub fn seal(body: [u8], kind: Kind) -> List<u8> {
  claim is_intact(result, kind) and body_of(result) == body

  var sealed = List<u8>()
  sealed.extend(kind.magic)
  sealed.put_le64(u64(body.size))
  sealed.extend(body)
  sealed.put_le32(crc.crc32(0, sealed))
  sealed
}

// Returns the body.
pub fn open(sealed: [u8], kind: Kind) -> [u8] fails Refusal {
  claim succeeds == is_intact(sealed, kind)
  claim if succeeds { result == body_of(sealed) }

  start = sealed.first_items(magic_size)
  if start != kind.magic.bytes[..start.size] { fail kind.mismatch }
  if sealed.size < header_size + checksum_size { fail :truncated }

  end = sealed.size - checksum_size
  stated_size = sealed.load_le64(magic_size)
  if stated_size > u64(end - header_size) { fail :truncated }
  if stated_size < u64(end - header_size) { fail :trailing_bytes }
  if sealed.load_le32(end) != crc.crc32(0, sealed[..end]) { fail :bad_checksum }
  sealed[header_size..end]
}

// Whether the bytes have the right start, the size that they state, and the right checksum.
pub spec fn is_intact(sealed: [u8], kind: Kind) -> Bool {
  sealed.size >= 16
    and sealed[..4] == kind.magic.bytes
    and sealed.le64(4) is some(body_size)
    and body_size == sealed.size - 16
    and sealed.le32(sealed.size - 4) == some(crc.crc32_of(0, sealed[..sealed.size - 4]))
}

pub spec fn body_of(sealed: [u8]) -> [u8] {
  if sealed.size >= 16 { sealed[12..sealed.size - 4] } else { [] }
}

// Intact bytes are no longer intact if any of their end is missing.
pub proof fn cut_is_noticed(sealed: [u8], size: Int, kind: Kind) {
  require is_intact(sealed, kind), 0 <= size < sealed.size
  claim not is_intact(sealed[..size], kind)
}

// Nor are they if any one of them has been changed.
pub proof fn changed_byte_is_noticed(sealed: [u8], at: Int, byte: u8, kind: Kind) {
  require is_intact(sealed, kind), 0 <= at < sealed.size, byte != sealed[at]
  claim not is_intact(sealed.with_item_at(at, byte), kind)

  end = sealed.size - 4
  if at < end { crc.crc32_shows_change(0, sealed[..end], at, byte) }
}
