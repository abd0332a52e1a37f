// Builds a bit string, up to a word at a time.

import hint
import cursor/bits
import ./bit_string { Bits }

// A word has room for this many bits after those of an unfinished byte.
pub const max_put = 56

pub type PutSize = Int where 0 <= it <= max_put

// `bytes` has all that's been written, and then spare zeros, so that each put can store a whole
// word without a branch. The top of `unfinished` has the bits that don't yet fill a byte.
pub type Writer { bytes: List<u8>, pub readonly size: Size = 0, unfinished: u64 = 0 }

// Returns an empty writer, which won't have to grow until it has more than `room` bits.
pub fn Writer.new(room: Size) -> Writer { Writer { bytes: List.filled(room / 8 + 8, 0) } }

// Writes the top `count` bits of `word`, whose other bits have to be zeros.
pub inline fn Writer.put(edit self, word: u64, count: PutSize) {
  (at, used) = (@size / 8, @size % 8)
  if at + 8 > @bytes.size { @bytes = grown(@bytes.take(), 2 * at + 8) }

  joined = @unfinished | (word >> used)
  @bytes.store_be64(at, joined)
  @unfinished = joined <<% ((used + count) & 56)
  @size += count
}

// Does the same for as many as 64 bits.
pub inline fn Writer.put_wide(edit self, word: u64, count: Int) {
  if count <= max_put {
    @put(word, count)
  } else {
    hint.cold_path()
    @put(top_bits(word, 32), 32)
    @put(word <<% 32, count - 32)
  }
}

// This takes the list and returns it, so that a caller's writer can stay in registers.
fn grown(take bytes: List<u8>, size: Int) -> List<u8> {
  claim result.size >= size

  hint.no_inline()
  bytes.grow_to(size, 0)
  bytes
}

// Writes `count` bits of `source`, starting at its bit `from`.
pub fn Writer.append(edit self, source: [u8], from: Size, count: Size) {
  @bytes.grow_to((@size + count) / 8 + 8, 0)
  copy_bits(source, from, count, edit @bytes[@size / 8..], @size % 8)
  @advance(count)
}

fn Writer.advance(edit self, count: Size) {
  @size += count
  @unfinished = u64(@bytes[@size / 8]) << 56
}

pub inline fn Writer.finish(take self) -> Bits { Bits.first(@bytes, @size) }

// Returns just the first `size` bits.
pub inline fn Writer.finish_at(take self, size: Size) -> Bits {
  require size <= @size

  Bits.first(@bytes, size)
}

// Returns the parts, one after another.
pub fn join(parts: [Bits]) -> Bits {
  var writer = Writer.new(parts.sum(part => part.size))
  for part in parts { writer.append(part.bytes, 0, part.size) }
  writer.finish()
}

// Returns the word with all but its top `count` bits cleared.
pub inline fn top_bits(word: u64, count: Int) -> u64 {
  require 0 <= count < 64

  word & ~(u64.max_value() >> count)
}

// Copies bits to `target`, which has `used` bits and then zeros, with a word to spare.
simd fn copy_bits(source: [u8], from: Size, count: Size, edit target: [u8], used: Int) {
  require 0 <= used < 8

  head = min(8 - used, count)
  target[0] |= u8(top_bits(bits.peek_at(source, from), head) >> (56 + used))

  // The target is now at the start of a byte, and each of its bytes comes from two of the source.
  (start, shift) = ((from + head) / 8, (from + head) % 8)
  whole = max(count - head - 1, 0) / 8
  if whole > 0 {
    shift_bytes(source[start..start + whole + 1], shift, edit target[1..1 + whole])
  }

  done = head + 8 * whole
  target[1 + whole] = u8(top_bits(bits.peek_at(source, from + done), count - done) >> 56)
}

inline fn shift_bytes(source: [u8], shift: Int, edit target: [u8]) {
  require 0 <= shift < 8, source.size == target.size + 1

  for at in 0..target.size { target[at] = byte_between(source[at], source[at + 1], shift) }
}

// Returns the eight bits that start `shift` bits into the first of two bytes.
pub inline fn byte_between(first: u8, second: u8, shift: Int) -> u8 {
  require 0 <= shift < 8

  (first <<% shift) | ((second >> 1) >> (7 - shift))
}
