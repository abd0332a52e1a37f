// Builds a bit string, up to a word at a time.

import cursor/bits
import ./bit_string { Bits }

// A word has room for this many bits after those of an unfinished byte.
pub const max_put = 56

pub type PutSize = Int where 0 <= it <= max_put

// `bytes` has all that's been written, and then some to spare, so that each put can store a whole
// word without a branch. The top of `unfinished` has the bits that don't yet fill a byte.
pub type Writer { bytes: List<u8>, pub readonly size: Size = 0, unfinished: u64 = 0 }

// Returns an empty writer, which won't have to grow until it has more than `room` bits.
pub fn Writer.new(room: Size) -> Writer { Writer { bytes: List.filled(room / 8 + 32, 0) } }

// Writes the top `count` bits of `word`, whose other bits have to be zeros.
pub inline fn Writer.put(edit self, word: u64, count: PutSize) {
  (at, used) = (@size / 8, @size % 8)
  if at + 8 > @bytes.size { @bytes = grown(@bytes.take(), 2 * at + 8) }

  joined = @unfinished | (word >> used)
  @bytes.store_be64(at, joined)
  @unfinished = joined <<% ((used + count) & 56)
  @size += count
}

// Does the same for as many as 64 bits.
pub inline fn Writer.put_wide(edit self, word: u64, count: Int) {
  if count <= max_put {
    @put(word, count)
  } else {
    @put(top_bits(word, 32), 32)
    @put(word <<% 32, count - 32)
  }
}

// This takes the list and returns it, so that a caller's writer can stay in registers.
fn grown(take bytes: List<u8>, size: Int) -> List<u8> {
  claim result.size >= size

  bytes.grow_to(size, 0)
  bytes
}

// Writes `count` bits of `source`, starting at its bit `from`.
pub fn Writer.append(edit self, source: [u8], from: Size, count: Size) {
  require from + count <= 8 * source.size

  head = min(@size.round_up(8) - @size, count)
  @put(top_bits(bits.peek_at(source, from), head), head)
  if head == count { return }

  end = @size + count - head
  @bytes.grow_to(end / 8 + 8, 0)
  fill_from(source, from + head, edit @bytes[@size / 8..end.ceil_div(8)])
  @size = end
  @unfinished = top_bits(u64(@bytes[end / 8]) << 56, end % 8)
}

// Carries on for `count` more bits, each the same as the one that's `period` bits before it.
pub fn Writer.repeat(edit self, period: Size, count: Size) {
  require period <= @size, period > 0 or count == 0

  (start, end) = (@size - period, @size + count)
  @bytes.grow_to(end / 8 + 8, 0)

  // Each round copies from as many whole periods back as there are, so their number soon doubles.
  while @size < end {
    from = start + (@size - start) % period
    (at, available) = (@size / 8, min(@size - from, end - @size))
    if @size % 8 != 0 or available < 8 {
      head = min(8 - @size % 8, available)
      @put(top_bits(bits.peek_at(@bytes, from), head), head)
    } else {
      fill_from(@bytes[..at], from, edit @bytes[at..at + available / 8])
      @size += available.round_down(8)
    }
  }
}

// Some bits from the highest down, and then zeros.
pub type Clip = [u64; 4]

// A clip has room for this many bits after those of an unfinished byte.
pub const max_clip = 248

// Returns a copy of the last `count` bits that were written.
pub inline fn Writer.clip(self, count: u8) -> Clip {
  require count <= max_clip, count <= @size

  var clip = [u64(0); 4]
  for done in 0..Int(count) by 32 {
    half = top_bits(bits.peek_at(@bytes, @size - count + done), min(count - done, 32))
    clip[done / 64] |= half >> (done % 64)
  }

  clip
}

// Writes a clip that has `count` bits.
pub inline fn Writer.put_clip(edit self, clip: Clip, count: u8) {
  (at, used) = (@size / 8, @size % 8)
  if at + 32 > @bytes.size { @bytes = grown(@bytes.take(), 2 * at + 32) }

  edit room = @bytes[at..at + 32]
  var carried = @unfinished
  for k in 0..4 {
    room.store_be64(8 * k, carried | (clip[k] >> used))
    carried = (clip[k] <<% 1) <<% (63 - used)
  }

  @unfinished = u64(room[(used + count) / 8]) << 56
  @size += count
}

pub fn Writer.clear(edit self) { (@size, @unfinished) = (0, 0) }

// Returns what's been written, from the highest bit down.
pub fn Writer.first_word(self) -> u64 {
  require @size < 64

  top_bits(@bytes.load_be64(0), @size)
}

pub inline fn Writer.finish(take self) -> Bits { Bits.first(@bytes, @size) }

// Returns just the first `size` bits.
pub inline fn Writer.finish_at(take self, size: Size) -> Bits {
  require size <= @size

  Bits.first(@bytes, size)
}

// Returns the parts, one after another.
pub fn join(parts: [Bits]) -> Bits {
  var writer = Writer.new(parts.sum(part => part.size))
  for part in parts { writer.append(part.bytes, 0, part.size) }
  writer.finish()
}

// Returns the word with all but its top `count` bits cleared.
pub inline fn top_bits(word: u64, count: Int) -> u64 {
  require 0 <= count < 64

  word & ~(u64.max_value() >> count)
}

// Fills `target` with the bits of `source` from its bit `from` on, and zeros if those run out.
pub simd fn fill_from(source: [u8], from: Size, edit target: [u8]) {
  require from / 8 + target.size <= source.size

  (rest, shift) = (source[from / 8..], from % 8)
  if rest.is_empty() { return }
  paired = min(target.size, rest.size - 1)
  for at in 0..paired { target[at] = byte_between(rest[at], rest[at + 1], shift) }
  if paired < target.size { target[paired] = rest[paired] <<% shift }
}

// Returns the eight bits that start `shift` bits into the first of two bytes.
pub inline fn byte_between(first: u8, second: u8, shift: Int) -> u8 {
  require 0 <= shift < 8

  (first <<% shift) | ((second >> 1) >> (7 - shift))
}
