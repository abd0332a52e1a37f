// Builds a bit string, up to a word at a time.

import ./bit_string { Bits }
import ./digits { is_clean, is_set, peek, stretch, top, repeats }

must only panic explicitly

// A word has room for this many bits after those of an unfinished byte.
pub const max_put = 56

pub type PutSize = Int where 0 <= it <= max_put

// A writer that has to grow takes no more than about this many bytes beyond those that it needs.
const max_spare = 1 << 16

// `bytes` has all that's been written, and then some to spare, so that each put can store a whole
// word without a branch. The top of `unfinished` has the bits that don't yet fill a byte.
pub type Writer { bytes: List<u8>, pub readonly size: Size = 0, unfinished: u64 = 0 }
  where size <= 8 * bytes.size and bytes.size >= 8
  claim is_clean(@unfinished, @size % 8)
  claim every k in 0..@size % 8 {
    has_bit(@unfinished, 63 - k) == is_set(@bytes, @size - @size % 8 + k)
  }

pub spec fn Writer.written(self) -> [Bool] { stretch(@bytes, 0, @size) }

// Whether a writer that had this many bytes has grown no further than it should.
spec fn Writer.is_lean(self, had: Int) -> Bool {
  @bytes.size <= max(had, @size / 8 + 32 + max_spare)
}

// Returns an empty writer, which won't have to grow until it has more than `room` bits.
pub fn Writer.new(room: Size) -> Writer {
  claim result.size == 0

  Writer { bytes: List.filled(room / 8 + 32, 0) }
}

// Writes the top `count` bits of `word`.
pub inline fn Writer.put(edit self, word: u64, count: PutSize) {
  proved require is_clean(word, count)
  claim @size == old @size + count and @bytes.size >= old @bytes.size
  claim @written() == (old self).written() + top(word, count)
  claim @is_lean(old @bytes.size)

  (at, used) = (@size / 8, @size % 8)
  if at + 8 > @bytes.size { @bytes = grown(@bytes.take(), at + 8) }

  joined = digits.follow_with(@unfinished, used, word)
  store_word(edit @bytes, at, joined)
  filled = (used + count) & 56
  proof digits.shifted_left(joined, filled)

  @unfinished = joined <<% filled
  @size += count
}

// Does the same for as many as 64 bits.
pub inline fn Writer.put_wide(edit self, word: u64, count: Int) {
  require 0 <= count <= 64
  proved require is_clean(word, count)
  claim @size == old @size + count
  claim @written() == (old self).written() + top(word, count)

  if count <= max_put {
    @put(word, count)
  } else {
    @put(top_bits(word, 32), 32)
    @put(word <<% 32, count - 32)
  }
}

inline fn store_word(edit bytes: [u8], at: Size, word: u64) {
  require at + 8 <= bytes.size
  claim every i in 0..8 * at { is_set(bytes, i) == is_set(old bytes, i) }
  claim every i in 8 * at..8 * at + 64 { is_set(bytes, i) == has_bit(word, 8 * at + 63 - i) }

  bytes.store_be64(at, word)
  proof digits.bits_of_word(bytes, at)
}

// This takes the list and returns it, so that a caller's writer can stay in registers. The list's
// own capacity still doubles, but that takes no memory until it's filled.
fn grown(take bytes: List<u8>, needed: Size) -> List<u8> {
  require needed > bytes.size
  claim needed <= result.size <= needed + max_spare
  claim every at in 0..8 * bytes.size { is_set(result, at) == is_set(bytes, at) }

  bytes.grow_to(needed + min(needed, max_spare), 0)
  bytes
}

// Writes `count` bits of `source`, starting at its bit `from`.
pub fn Writer.append(edit self, source: [u8], from: Size, count: Size) {
  require from + count <= 8 * source.size
  claim @size == old @size + count
  claim @written() == (old self).written() + stretch(source, from, from + count)

  head = min(@size.round_up(8) - @size, count)
  @put(top_bits(peek(source, from), head), head)
  if head == count { return }

  end = @size + count - head
  spec before = @bytes
  @bytes.grow_to(end / 8 + 8, 0)
  fill_from(source, from + head, edit @bytes[@size / 8..end.ceil_div(8)])
  proof {
    digits.bytes_agree(@bytes, 0, before, 0, @size / 8)
    prove every i in @size..end { is_set(@bytes, i) == is_set(source, from + head + i - @size) }
  }

  @size = end
  @unfinished = top_bits(u64(@bytes[end / 8]) << 56, end % 8)
}

// Carries on for `count` more bits, each the same as the one that's `period` bits before it.
pub fn Writer.repeat(edit self, period: Size, count: Size) {
  require period <= @size, period > 0 or count == 0
  claim @size == old @size + count
  claim @written()[..old @size] == (old self).written()
  claim repeats(@written()[old @size - period..], period)

  (start, end) = (@size - period, @size + count)
  spec before = @bytes
  @bytes.grow_to(end / 8 + 8, 0)
  proof digits.bytes_agree(@bytes, 0, before, 0, before.size)

  // Each round copies from as many whole periods back as there are, so their number soon doubles.
  while @size < end {
    invariant repeats(@written()[start..], period)  // So any whole number of periods back will do.
    decreases end - @size

    spec done = @written()
    from = start + (@size - start) % period
    @copy_some(from, min(@size - from, end - @size))
    proof digits.repeats_on(done[start..], @written()[start..], period)
  }
}

// Writes some of the `available` bits from `from` on again.
inline fn Writer.copy_some(edit self, from: Size, available: Size) {
  require available > 0, from + available <= @size, @size + available <= 8 * @bytes.size
  claim old @size < @size <= old @size + available and @bytes.size >= old @bytes.size
  claim @written() == (old self).written() + (old self).written()[from..from + @size - old @size]

  if @size % 8 != 0 or available < 8 {
    head = min(8 - @size % 8, available)
    @put(top_bits(peek(@bytes, from), head), head)
  } else {
    at = @size / 8
    spec before = @bytes
    fill_from(@bytes[..at], from, edit @bytes[at..at + available / 8])
    proof {
      digits.bytes_agree(@bytes, 0, before, 0, at)
      digits.bytes_agree(before[..at], 0, before, 0, at)
      digits.bytes_agree(@bytes, at, @bytes[at..at + available / 8], 0, available / 8)
    }

    @size += available.round_down(8)
  }
}

// Some bits from the highest down, and then zeros.
pub type Clip = [u64; 4]

pub spec fn clip_bit(clip: Clip, at: Int) -> Bool {
  0 <= at < 256 and has_bit(clip[at / 64], 63 - at % 64)
}

pub spec fn clip_text(clip: Clip, count: Int) -> [Bool] {
  opaque

  claim result.size == max(count, 0)
  claim every at in 0..result.size { result[at] == clip_bit(clip, at) }

  range_list(0, max(count, 0)).map(at => clip_bit(clip, at))
}

// Whether a clip has only zeros after its first `count` bits.
pub spec fn is_clean_clip(clip: Clip, count: Int) -> Bool {
  every at in count..256 { not clip_bit(clip, at) }
}

// A clip has room for this many bits after those of an unfinished byte.
pub const max_clip = 248

// Returns a copy of the last `count` bits that were written.
pub inline fn Writer.clip(self, count: u8) -> Clip {
  require count <= max_clip, count <= @size
  claim is_clean_clip(result, count) and clip_text(result, count) == @written()[@size - count..]

  var clip = [u64(0); 4]
  for half in 0..Int(count).ceil_div(32) {
    invariant every at in 0..256 {
      clip_bit(clip, at) == (at < min(32 * half, count) and is_set(@bytes, @size - count + at))
    }

    done = 32 * half
    add_half(edit clip, half, top_bits(peek(@bytes, @size - count + done), min(count - done, 32)))
  }

  clip
}

inline fn add_half(edit clip: Clip, half: Int, word: u64) {
  require 0 <= half < 8
  proved require is_clean(word, 32)
  claim every at in 0..256 {
    clip_bit(clip, at)
      == (clip_bit(old clip, at)
        or (32 * half <= at < 32 * half + 32 and has_bit(word, 63 + 32 * half - at)))
  }

  clip[half / 2] |= word >> (half % 2 * 32)
}

// Writes a clip that has `count` bits.
pub inline fn Writer.put_clip(edit self, clip: Clip, count: u8) {
  require count <= max_clip
  proved require is_clean_clip(clip, count)
  claim @size == old @size + count
  claim @written() == (old self).written() + clip_text(clip, count)
  claim @is_lean(old @bytes.size)

  (at, used) = (@size / 8, @size % 8)
  if at + 32 > @bytes.size { @bytes = grown(@bytes.take(), at + 32) }

  spec before = @bytes
  store_clip(edit @bytes[at..at + 32], @unfinished, used, clip)
  proof {
    digits.bytes_agree(@bytes, 0, before, 0, at)
    digits.bytes_agree(@bytes, at, @bytes[at..at + 32], 0, 32)
    prove every i in @size..8 * at + 256 { is_set(@bytes, i) == clip_bit(clip, i - @size) }
    prove stretch(@bytes, 0, @size + count) == (old self).written() + clip_text(clip, count)
    spec last = at + (used + count) / 8
    prove every k in 0..8 { has_bit(@bytes[last], 7 - k) == is_set(@bytes, 8 * last + k) }
  }

  @unfinished = u64(@bytes[at + (used + count) / 8]) << 56
  @size += count
}

// Fills the room with the `used` bits of `unfinished`, and then the clip's.
inline fn store_clip(edit room: [u8], unfinished: u64, used: Int, clip: Clip) {
  require room.size == 32, 0 <= used < 8
  proved require is_clean(unfinished, used)
  claim every i in 0..256 {
    is_set(room, i) == if i < used { has_bit(unfinished, 63 - i) } else { clip_bit(clip, i - used) }
  }

  var carried = unfinished
  for k in 0..4 {
    invariant every i in 0..64 * k {
      is_set(room, i)
        == if i < used { has_bit(unfinished, 63 - i) } else { clip_bit(clip, i - used) }
    }

    invariant every i in 0..used {
      has_bit(carried, 63 - i)
        == if k == 0 { has_bit(unfinished, 63 - i) } else { clip_bit(clip, 64 * k + i - used) }
    }

    store_word(edit room, 8 * k, digits.follow_with(carried, used, clip[k]))
    carried = (clip[k] <<% 1) <<% (63 - used)
  }
}

pub fn Writer.clear(edit self) {
  claim @size == 0

  (@size, @unfinished) = (0, 0)
}

// Returns what's been written, from the highest bit down.
pub fn Writer.first_word(self) -> u64 {
  require @size < 64
  claim is_clean(result, @size) and top(result, @size) == @written()

  proof digits.bits_of_word(@bytes, 0)
  top_bits(@bytes.load_be64(0), @size)
}

pub inline fn Writer.finish(take self) -> Bits {
  claim result.size == @size and result.digits() == @written()

  Bits.first(@bytes, @size)
}

// Returns just the first `size` bits.
pub inline fn Writer.finish_at(take self, size: Size) -> Bits {
  require size <= @size
  claim result.size == size and result.digits() == @written()[..size]

  Bits.first(@bytes, size)
}

// Returns the parts, one after another.
pub fn join(parts: [Bits]) -> Bits {
  claim result.digits() == parts.flat_map(part => part.digits())

  var writer = Writer.new(total_size(parts))
  for part in parts { writer.append(part.bytes, 0, part.size) }
  writer.finish()
}

fn total_size(parts: [Bits]) -> Size {
  var total: Size = 0
  for part in parts {
    total = Size.of(total + part.size) else panic("the parts fit in memory")
  }

  total
}

// Returns the word with all but its top `count` bits cleared.
pub inline fn top_bits(word: u64, count: Int) -> u64 {
  require 0 <= count < 64
  claim every k in 0..64 {
    has_bit(result, 63 - k) == (k < count and has_bit(word, 63 - k))
  }

  word & ~(u64.max_value() >> count)
}

// Fills `target` with the bits of `source` from its bit `from` on, and zeros if those run out.
pub simd fn fill_from(source: [u8], from: Size, edit target: [u8]) {
  require from / 8 + target.size <= source.size
  claim every at in 0..8 * target.size { is_set(target, at) == is_set(source, from + at) }

  (rest, shift) = (source[from / 8..], from % 8)
  if rest.is_empty() { return }
  paired = min(target.size, rest.size - 1)
  for at in 0..paired { target[at] = byte_between(rest[at], rest[at + 1], shift) }

  if paired < target.size { target[paired] = byte_between(rest[paired], 0, shift) }
  prove every at in 0..8 * target.size { is_set(target, at) == is_set(source, from + at) } by {
    digits.bit_of_byte(target, at)
  }
}

// Returns the eight bits that start `shift` bits into the first of two bytes.
pub inline fn byte_between(first: u8, second: u8, shift: Int) -> u8 {
  require 0 <= shift < 8
  claim every k in 0..8 {
    has_bit(result, k)
      == if k >= shift { has_bit(first, k - shift) } else { has_bit(second, k + 8 - shift) }
  }

  (first <<% shift) | ((second >> 1) >> (7 - shift))
}
