// Cuts a long input into phrases of about 48 bits. A strip of lace has a million of them, but only
// a few thousand different ones, and the search and the encoder each look at those just once.

import cursor/bits
import ./bit_string { Bits }
import ./counter { Counter }
import ./pattern { Width }

const max_size = 56

// Some bits of the input, with enough of those before them to say which are forced.
pub data Phrase {
  before: u64 = 0,  // One bit fewer than the longest pattern, with the last of them lowest.
  marked: u64 = 0,  // Its own bits from the highest down, and then a 1 to mark their end.
}

pub inline fn Phrase.size(self) -> Int { max(63 - @marked.trailing_zeros(), 0) }

pub inline fn Phrase.digest(self) -> u64 { @before ^ (@marked *% counter.spread).rotate_left(32) }

// A stretch of the input, for one core to work on. `sequence` has its phrases' numbers, in order.
pub data Part { start: Size, end: Size, phrases: Counter<Phrase>, sequence: List<u32> }

// Parts don't share their phrases, so a few large ones are best.
const min_part_size = 1 << 19
const max_part_size = 1 << 26

// Returns parts that cover all but the input's first `width - 1` bits.
pub fn cut(input: Bits, width: Width) -> List<Part> {
  cut_into(input, width, input.size.ceil_div(4).clamp(min_part_size, max_part_size))
}

pub fn cut_into(input: Bits, width: Width, part_size: Size) -> List<Part> {
  require 0 < part_size <= max_part_size

  // The lists are made here, as this thread's memory is likelier to be mapped already.
  var parts = List<Part>()
  for start in width - 1..input.size by part_size {
    size = min(part_size, input.size - start)
    var sequence = List<u32>()
    sequence.reserve(size / 40)
    parts.push(Part {
      start,
      end: start + size,
      phrases: Counter<Phrase>.new(min(size / 32, 16_000), Phrase {}),
      sequence,
    })
  }

  parts.parallel_each((_, edit part) => part.read(input.bytes, width))
  parts
}

simd fn Part.read(edit self, bytes: [u8], width: Width) {
  (start, end) = (@start, @end)

  // The parts lie side by side, so pushing to a field would make the cores fight for its cache
  // line.
  var sequence = @sequence.take()
  var at: Int = start, before = (bits.peek_at(bytes, start - (width - 1)) >> 1) >> (64 - width)
  while at < end {
    bytes.prefetch((at >> 3) + 512)
    ahead = bits.peek_at(bytes, at)
    size = min(phrase_size(ahead), end - at)
    phrase = Phrase.of(before, ahead, size)
    sequence.push(@phrases.add(phrase, phrase.digest(), 1))
    before = slide(before, ahead, size, width)
    at += size
  }

  @sequence = sequence
}

// A phrase ends at the last cut in its last 32 bits, if there is one.
inline fn phrase_size(ahead: u64) -> Int {
  max_size - u32.wrap(cuts_in(ahead) >> (64 - max_size)).trailing_zeros() % 32
}

// Marks the last bit of each 1010. Cutting by content means that a stretch of lace is cut the same
// way wherever it comes. Any bits would give the same answers, but in the notation these come about
// once in each stitch.
inline fn cuts_in(word: u64) -> u64 {
  falls = (word >> 1) & ~word
  falls & (falls >> 2)
}

// Removes the phrase's bits up to its first cut, and returns them as a phrase of their own.
pub inline fn Phrase.take_piece(edit self, width: Width) -> Phrase {
  require @size() > 0

  size = min(cuts_in(@marked).leading_zeros() + 1, @size())
  piece = Phrase.of(@before, @marked, size)
  (@before, @marked) = (slide(@before, @marked, size, width), @marked <<% size)
  piece
}

// Returns the phrase that has the first `size` bits of `ahead`.
inline fn Phrase.of(before: u64, ahead: u64, size: Int) -> Phrase {
  Phrase { before, marked: ((ahead >> (63 - size)) | 1) <<% (63 - size) }
}

// Returns the bits that come before the phrase after that one.
inline fn slide(before: u64, ahead: u64, size: Int, width: Width) -> u64 {
  ((before <<% size) | (ahead >> (64 - size))) & ((u64(1) << (width - 1)) - 1)
}
