// Cuts a long input into phrases of about 48 bits. A strip of lace has a million of them, but only
// a few thousand different ones, and the search and the encoder each look at those just once.

import cursor/bits
import ./bit_string { Bits }
import ./counter { Counter }
import ./pattern { Width }

const max_size = 56

// Some bits of the input, with enough of those before them to say which are forced.
pub data Phrase {
  before: u64 = 0,  // One bit fewer than the longest pattern, with the last of them lowest.
  marked: u64 = 0,  // Its own bits from the highest down, and then a 1 to mark their end.
}

pub inline fn Phrase.size(self) -> Int { max(63 - @marked.trailing_zeros(), 0) }

pub inline fn Phrase.digest(self) -> u64 { @before ^ (@marked *% counter.spread).rotate_left(32) }

// A stretch of the input, for one core to work on. `sequence` has its phrases' numbers, in order.
pub data Part { phrases: Counter<Phrase>, sequence: List<u32> }

// Parts don't share their phrases, so a few large ones are best.
const min_part_size = 1 << 19
const max_part_size = 1 << 26

// Returns parts that cover all but the input's first `width - 1` bits.
pub fn cut(input: Bits, width: Width) -> List<Part> {
  cut_into(input, width, input.size.ceil_div(4).clamp(min_part_size, max_part_size))
}

pub fn cut_into(input: Bits, width: Width, part_size: Size) -> List<Part> {
  require 0 < part_size <= max_part_size

  // The lists are made here, as this thread's memory is likelier to be mapped already.
  var parts = List<Part>()
  for start in width - 1..input.size by part_size {
    size = min(part_size, input.size - start)
    var sequence = List<u32>()
    sequence.reserve(size / 40)
    parts.push(Part { phrases: Counter<Phrase>.new(min(size / 32, 16_000), Phrase {}), sequence })
  }

  parts.parallel_each((number, edit part) => {
    start = width - 1 + number * part_size
    part.read(input.bytes, width, start, min(start + part_size, input.size))
  })

  parts
}

simd fn Part.read(edit self, bytes: [u8], width: Width, start: Size, end: Size) {
  mask = (u64(1) << (width - 1)) - 1

  // The parts lie side by side, so pushing to a field would make the cores fight for its cache
  // line.
  var sequence = @sequence.take()
  var at: Int = start, before = (bits.peek_at(bytes, start - (width - 1)) >> 1) >> (64 - width)
  while at < end {
    bytes.prefetch((at >> 3) + 512)
    ahead = bits.peek_at(bytes, at)
    size = min(phrase_size(ahead), end - at)
    own = ahead >> (64 - size)
    phrase = Phrase { before, marked: ((own <<% 1) | 1) <<% (63 - size) }
    sequence.push(@phrases.add(phrase, phrase.digest(), 1))
    before = ((before <<% size) | own) & mask
    at += size
  }

  @sequence = sequence
}

// A phrase ends after the last 1010 that ends in its last 32 bits, if there is one. Cutting by
// content means that a stretch of lace is cut the same way wherever it comes. Any bits would give
// the same answers, but in the notation these come about once in each stitch.
inline fn phrase_size(ahead: u64) -> Int {
  falls = (ahead >> 1) & ~ahead
  ends = u32.wrap((falls & (falls >> 2)) >> (64 - max_size))
  max_size - ends.trailing_zeros() % 32
}
