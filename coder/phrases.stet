// Cuts a long input into phrases of about 48 bits. A strip of lace has a million of them, but only
// a few thousand different ones, and the search and the encoder each look at those just once.

import ./bit_string { Bits }
import ./counter { Counter }
import ./digits { is_set, low, peek, stretch, top }
import ./pattern { PatternSize }

pub const max_size = 56

// Some bits of the input, with enough of those before them to say which are forced.
pub data Phrase {
  before: u64 = 0,  // One bit fewer than the longest pattern, with the last of them lowest.
  marked: u64 = 0,  // Its own bits from the highest down, and then a 1 to mark their end.
}

pub inline fn Phrase.size(self) -> Int { max(63 - @marked.trailing_zeros(), 0) }

pub inline fn Phrase.digest(self) -> u64 { @before ^ (@marked *% counter.spread).rotate_left(32) }

// Whether this phrase is the input's bits from `start` up to `end`.
pub spec fn Phrase.spans(self, bytes: [u8], width: Int, start: Int, end: Int) -> Bool {
  opaque

  1 <= @size() <= max_size
    and end == start + @size()
    and top(@marked, @size()) == stretch(bytes, start, end)
    and low(@before, width - 1) == stretch(bytes, start - (width - 1), start)
}

// A stretch of the input, for one core to work on. `sequence` has its phrases' numbers, in order,
// and `cuts` has where each of them starts, and then where the last one ends.
pub data Part {
  start: Size,
  end: Size,
  phrases: Counter<Phrase>,
  sequence: List<u32>,
  cuts: ProofOnly<List<Int>> = proof_only([]),
}

// Whether a sequence of phrases spells the input from its first cut to its last.
pub spec fn spells(
  phrases: Counter<Phrase>,
  sequence: [u32],
  cuts: [Int],
  bytes: [u8],
  width: Int,
) -> Bool {
  cuts.size == sequence.size + 1 and every i in 0..sequence.size {
    sequence[i] < phrases.entries.size
      and phrases.entries[sequence[i]].key.spans(bytes, width, cuts[i], cuts[i + 1])
  }
}

pub spec fn Part.is_spelled(self, bytes: [u8], width: Int) -> Bool {
  opaque

  spells(@phrases, @sequence, @cuts, bytes, width)
    and @cuts[0] == @start
    and @cuts[@sequence.size] == @end
}

// Whether the parts lie end to end from `start` up to `end`.
pub spec fn are_adjacent(parts: [Part], start: Int, end: Int) -> Bool {
  end == (if parts.size == 0 { start } else { parts[parts.size - 1].end })
    and every i in 0..parts.size {
      start <= parts[i].start < parts[i].end <= end
        and parts[i].start == if i == 0 { start } else { parts[i - 1].end }
    }
}

// Whether the parts spell all but the input's first `width - 1` bits.
pub spec fn cover(parts: [Part], input: Bits, width: Int) -> Bool {
  are_adjacent(parts, width - 1, max(input.size, width - 1))
    and (input.size >= width or parts.size == 0)
    and every part in parts { part.is_spelled(input.bytes, width) }
}

// Parts don't share their phrases, so a few large ones are best.
const min_part_size = 1 << 19
const max_part_size = 1 << 26

pub fn cut(input: Bits, width: PatternSize) -> List<Part> {
  claim cover(result, input, width)

  cut_into(input, width, input.size.ceil_div(4).clamp(min_part_size, max_part_size))
}

pub fn cut_into(input: Bits, width: PatternSize, part_size: Size) -> List<Part> {
  require 0 < part_size <= max_part_size
  claim cover(result, input, width)

  // The lists are made here, as this thread's memory is likelier to be mapped already.
  var parts = List<Part>(), start: Size = width - 1
  while start < input.size {
    invariant are_adjacent(parts, width - 1, start) and (input.size >= width or parts.size == 0)

    size = min(part_size, input.size - start)
    var sequence = List<u32>()
    sequence.reserve(size / 40)
    parts.push(Part {
      start,
      end: start + size,
      phrases: Counter<Phrase>.new(min(size / 32, 16_000), Phrase {}),
      sequence,
    })

    start += size
  }

  parts.parallel_each((_, edit part) => part.read(input.bytes, width))
  parts
}

simd fn Part.read(edit self, bytes: [u8], width: PatternSize) {
  require width - 1 <= @start <= @end, @sequence.is_empty()
  claim @is_spelled(bytes, width) and @start == old @start and @end == old @end

  (start, end) = (@start, @end)

  // The parts lie side by side, so pushing to a field would make the cores fight for its cache
  // line.
  var sequence = @sequence.take()
  var at: Int = start, before = bits_before(bytes, start, width)
  spec var cuts: [Int] = [start]
  while at < end {
    invariant start <= at <= end and low(before, width - 1) == stretch(bytes, at - (width - 1), at)
    invariant spells(@phrases, sequence, cuts, bytes, width)
    invariant cuts[0] == start and cuts[sequence.size] == at
    decreases end - at

    bytes.prefetch((at >> 3) + 512)
    ahead = peek(bytes, at)
    size = min(phrase_size(ahead), end - at)
    phrase = Phrase.of(before, ahead, size)
    proof { prove top(ahead, size) == stretch(bytes, at, at + size) }

    sequence.push(@phrases.add(phrase, phrase.digest(), 1))
    before = slide(before, ahead, size, width)
    at += size
    spec cuts = cuts + [at]
  }

  @sequence = sequence
  @cuts = proof_only(cuts)
}

inline fn bits_before(bytes: [u8], at: Size, width: PatternSize) -> u64 {
  require at >= width - 1
  claim low(result, width - 1) == stretch(bytes, at - (width - 1), at)

  ahead = peek(bytes, at - (width - 1))
  prove every k in 0..width - 1 {
    has_bit((ahead >> 1) >> (64 - width), width - 2 - k) == has_bit(ahead, 63 - k)
  }

  (ahead >> 1) >> (64 - width)
}

// A phrase ends at the last cut in its last 32 bits, if there is one.
inline fn phrase_size(ahead: u64) -> Int {
  claim 1 <= result <= max_size

  max_size - u32.wrap(cuts_in(ahead) >> (64 - max_size)).trailing_zeros() % 32
}

// Marks the last bit of each 1010. Cutting by content means that a stretch of lace is cut the same
// way wherever it comes. Any bits would give the same answers, but in the notation these come about
// once in each stitch.
inline fn cuts_in(word: u64) -> u64 {
  falls = (word >> 1) & ~word
  falls & (falls >> 2)
}

// Removes the phrase's first fragment, which is its bits up to the first cut, and returns that as a
// phrase of its own.
pub inline fn Phrase.take_fragment(edit self, width: PatternSize) -> Phrase {
  require @size() > 0
  claim @size() < (old self).size()

  size = min(cuts_in(@marked).leading_zeros() + 1, @size())
  fragment = Phrase.of(@before, @marked, size)
  (@before, @marked) = (slide(@before, @marked, size, width), @marked <<% size)
  fragment
}

// Returns the phrase that has the first `size` bits of `ahead`.
inline fn Phrase.of(before: u64, ahead: u64, size: Int) -> Phrase {
  require 1 <= size < 64
  claim result.size() == size and result.before == before
  claim top(result.marked, size) == top(ahead, size)

  Phrase { before, marked: ((ahead >> (63 - size)) | 1) <<% (63 - size) }
}

// Returns the bits that come before the phrase after that one.
inline fn slide(before: u64, ahead: u64, size: Int, width: PatternSize) -> u64 {
  require 1 <= size < 64
  claim low(result, width - 1) == (low(before, width - 1) + top(ahead, size))[size..]

  joined = (before <<% size) | (ahead >> (64 - size))

  mask = (u64(1) << (width - 1)) - 1
  joined & mask
}
