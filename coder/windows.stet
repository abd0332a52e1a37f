// Counts the windows of a bit string, which are its runs of some fixed number of bits.
//
// Lace repeats itself, so a few thousand tallies can stand for millions of windows, and the search
// only has to sort those. The input is first cut into phrases of about 48 bits, which repeat too,
// and only each different phrase is taken apart into its windows.

import cursor/bits
import ./bit_string { Bit, Bits }
import ./counter { Counted, Counter }

// A window and its count share one 64-bit word, which leaves this many bits for the window.
pub const max_width = 56

pub type Width = Int where 1 <= it <= max_width

// A window, and a number of places where it occurs. To fit in the word's lowest byte, that number
// is one digit in base 32, below three bits for the digit's place.
pub type Tally { word: u64 }

// Returns the window, whose last bit is the lowest.
pub fn Tally.window(self) -> u64 { @word >> 8 }

pub fn Tally.count(self) -> Int { Int(@word & 31) << (5 * Int((@word >> 5) & 7)) }

// Returns the bit that is `distance` places before the window's last.
pub fn Tally.bit(self, distance: Int) -> Bit {
  require 0 <= distance < max_width

  Int((@word >> (8 + distance)) & 1)
}

// Returns tallies that count each window of the input once. Equal windows may be spread over
// several tallies. If the input has more than `min_shared` bits, it's shared among the cores.
pub simd fn tally(input: Bits, width: Width, min_shared: Size = 1 << 21) -> List<Tally> {
  phrases = count_phrases(input, width, if input.size > min_shared { 4 } else { 1 })
  var windows = Counter<u64>.new(slot_bits(8 * phrases.size, 19), 0), tallies = List<Tally>()
  mask = (u64(1) << width) - 1
  for Counted { key: phrase, count } in phrases {
    var window = phrase.before, rest = phrase.marked
    for _ in 0..63 - phrase.marked.trailing_zeros() {
      (window, rest) = (((window <<% 1) | (rest >> 63)) & mask, rest <<% 1)
      windows.add(window, window, count, evicted => add_tallies(edit tallies, evicted))
    }
  }

  windows.each_left(left => add_tallies(edit tallies, left))
  tallies
}

fn slot_bits(keys: Size, most: Int) -> Int { u64(keys).bit_width().clamp(1, most) }

inline fn add_tallies(edit tallies: List<Tally>, window: Counted<u64>) {
  var left = u64(window.count)
  while left > 0 {
    place = min((left.bit_width() - 1) / 5, 7)
    digit = min(left >> (5 * place), 31)
    tallies.push(Tally { word: (window.key << 8) | (u64(place) << 5) | digit })
    left -= digit << (5 * place)
  }
}

// A phrase stands for the windows that end in its bits.
type Phrase {
  before: u64 = 0,  // The bits of its first window that come before it, with the last lowest.
  marked: u64 = 0,  // Its own bits from the highest down, and then a 1 to mark their end.
}

const max_phrase = 56

fn count_phrases(input: Bits, width: Width, part_count: Size) -> List<Counted<Phrase>> {
  first = min(width - 1, input.size)
  part_size = (input.size - first).ceil_div(part_count)

  // The tables are made here, as this thread's memory is likelier to be mapped already.
  var parts = List.filled_by(part_count, _ => Part {
    phrases: Counter<Phrase>.new(slot_bits(part_size / 32, 14), Phrase {}),
  })

  parts.parallel_each((number, edit part) => {
    start = min(first + number * part_size, input.size)
    part.count(input.bytes, width, start, min(start + part_size, input.size))
  })

  var whole = parts.remove(0)
  for part in parts {
    whole.evicted.extend(part.evicted)
    part.phrases.each_left(left => whole.add(left.key, left.count))
  }

  var phrases = take whole.evicted
  whole.phrases.each_left(left => phrases.push(left))
  phrases
}

type Part { phrases: Counter<Phrase>, evicted: List<Counted<Phrase>> = [] }

inline fn Part.add(edit self, phrase: Phrase, count: Int) {
  digest = phrase.before ^ (phrase.marked *% counter.spread).rotate_left(32)
  edit evicted = @evicted
  @phrases.add(phrase, digest, count, old_phrase => evicted.push(old_phrase))
}

// Counts phrases that cover the bits from `start` up to `end`.
simd fn Part.count(edit self, bytes: [u8], width: Width, start: Size, end: Size) {
  var at = start
  if at >= end { return }
  var before = (bits.peek_at(bytes, at - (width - 1)) >> 1) >> (64 - width)
  mask = (u64(1) << (width - 1)) - 1
  while at < end {
    ahead = bits.peek_at(bytes, at)
    size = min(phrase_size(ahead), end - at)
    own = ahead >> (64 - size)
    @add(Phrase { before, marked: ((own <<% 1) | 1) <<% (63 - size) }, 1)
    before = ((before <<% size) | own) & mask
    at += size
  }
}

// A phrase ends after its last 1010, unless that's in its first half. Cutting by content means that
// a stretch of lace is cut the same way wherever it comes. Any rare bits would do, and in the
// notation these come about once in each stitch.
inline fn phrase_size(ahead: u64) -> Int {
  falls = (ahead >> 1) & ~ahead
  ends = u32.wrap((falls & (falls >> 2)) >> (64 - max_phrase))
  max_phrase - ends.trailing_zeros() % 32
}
