// Notices a bit string that's one repeat worked over and over, as an edging is. The work for one
// repeat can then stand for all of them.

import ./bit_writer { byte_between, top_bits }
import ./digits { is_set, peek, repeats, stretch }

must only panic explicitly

// A shorter string is quicker to work through than to test.
const min_size = 1024

// Giving up at these limits only costs speed. They keep the search's own time in proportion.
const max_period = 1 << 16
const max_false_leads = 8

// A shorter period is found as one of its multiples.
const min_period = 64

// Periods are tried together, with one in each bit of this many bytes.
const lanes = 32

// Returns a period of the first `size` bits, which is a distance at which each of them comes again.
// It's at most half of `size`, and the last repeat may be cut short. Returns none if none was
// found.
pub simd fn find(bytes: [u8], size: Size) -> Size? {
  require size <= 8 * bytes.size
  claim if result is some(period) { min_period <= period <= size / 2 and size >= min_size }
  claim if result is some(period) { repeats(stretch(bytes, 0, size), period) }

  if size < min_size { return none }
  longest = min(size / 2, max_period)
  var false_leads = 0
  for first in min_period / 8..=longest / 8 by lanes {
    likely = sift(bytes[..size / 8], first) else continue
    for lane in 0..lanes by 8 {
      var left = likely.load_be64(lane)
      while left != 0 {
        invariant 0 <= false_leads <= max_false_leads
        decreases max_false_leads - false_leads

        period = 8 * (first + lane) + left.leading_zeros()
        if period > longest or false_leads == max_false_leads { return none }
        if has_period(bytes, size, period) { return period }
        false_leads += 1
        left ^= u64(1) << (left.bit_width() - 1)
      }
    }
  }

  none
}

// Tries each period from `8 * first` on at a few scattered places. Returns a bit for each that
// passes, highest first, or none if they all fail.
inline fn sift(bytes: [u8], first: Size) -> [u8; lanes]? {
  reach = u64(bytes.size - first - lanes)
  var likely = [u8(0xff); lanes], scatter: u64 = 0
  for _ in 0..10 {
    for _ in 0..12 {
      // Steps of the golden ratio don't fall in with any rhythm of the input.
      scatter = scatter +% 0x9e37_79b9_7f4a_7c15
      at = Int(scatter.mul_high(reach))
      unlike = (bytes[at] >> 7) -% 1
      later = bytes[at + first..at + first + lanes]
      for k in 0..lanes { likely[k] &= later[k] ^ unlike }
    }

    var any: u8 = 0
    for k in 0..lanes { any |= likely[k] }
    if any == 0 { return none }
  }

  likely
}

inline fn has_period(bytes: [u8], size: Size, period: Size) -> Bool {
  require period < size <= 8 * bytes.size
  claim if result { repeats(stretch(bytes, 0, size), period) }

  whole = (size - period - 1) / 8
  (earlier, later) = (bytes[..whole], bytes[period / 8..period / 8 + whole + 1])
  var wrong: u8 = 0
  for at, byte in earlier {
    invariant if wrong == 0 {
      every i in 0..at {
        earlier[i] == byte_between(later[i], later[i + 1], period % 8)
      }
    }

    wrong |= byte ^ byte_between(later[at], later[at + 1], period % 8)
  }

  prove if wrong == 0 {
    every at in 0..8 * whole { is_set(bytes, at) == is_set(bytes, at + period) }
  } by {
    prove every at in 0..8 * whole { is_set(bytes, at) == is_set(bytes, at + period) } by {
      digits.bit_of_byte(bytes, at)
    }
  }

  wrong == 0 and are_same(bytes, 8 * whole, 8 * whole + period, size - period - 8 * whole)
}

inline fn are_same(bytes: [u8], first: Size, second: Size, count: Int) -> Bool {
  require 0 <= count <= 8
  claim if result {
    every at in first..first + count { is_set(bytes, at) == is_set(bytes, at - first + second) }
  }

  (a, b) = (top_bits(peek(bytes, first), count), top_bits(peek(bytes, second), count))

  a == b
}

// Returns a period of a text, in bytes, as `find` does of bits.
pub fn find_in_bytes(text: [u8]) -> Size? {
  claim if result is some(period) {
    0 < period <= text.size and text[period..] == text[..text.size - period]
  }

  if text.size < min_size { return none }
  start = text[..256]
  near = text[..min(text.size / 2, max_period) + start.size]
  var period: Size = min_period - 1
  for _ in 0..max_false_leads {
    period += 1 + try near[period + 1..].find_bytes(start)
    if text[period..] == text[..text.size - period] { return period }
  }

  none
}
