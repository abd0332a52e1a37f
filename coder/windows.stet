// Counts the windows of a bit string, which are its runs of some fixed number of bits.
//
// Lace repeats itself, so a few thousand tallies can stand for millions of windows, and the search
// only has to sort those.

import parallel
import ./bit_string { Bit }
import ./counter { Counted, Counter }
import ./pattern { PatternSize }
import ./phrases { Part, Phrase }

// A window, and a number of places where it occurs. To fit in the word's lowest byte, that number
// is one digit in base 32, below three bits for the digit's place.
pub type Tally { word: u64 }

// Returns the window, whose last bit is the lowest.
pub fn Tally.window(self) -> u64 { @word >> 8 }

pub fn Tally.count(self) -> Int { Int(@word & 31) << (5 * Int((@word >> 5) & 7)) }

// Returns the bit that is `distance` places before the window's last.
pub fn Tally.bit(self, distance: Int) -> Bit {
  require 0 <= distance < pattern.max_size

  Int((@word >> (8 + distance)) & 1)
}

// The parts are counted in at most this many groups. Many short inputs have a part each, and their
// repeats are only noticed if they share a table.
const max_groups = 32

// Returns tallies that count each window that ends in the parts once. Equal windows may be spread
// over several tallies.
pub fn tally(parts: [Part], width: PatternSize, batch_size: Size = 1 << 12) -> List<Tally> {
  require batch_size > 0

  groups = parts.chunks(max(parts.size.ceil_div(max_groups), 1)).list()
  var counters = parallel.map(groups, group => count_fragments(group, width))
  var fragments = counters.pop() else return []
  for other in take counters {
    for entry in other.entries {
      _ = fragments.add(entry.key, entry.key.digest(), entry.count)
    }
  }

  // One table for all the windows of a noisy input would mostly be waiting for memory. Taking just
  // a few batches at a time avoids holding all the tallies twice.
  var tallies = List<Tally>()
  batches = fragments.entries.chunks(batch_size).list()
  for group in batches.chunks(16) {
    for more in take parallel.map(group, batch => tally_fragments(batch, width)) {
      tallies.append(more)
    }
  }

  tallies
}

// Phrases that differ still share most of their fragments.
simd fn count_fragments(parts: [Part], width: PatternSize) -> Counter<Phrase> {
  claim terminates

  phrase_count = parts.sum(part => part.phrases.entries.size)
  var fragments = Counter<Phrase>.new(min(phrase_count, 100_000), Phrase {})
  for part in parts {
    for entry in part.phrases.entries {
      var rest = copy entry.key
      while rest.size() > 0 {
        decreases rest.size()

        fragment = rest.take_fragment(width)
        _ = fragments.add(fragment, fragment.digest(), entry.count)
      }
    }
  }

  fragments
}

simd fn tally_fragments(fragments: [Counted<Phrase>], width: PatternSize) -> List<Tally> {
  var windows = Counter<u64>.new(fragments.sum(fragment => fragment.key.size()), 0)
  mask = (u64(1) << width) - 1
  for Counted { key: fragment, count } in fragments {
    var window = fragment.before, rest = fragment.marked
    for _ in 0..fragment.size() {
      (window, rest) = (((window <<% 1) | (rest >> 63)) & mask, rest <<% 1)
      _ = windows.add(window, window, count)
    }
  }

  tallies_of(windows.entries)
}

inline fn tallies_of(windows: [Counted<u64>]) -> List<Tally> {
  var tallies = List<Tally>()
  tallies.reserve(windows.size)
  for window in windows {
    var left = u64(window.count)
    while left > 0 {
      decreases left

      place = min((left.bit_width() - 1) / 5, 7)
      digit = min(left >> (5 * place), 31)
      tallies.push(Tally { word: (window.key << 8) | (u64(place) << 5) | digit })
      left -= digit << (5 * place)
    }
  }

  tallies
}
