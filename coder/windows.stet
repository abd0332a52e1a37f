// Counts the windows of a bit string, which are its runs of some fixed number of bits.
//
// Lace repeats itself, so a few thousand tallies can stand for millions of windows, and the search
// only has to sort those.

import ./bit_string { Bit }
import ./counter { Counted, Counter }
import ./pattern { Width }
import ./phrases { Part, Phrase }

// A window, and a number of places where it occurs. To fit in the word's lowest byte, that number
// is one digit in base 32, below three bits for the digit's place.
pub type Tally { word: u64 }

// Returns the window, whose last bit is the lowest.
pub fn Tally.window(self) -> u64 { @word >> 8 }

pub fn Tally.count(self) -> Int { Int(@word & 31) << (5 * Int((@word >> 5) & 7)) }

// Returns the bit that is `distance` places before the window's last.
pub fn Tally.bit(self, distance: Int) -> Bit {
  require 0 <= distance < pattern.max_size

  Int((@word >> (8 + distance)) & 1)
}

// Beyond this many different keys, a counter would mostly be waiting for memory.
const max_counted = 1 << 18

// Returns tallies that count each window that ends in the parts once. Equal windows may be spread
// over several tallies.
pub simd fn tally(parts: [Part], width: Width, most: Size = max_counted) -> List<Tally> {
  var merged =
    Counter<Phrase>.new(min(parts.sum(part => part.phrases.entries.size), most), Phrase {})
  for part in parts {
    for entry in part.phrases.entries { _ = merged.add(entry.key, entry.key.digest(), entry.count) }
  }

  var windows = Counter<u64>.new(min(12 * merged.entries.size, 2 * most), 0)
  var tallies = List<Tally>()
  mask = (u64(1) << width) - 1
  for Counted { key: phrase, count } in merged.entries {
    var window = phrase.before, rest = phrase.marked
    for _ in 0..phrase.size() {
      (window, rest) = (((window <<% 1) | (rest >> 63)) & mask, rest <<% 1)
      _ = windows.add(window, window, count)
    }

    if windows.entries.size > most {
      add_tallies(edit tallies, windows.entries)
      windows.clear()
    }
  }

  add_tallies(edit tallies, windows.entries)
  tallies
}

inline fn add_tallies(edit tallies: List<Tally>, windows: [Counted<u64>]) {
  for window in windows {
    var left = u64(window.count)
    while left > 0 {
      place = min((left.bit_width() - 1) / 5, 7)
      digit = min(left >> (5 * place), 31)
      tallies.push(Tally { word: (window.key << 8) | (u64(place) << 5) | digit })
      left -= digit << (5 * place)
    }
  }
}
