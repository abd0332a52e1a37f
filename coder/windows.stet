// Counts the windows of a bit string, which are its runs of some fixed number of bits.
//
// Lace repeats itself, so a few thousand tallies can stand for millions of windows, and the search
// only has to sort those.

import ./bit_string { Bit, Bits }

// A window and its count share one 64-bit word, which leaves this many bits for the window.
pub const max_width = 56

const count_bits = 64 - max_width
const max_count = (1 << count_bits) - 1

// The table of recent windows has at most 2^16 slots, so that it stays in the processor's cache.
const max_slot_bits = 16

// This is 2^64 divided by the golden ratio, which spreads similar windows over the slots.
const spread: u64 = 0x9e37_79b9_7f4a_7c15

pub type Width = Int where 1 <= it <= max_width

// A window, and a number of places where it occurs.
pub type Tally { word: u64 }

// Returns the window, whose last bit is the lowest.
pub fn Tally.window(self) -> u64 { @word >> count_bits }

pub fn Tally.count(self) -> Int { Int(@word & max_count) }

// Returns the bit that is `distance` places before the window's last.
pub fn Tally.bit(self, distance: Int) -> Bit {
  require 0 <= distance < max_width

  Int((@window() >> distance) & 1)
}

// Returns tallies that count each window of the input once. Equal windows may be spread over
// several tallies, since a window that finds its slot taken just evicts what was there. That keeps
// the work for each bit constant, even on input that's chosen to collide.
pub fn tally(input: Bits, width: Width) -> List<Tally> {
  slot_bits = u64(input.size).bit_width().clamp(1, max_slot_bits)
  var recent = List.filled(1 << slot_bits, Tally { word: 0 })
  var tallies = List<Tally>(), window = u64(0)
  mask = (u64(1) << width) - 1

  for at in 0..input.size {
    window = ((window <<% 1) | u64(input.bit(at))) & mask
    if at < width - 1 { continue }

    edit slot = recent[Int((window *% spread) >> (64 - slot_bits))]
    if slot.window() == window and slot.count() < max_count {
      slot.word += 1
    } else {
      if slot.count() > 0 { tallies.push(slot) }
      slot.word = (window << count_bits) | 1
    }
  }

  for slot in recent {
    if slot.count() > 0 { tallies.push(slot) }
  }

  tallies
}
