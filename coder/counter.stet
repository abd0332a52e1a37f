// Counts keys in a table of a fixed size.
//
// A key that finds no room evicts another, whose count so far goes to the caller. That keeps the
// work for each key constant, even on input that's chosen to collide.

import hint

const max_probes = 4

// This is 2^64 divided by the golden ratio, which spreads similar keys over the slots.
pub const spread: u64 = 0x9e37_79b9_7f4a_7c15

pub data Counted<K: Plain + Equal> { key: K, count: Int }

// A slot is empty if its count is 0.
pub type Counter<K: Plain + Equal> { slots: List<Counted<K>>, shift: Int where 0 < it < 64 }

// Returns a counter with 2^`slot_bits` slots. `blank` may be any key.
pub fn Counter.new(slot_bits: Int, blank: K) -> Counter<K> {
  require 1 <= slot_bits <= 32

  slots = List.filled((1 << slot_bits) + max_probes, Counted { key: blank, count: 0 })
  Counter { slots, shift: 64 - slot_bits }
}

// Equal keys have to come with the same `digest`.
pub inline fn Counter.add(edit self, key: K, digest: u64, count: Int, evict: fn(Counted<K>)) {
  home = Int((digest *% spread) >> @shift)
  if @slots[home].key == key {
    @slots[home].count += count
    return
  }

  // A key that's found further on moves up if it's commoner, so most are found at the first try.
  hint.cold_path()
  for at in home..home + max_probes {
    if @slots[at].count == 0 or @slots[at].key == key {
      @slots[at] = Counted { key, count: @slots[at].count + count }
      if @slots[at].count > @slots[home].count { @slots.swap(at, home) }
      return
    }
  }

  evict(replace(edit @slots[home + max_probes - 1], Counted { key, count }))
}

// Passes each key that's still in the table to `visit`.
pub inline fn Counter.each_left(self, visit: fn(Counted<K>)) {
  for slot in @slots {
    if slot.count > 0 { visit(slot) }
  }
}
