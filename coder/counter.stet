// Numbers keys and counts them, with a table of a fixed size.
//
// A key that finds no room takes another's slot, and that one gets a new number if it comes again.
// That keeps the work for each key constant, even on input that's chosen to collide.

const max_probes = 4

// This is 2^64 divided by the golden ratio, which spreads similar keys over the slots.
pub const spread: u64 = 0x9e37_79b9_7f4a_7c15

pub data Counted<K: Plain + Equal> { key: K, count: Int }

// A key's number is its place in `entries`. Empty slots have the number 0, which is a blank key's.
pub type Counter<K: Plain + Equal> {
  pub readonly entries: List<Counted<K>>,
  slots: List<u32>,
  shift: Int where 0 < it < 64,
} where entries.size > 0
  claim @slots.size == (1 << (64 - @shift)) + max_probes
  claim every number in @slots { number < @entries.size }

// Returns a counter with more than `room` slots, and at most twice that. `blank` may be any key.
pub fn Counter.new(room: Size, blank: K) -> Counter<K> {
  slot_bits = u64(room | 1).bit_width()
  var entries: List<Counted<K>> = [Counted { key: blank, count: 0 }]
  entries.reserve(room / 4)
  Counter { entries, slots: List.filled((1 << slot_bits) + max_probes, 0), shift: 64 - slot_bits }
}

// Returns the key's number. Equal keys should come with the same `digest`. The caller has to keep
// the entries under 2^32.
pub inline fn Counter.add(edit self, key: K, digest: u64, count: Int) -> u32 {
  claim result < @entries.size and @entries[result].key == key

  // No number changes its key.
  claim @entries.size >= old @entries.size
  claim every i in 0..old @entries.size { identical(@entries[i].key, old @entries[i].key) }

  home = Int((digest *% spread) >> @shift)
  var at = home
  while @entries[@slots[at]].key != key {
    decreases home + max_probes - at

    if @slots[at] == 0 or at == home + max_probes {
      @slots[at] = u32(@entries.size)
      @entries.push(Counted { key, count: 0 })
      break
    }

    at += 1
  }

  number = @slots[at]
  @entries[number].count += count
  number
}
