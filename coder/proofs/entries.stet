// What reading the entries finds, and how much room they take.

part of entries

// Whether the map has just these entries, in this order.
pub spec fn are_in(entries: [Named], found: Map<Text, Entry>) -> Bool {
  found.size == entries.size and every at in 0..entries.size {
    found.key_at(at) == entries[at].0 and found.value_at(at) == entries[at].1
  }
}

pub spec fn total_size(entries: [Named]) -> Int { entries.sum(named => named.1.size) }

pub spec fn Outline.describes(self, entries: [Named]) -> Bool {
  @total == total_size(entries)
    and @is_swollen == any named in entries { named.1.kept.size > (named.1.size + 7) / 8 }
}

// The total of the sizes that the bytes state. Unlike `written`, this covers forged bytes too, and
// so it shows that `outline` and `read` always agree.
pub spec fn stated_total(bytes: [u8]) -> Int {
  if read_size(bytes) is some((count, rest)) { total_of_next(rest, count) } else { 0 }
}

spec fn total_of_next(bytes: [u8], count: Int) -> Int {
  decreases max(count, 0)

  if count <= 0 { return 0 }
  (_, size, _, after) = read_entry(bytes) else return 0
  size + total_of_next(after, count - 1)
}

// No number here takes more than nine bytes.
pub proof fn overhead_is_small(entries: [Named], rest: [u8]) {
  require entries.size <= Size.largest()
  claim written(entries, rest).size
    <= 9 + entries.sum(((name, entry)) => name.size + entry.kept.size + 19) + rest.size

  size_is_short(entries.size)
  entries_are_short(entries)
}

proof fn entries_are_short(entries: [Named]) {
  decreases entries.size
  claim entries.flat_map(named => stored(named)).size
    <= entries.sum(((name, entry)) => name.size + entry.kept.size + 19)

  if entries.last() is some((_, last)) {
    size_is_short(last.size)
    entries_are_short(entries[..entries.size - 1])
  }
}

proof fn size_is_short(size: Int) {
  require 0 <= size <= Size.largest()
  claim leb128.encoding(size).size <= 9
}
