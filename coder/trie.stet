// The stored form of an antidictionary: a binary trie whose leaves are the patterns.
//
// The nodes are listed a level at a time, from the root. Each takes two bits, which say whether it
// has a child for 0 and one for 1. A root with no children stands for no patterns at all.

import cursor/bits
import ./bit_string { Bit, Bits }
import ./bit_writer { Writer, top_bits }
import ./pattern { Pattern }

pub const bits_per_node = 2

// The nodes are kept as they're stored, so the children of one node come just after those of the
// node before it.
pub type Trie { pub readonly stored: Bits }

pub fn Trie.node_count(self) -> Size { @stored.size / bits_per_node }

fn Trie.has_child(self, node: Size, bit: Bit) -> Bool {
  @stored.bit(bits_per_node * node + bit) == 1
}

// The patterns have to be in alphabetical order, and none may be empty or the start of another.
pub simd fn Trie.of(patterns: [Pattern]) -> Trie {
  // A pattern adds a node to each level below the one where it parts from the pattern before it.
  var growth = [0; pattern.max_size + 2]
  for at, member in patterns {
    growth[parting_depth(patterns, at) + 1] += 1
    growth[member.size + 1] -= 1
  }

  // This is the latest node of each level, which starts as the one just before that level.
  var latest = [0; pattern.max_size + 1], level_size = 0, node_count = 1
  for depth in 1..=pattern.max_size {
    latest[depth] = node_count - 1
    level_size += growth[depth]
    node_count += level_size
  }

  var bytes = List.filled(node_count / 4 + 1, u8(0))
  for at, member in patterns {
    start = parting_depth(patterns, at)
    var node = latest[start]
    for depth in start..member.size {
      place = Size(bits_per_node * node + member.bit(depth))
      bytes[place / 8] |= u8(0x80) >> (place % 8)
      node = latest[depth + 1] + 1
      latest[depth + 1] = node
    }
  }

  Trie { stored: Bits.first(bytes, bits_per_node * node_count) }
}

inline fn parting_depth(patterns: [Pattern], at: Size) -> Int {
  if at == 0 { 0 } else { patterns[at].shared_size(patterns[at - 1]) }
}

// Returns the patterns, shortest first, and in alphabetical order among those of one size.
pub fn Trie.patterns(self) -> List<Pattern> {
  var paths: List<Pattern> = [pattern.empty], leaves = List<Pattern>()
  for node in 0..@node_count() {
    (path, known) = (paths[node], paths.size)
    for bit in 0..2 {
      if @has_child(node, bit) { paths.push(path.followed_by(bit)) }
    }

    if paths.size == known and node > 0 { leaves.push(path) }
  }

  leaves
}

// Reads the trie that the bytes start with. Returns none if they run out, or if a pattern is longer
// than any may be.
pub simd fn Trie.read(bytes: [u8]) -> Trie? {
  // A level has a node for each 1 in the level above.
  var size: Size = 0, level_size = 1
  for _ in 0..=pattern.max_size {
    end = size + bits_per_node * level_size
    if end > 8 * bytes.size { return none }
    level_size = 0
    for at in size..end by 56 {
      level_size += top_bits(bits.peek_at(bytes, at), min(end - at, 56)).count_ones()
    }

    size = end
    if level_size == 0 {
      return Trie { stored: Bits.first(copy bytes[..size.ceil_div(8)], size) }
    }
  }

  none
}
