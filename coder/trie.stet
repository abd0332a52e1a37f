// The stored form of an antidictionary: a binary trie whose leaves are the patterns.
//
// The nodes are listed a level at a time, from the root. Each takes two bits, which say whether it
// has a child for 0 and one for 1. A root with no children stands for no patterns at all.

part proofs/trie

import ./bit_string { Bit, Bits }
import ./bit_writer { top_bits }
import ./digits { is_set, peek, stretch }
import ./pattern { Pattern }

pub const bits_per_node = 2

// The nodes are kept as they're stored, so the children of one node come just after those of the
// node before it. `depth` is the size of the longest pattern.
pub type Trie { pub readonly stored: Bits, pub readonly depth: Int }
  where stored.size >= bits_per_node and 0 <= depth <= pattern.max_size
  // It has a root, and just the nodes that those above them call for.
  claim is_last_level(@stored.bytes, @depth) and @stored.size == level_end(@stored.bytes, @depth)

// How many of the first bits are 1.
pub spec fn ones(bytes: [u8], end: Int) -> Int {
  claim result >= 0

  if end <= 0 { 0 } else { ones(bytes, end - 1) + Int(is_set(bytes, end - 1)) }
}

// The bit at which a level ends. Down to there, each node but the root has a 1 in a level above.
pub spec fn level_end(bytes: [u8], depth: Int) -> Int {
  decreases max(depth + 1, 0)
  claim result >= 0 and result % 2 == 0

  if depth < 0 { 0 } else { 2 + 2 * ones(bytes, level_end(bytes, depth - 1)) }
}

pub spec fn is_last_level(bytes: [u8], depth: Int) -> Bool {
  depth >= 0
    and level_end(bytes, depth + 1) == level_end(bytes, depth)
    and every above in 0..depth { level_end(bytes, above + 1) != level_end(bytes, above) }
}

// The place of a node's edge for a bit is twice the node's number, plus that bit.
pub spec fn Trie.has_edge(self, place: Int) -> Bool { is_set(@stored.bytes, place) }

pub spec fn Trie.child(self, place: Int) -> Int { ones(@stored.bytes, place) + 1 }

pub spec fn Trie.is_leaf(self, node: Int) -> Bool {
  node > 0 and not @has_edge(2 * node) and not @has_edge(2 * node + 1)
}

// The node that a word leads to from the root, or -1 if it leaves the trie.
pub spec fn Trie.node_of(self, word: [Bool]) -> Int {
  decreases word.size

  if word.size == 0 { return 0 }
  parent = @node_of(word[..word.size - 1])
  place = 2 * parent + Int(word[word.size - 1])
  if parent >= 0 and @has_edge(place) { @child(place) } else { -1 }
}

// Whether a word is one of the patterns.
pub spec fn Trie.lists(self, word: [Bool]) -> Bool { @is_leaf(@node_of(word)) }

pub fn Trie.node_count(self) -> Size { @stored.size / bits_per_node }

// Whether it has any patterns, which a bare root doesn't.
pub fn Trie.lists_any(self) -> Bool { @depth > 0 }

fn Trie.has_child(self, node: Size, bit: Bit) -> Bool {
  require node < @node_count()
  claim result == @has_edge(2 * node + bit)

  @stored.bit(bits_per_node * node + bit) == 1
}

// The patterns have to be in alphabetical order, and none may be empty or the start of another.
pub simd fn Trie.of(patterns: [Pattern]) -> Trie {
  // A pattern adds a node to each level below the one where it parts from the pattern before it.
  var growth = [0; pattern.max_size + 2]
  for at, member in patterns {
    growth[parting_depth(patterns, at) + 1] += 1
    growth[member.size + 1] -= 1
  }

  // This is the latest node of each level, which starts as the one just before that level.
  var latest = [0; pattern.max_size + 1], level_size = 0, node_count = 1
  for depth in 1..=pattern.max_size {
    latest[depth] = node_count - 1
    level_size += growth[depth]
    node_count += level_size
  }

  var bytes = List.filled(node_count / 4 + 1, u8(0))
  for at, member in patterns {
    start = parting_depth(patterns, at)
    var node = latest[start]
    for depth in start..member.size {
      place = Size(bits_per_node * node + member.bit(depth))
      bytes[place / 8] |= u8(0x80) >> (place % 8)
      node = latest[depth + 1] + 1
      latest[depth + 1] = node
    }
  }

  Trie.read(bytes) else panic("the patterns are in order, so they make a trie")
}

inline fn parting_depth(patterns: [Pattern], at: Size) -> Int {
  if at == 0 { 0 } else { patterns[at].shared_size(patterns[at - 1]) }
}

// Returns the patterns, shortest first, and in alphabetical order among those of one size.
pub fn Trie.patterns(self) -> List<Pattern> {
  claim never panics
  claim every listed in result { @lists(listed.digits()) }
  claim every word: [Bool] {
    if @lists(word) {
      any listed in result { listed.digits() == word }
    }
  }

  var paths: List<Pattern> = [pattern.empty], leaves = List<Pattern>()
  proof { unfold covers_leaves(self, leaves, 0) }
  for node in 0..@node_count() {
    invariant paths.size == ones(@stored.bytes, 2 * node) + 1
    invariant every at, path in paths { path.fits() and @node_of(path.digits()) == at }
    invariant every listed in leaves { @lists(listed.digits()) }
    invariant covers_leaves(self, leaves, node)

    proof child_is_later_in(@stored.bytes, @depth, 2 * node)
    (path, known) = (paths[node], paths.size)
    proof {
      word_is_short(self, path.digits())
      node_of_longer(self, path.digits(), false)
      node_of_longer(self, path.digits(), true)
      prove ones(@stored.bytes, 2 * node + 1) == known - 1 + Int(@has_edge(2 * node))
      prove ones(@stored.bytes, 2 * node + 2)
        == ones(@stored.bytes, 2 * node + 1) + Int(@has_edge(2 * node + 1))
    }

    if @has_child(node, 0) { paths.push(path.followed_by(0)) }
    if @has_child(node, 1) { paths.push(path.followed_by(1)) }
    proof covers_one_more(self, leaves, path, node)
    if paths.size == known and node > 0 { leaves.push(path) }
  }

  proof has_every_word(self, leaves)
  leaves
}

// Whether the bytes start with this trie.
pub spec fn Trie.starts(self, bytes: [u8]) -> Bool {
  @stored.size <= 8 * bytes.size and @stored.digits() == stretch(bytes, 0, @stored.size)
}

pub spec fn is_read_from(bytes: [u8], read: Trie?) -> Bool {
  if read is some(trie) {
    trie.starts(bytes)
      and is_last_level(bytes, trie.depth)
      and trie.stored.size == level_end(bytes, trie.depth)
  } else {
    every depth in 0..pattern.max_size + 1 {
      not is_last_level(bytes, depth) or level_end(bytes, depth) > 8 * bytes.size
    }
  }
}

// Reads the trie that the bytes start with. Returns none if they run out, or if a pattern is longer
// than any may be.
pub simd fn Trie.read(bytes: [u8]) -> Trie? {
  claim never panics
  claim is_read_from(bytes, result)

  // A level has a node for each 1 in the level above.
  var size: Size = 0, level_size: Size = 1
  for depth in 0..pattern.max_size + 1 {
    invariant size == level_end(bytes, depth - 1)
      and size + 2 * level_size == level_end(bytes, depth)

    end = size + bits_per_node * level_size
    if end > 8 * bytes.size {
      prove every lower in depth..pattern.max_size + 1 { level_end(bytes, lower) >= end }

      return none
    }

    (size, level_size) = (end, count_ones(bytes, size, end))
    if level_size == 0 {
      stored = Bits.first(copy bytes[..size.ceil_div(8)], size)
      proof {
        digits.bytes_agree(bytes[..size.ceil_div(8)], 0, bytes, 0, size.ceil_div(8))

        same_shape(bytes, stored.bytes, depth)
      }

      return Trie { stored, depth }
    }
  }

  none
}

inline fn count_ones(bytes: [u8], start: Size, end: Size) -> Size {
  require start <= end
  claim result == ones(bytes, end) - ones(bytes, start)

  var count: Size = 0, at = start
  while at < end {
    invariant start <= at <= end and count <= at - start

    (ahead, more) = (peek(bytes, at), min(end - at, 56))
    proof ones_of_word(bytes, at, ahead, more)
    proof ones_grow(bytes, at, at + more)
    count += top_bits(ahead, more).count_ones()
    at += more
  }

  count
}
