// Lemmas about the levels of a stored trie, and about the words that lead through it.

part of trie

pub proof fn ones_grow(bytes: [u8], start: Int, end: Int) {
  require 0 <= start <= end
  decreases end
  claim 0 <= ones(bytes, end) - ones(bytes, start) <= end - start

  if start < end { ones_grow(bytes, start, end - 1) }
}

proof fn one_more_bit(word: u64, count: Int) {
  require 0 <= count < 56
  claim top_bits(word, count + 1).count_ones()
    == top_bits(word, count).count_ones() + Int(has_bit(word, 63 - count))
}

proof fn ones_of_word(bytes: [u8], at: Int, word: u64, count: Int) {
  require 0 <= at, 0 <= count <= 56
  require every k in 0..count { has_bit(word, 63 - k) == is_set(bytes, at + k) }
  decreases count
  claim top_bits(word, count).count_ones() == ones(bytes, at + count) - ones(bytes, at)

  if count > 0 {
    ones_of_word(bytes, at, word, count - 1)
    one_more_bit(word, count - 1)
  }
}

proof fn levels_grow(bytes: [u8], upper: Int, lower: Int) {
  require -1 <= upper <= lower
  decreases lower - upper
  claim level_end(bytes, upper) <= level_end(bytes, lower)

  if upper < lower {
    levels_grow(bytes, upper, lower - 1)
    level_grows(bytes, lower)
  }
}

proof fn level_grows(bytes: [u8], depth: Int) {
  require depth >= 0
  decreases depth
  claim level_end(bytes, depth - 1) <= level_end(bytes, depth)

  if depth > 0 { level_grows(bytes, depth - 1) }
}

// A trie's shape doesn't depend on the bits that come after it.
proof fn same_shape(a: [u8], b: [u8], depth: Int) {
  require is_last_level(a, depth)
  require every at in 0..level_end(a, depth) { is_set(a, at) == is_set(b, at) }
  claim is_last_level(b, depth) and level_end(b, depth) == level_end(a, depth)

  prove every d in -1..depth + 2 { level_end(a, d) == level_end(b, d) } by {
    if d >= 0 { levels_grow(a, d - 1, depth) }
  }
}

// Bytes start with no more than one trie, and `read` finds it.
pub proof fn reads_back(trie: Trie, bytes: [u8], read: Trie?) {
  require trie.starts(bytes), is_read_from(bytes, read)
  claim read == some(trie)

  same_shape(trie.stored.bytes, bytes, trie.depth)
  if read is some(other) { bit_string.equal_by_digits(other.stored, trie.stored) }
}

proof fn child_is_later_in(bytes: [u8], depth: Int, place: Int) {
  require depth >= 0, 0 <= place < level_end(bytes, depth)
  decreases depth
  claim place / 2 <= ones(bytes, place)

  if depth > 0 and place < level_end(bytes, depth - 1) {
    child_is_later_in(bytes, depth - 1, place)
  } else if depth > 0 {}
}

// Each node but the root is the child of one that comes before it.
pub proof fn child_is_later(trie: Trie, place: Int) {
  require 0 <= place, trie.has_edge(place)
  claim place < trie.stored.size and place / 2 < trie.child(place) < trie.node_count()

  bytes = trie.stored.bytes
  child_is_later_in(bytes, trie.depth, place)
  ones_grow(bytes, place + 1, trie.stored.size)
}

// A word leads to the level that its size gives.
proof fn level_of_word(trie: Trie, word: [Bool]) {
  require trie.node_of(word) >= 0
  decreases word.size

  spec bytes = trie.stored.bytes
  claim level_end(bytes, word.size - 1) <= 2 * trie.node_of(word) < level_end(bytes, word.size)
  claim word.size <= trie.depth and trie.node_of(word) < trie.node_count()

  if word.size > 0 {
    level_of_word(trie, word[..word.size - 1])
    place = 2 * trie.node_of(word[..word.size - 1]) + Int(word[word.size - 1])
    ones_grow(bytes, level_end(bytes, word.size - 2), place)
    ones_grow(bytes, place + 1, level_end(bytes, word.size - 1))
    child_is_later(trie, place)
  }
}

// No word is longer than the trie is deep, and one that's as long ends at a leaf.
pub proof fn word_is_short(trie: Trie, word: [Bool]) {
  require trie.node_of(word) >= 0
  claim trie.node_of(word) < trie.node_count() and word.size <= trie.depth
  claim (trie.node_of(word) == 0) == (word.size == 0)
  claim if word.size == trie.depth and word.size > 0 { trie.lists(word) }

  prove every bit: Bool {
    if trie.has_edge(2 * trie.node_of(word) + Int(bit)) { word.size < trie.depth }
  } by {
    level_of_word(trie, word + [bit])
  }
}

pub proof fn node_of_longer(trie: Trie, word: [Bool], bit: Bool) {
  spec place = 2 * trie.node_of(word) + Int(bit)
  claim trie.node_of(word + [bit])
    == if trie.node_of(word) >= 0 and trie.has_edge(place) { trie.child(place) } else { -1 }
}

// No two words lead to the same node.
proof fn word_is_unique(trie: Trie, a: [Bool], b: [Bool]) {
  require trie.node_of(a) >= 0, trie.node_of(a) == trie.node_of(b)
  decreases a.size
  claim a == b

  if a.size > 0 {
    (above_a, above_b) = (a[..a.size - 1], b[..b.size - 1])
    first = 2 * trie.node_of(above_a) + Int(a[a.size - 1])
    second = 2 * trie.node_of(above_b) + Int(b[b.size - 1])
    if first != second {
      ones_grow(trie.stored.bytes, min(first, second) + 1, max(first, second))
    }

    // Each edge has its own child, so both words end in the same edge.
    prove first == second
    word_is_unique(trie, above_a, above_b)
  }
}

// Whether the list has a word for each leaf before the node `end`.
spec fn covers_leaves(trie: Trie, leaves: [Pattern], end: Int) -> Bool {
  opaque

  every node in 0..end {
    if trie.is_leaf(node) {
      any listed in leaves { trie.node_of(listed.digits()) == node }
    }
  }
}

proof fn covers_one_more(trie: Trie, leaves: [Pattern], path: Pattern, node: Int) {
  require covers_leaves(trie, leaves, node), trie.node_of(path.digits()) == node
  claim covers_leaves(trie, if trie.is_leaf(node) { leaves + [path] } else { leaves }, node + 1)
}

// A list that has a word for each leaf has all of the trie's patterns.
proof fn has_every_word(trie: Trie, leaves: [Pattern]) {
  require covers_leaves(trie, leaves, trie.node_count())
  claim every word: [Bool] {
    if trie.lists(word) {
      any listed in leaves { listed.digits() == word }
    }
  } by {
    word_is_short(trie, word)
    prove every listed in leaves {
      if trie.node_of(listed.digits()) == trie.node_of(word) { listed.digits() == word }
    } by {
      word_is_unique(trie, word, listed.digits())
    }
  }
}
