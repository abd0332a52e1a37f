// The stored form of an antidictionary: a binary trie whose leaves are the patterns.
//
// The nodes are listed a level at a time, from the root. Each takes two bits, which say whether it
// has a child for 0 and one for 1. A root with no children stands for no patterns at all.

import cursor/bits
import ./bit_string { Bit }
import ./pattern { Pattern }

pub const bits_per_node = 2

// The higher bit is for the child 0, and the lower for the child 1.
pub type Node { shape: u8 where it < 4 }

pub fn Node.has_child(self, bit: Bit) -> Bool { (@shape >> (1 - bit)) & 1 == 1 }

pub fn Node.is_leaf(self) -> Bool { @shape == 0 }

// The nodes are in the order that they're stored in, so the children of one node come just after
// those of the node before it.
pub type Trie { pub readonly nodes: List<Node> } where nodes.size >= 1

// The patterns have to be in alphabetical order, and none may be empty or the start of another.
pub fn Trie.of(patterns: [Pattern]) -> Trie {
  var nodes = List<Node>()

  // Each node of a level is the range of the patterns that pass through it.
  var level: List<(Size, Size)> = [(0, patterns.size)]
  for depth in 0..=pattern.max_size {
    var next_level = List<(Size, Size)>()
    for (start, end) in level {
      if start == end or patterns[start].size == depth {
        nodes.push(Node { shape: 0 })
        continue
      }

      middle = start + patterns[start..end].partition_point(member => member.bit(depth) == 0)
      if start < middle { next_level.push((start, middle)) }
      if middle < end { next_level.push((middle, end)) }
      nodes.push(Node { shape: u8(2 * Int(start < middle) + Int(middle < end)) })
    }

    level = next_level
  }

  Trie { nodes }
}

// Returns the patterns, shortest first, and in alphabetical order among those of one size.
pub fn Trie.patterns(self) -> List<Pattern> {
  var paths: List<Pattern> = [pattern.empty], leaves = List<Pattern>()
  for index, node in @nodes {
    path = paths[index]
    if node.is_leaf() and index > 0 { leaves.push(path) }
    for bit in 0..2 {
      if node.has_child(bit) { paths.push(path.followed_by(bit)) }
    }
  }

  leaves
}

pub fn Trie.write(self, edit writer: bits.Writer) {
  for node in @nodes { writer.put(node.shape, bits_per_node) }
}

// Returns none if the bits run out, or if a pattern is longer than any may be.
pub fn Trie.read(edit reader: bits.Reader) -> Trie? {
  var nodes = List<Node>(), level_size = 1
  for _ in 0..=pattern.max_size {
    var children = 0
    for _ in 0..level_size {
      shape = reader.unsigned(bits_per_node) catch _ { return none }
      node = Node { shape: u8(shape) }
      children += node.shape.count_ones()
      nodes.push(node)
    }

    level_size = children
  }

  if level_size > 0 { return none }
  Trie { nodes }
}
