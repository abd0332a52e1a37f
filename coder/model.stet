// What the automaton means, one bit at a time. The step table, the encoder and the decoder are each
// proved to agree with this, and none of it is ever compiled.

part proofs/patterns, proofs/runs

import ./trie { Trie }

// A target is twice a node's number, or this if the bit would complete a pattern.
pub const nowhere = 1 << 56

// Where an edge leads in the trie itself, with 0 for one that isn't there.
pub spec fn own_target(dictionary: Trie, place: Int) -> Int {
  if not dictionary.has_edge(place) { return 0 }
  if dictionary.is_leaf(dictionary.child(place)) { nowhere } else { 2 * dictionary.child(place) }
}

// The place of the edge that leads to a node, if that's before `end`, and otherwise 0.
spec fn edge_before(dictionary: Trie, node: Int, end: Int) -> Int {
  decreases max(end, 0)
  claim result >= 0

  if end <= 0 { return 0 }
  is_found = dictionary.has_edge(end - 1) and dictionary.child(end - 1) == node
  if is_found { end - 1 } else { edge_before(dictionary, node, end - 1) }
}

pub spec fn edge_to(dictionary: Trie, node: Int) -> Int {
  opaque

  claim result >= 0

  edge_before(dictionary, node, dictionary.stored.size)
}

// Where a node's last bit leads from its parent's fallback.
pub spec fn fallback(dictionary: Trie, node: Int) -> Int {
  opaque

  decreases (max(node, 0), 0)
  claim result >= 0

  edge = edge_to(dictionary, node)
  if not (0 < edge / 2 < node) { return 0 }
  above = fallback(dictionary, edge / 2)
  if (above + edge % 2) / 2 < node { target(dictionary, above + edge % 2) } else { nowhere }
}

// Where a bit leads from a node: down the trie if it can, or else where it does from the fallback.
// If either of those is `nowhere`, so is this.
pub spec fn target(dictionary: Trie, place: Int) -> Int {
  opaque

  decreases (max(place / 2, 0), 1)
  claim result >= 0

  own = own_target(dictionary, place)
  if place < 2 { return own }
  shorter = fallback(dictionary, place / 2)
  if (shorter + place % 2) / 2 < place / 2 {
    max(own, target(dictionary, shorter + place % 2))
  } else {
    own
  }
}

// No pattern ends inside this node's word, and some bit may follow it.
pub spec fn is_sound_at(dictionary: Trie, node: Int) -> Bool {
  (node == 0 or fallback(dictionary, node) < 2 * node)
    and (target(dictionary, 2 * node) != nowhere or target(dictionary, 2 * node + 1) != nowhere)
}

pub spec fn is_sound(dictionary: Trie) -> Bool {
  every node in 0..dictionary.node_count() { is_sound_at(dictionary, node) }
}

// A state is a target, plus one if the next bit is forced. It's -1 once a pattern has occurred.
pub spec fn state_at(dictionary: Trie, reached: Int) -> Int {
  if reached == nowhere { return -1 }
  reached
    + Int(target(dictionary, reached) == nowhere or target(dictionary, reached + 1) == nowhere)
}

pub spec fn start(dictionary: Trie) -> Int { state_at(dictionary, 0) }

pub spec fn is_state(dictionary: Trie, state: Int) -> Bool {
  0 <= state < dictionary.stored.size
    and not dictionary.is_leaf(state / 2)
    and state == state_at(dictionary, state / 2 * 2)
}

pub spec fn next(dictionary: Trie, state: Int, bit: Bool) -> Int {
  opaque

  if state < 0 {
    -1
  } else {
    state_at(dictionary, target(dictionary, state / 2 * 2 + Int(bit)))
  }
}

// The state that a text leads to.
pub spec fn after(dictionary: Trie, state: Int, text: [Bool]) -> Int {
  opaque

  decreases text.size

  if text.size == 0 { return state }
  next(dictionary, after(dictionary, state, text[..text.size - 1]), text[text.size - 1])
}

// The plain encoder, which keeps each bit that isn't forced.
pub spec fn kept(dictionary: Trie, state: Int, text: [Bool]) -> [Bool] {
  opaque

  decreases text.size
  claim result.size <= text.size

  if text.size == 0 { return [] }
  (before, bit) = (text[..text.size - 1], text[text.size - 1])
  earlier = kept(dictionary, state, before)
  if after(dictionary, state, before) % 2 == 0 { earlier + [bit] } else { earlier }
}

// The plain decoder's first `size` bits. If the kept bits run out, it goes on as if they were
// zeros.
pub spec fn restored(dictionary: Trie, kept_bits: [Bool], size: Int) -> [Bool] {
  opaque

  decreases max(size, 0)
  claim result.size == max(size, 0)

  if size <= 0 { return [] }
  before = restored(dictionary, kept_bits, size - 1)
  state = after(dictionary, start(dictionary), before)
  used = kept(dictionary, start(dictionary), before).size
  bit = if state % 2 == 0 {
    used < kept_bits.size and kept_bits[used]
  } else {
    next(dictionary, state, true) >= 0
  }

  before + [bit]
}

// Whether a text goes from one state to another without completing a pattern, and keeps these bits.
pub spec fn leads(dictionary: Trie, from: Int, text: [Bool], kept_bits: [Bool], to: Int) -> Bool {
  to >= 0 and after(dictionary, from, text) == to and kept(dictionary, from, text) == kept_bits
}

// Whether the automaton gets through a whole text.
pub spec fn accepts(dictionary: Trie, text: [Bool]) -> Bool {
  after(dictionary, start(dictionary), text) >= 0
}

pub spec fn encoded(dictionary: Trie, text: [Bool]) -> [Bool] {
  kept(dictionary, start(dictionary), text)
}
