// Why the automaton is right: its state is the longest end of the text that's in the trie, and it
// stops at each pattern. This is Aho and Corasick's argument.

part of model

proof fn edge_is_found(dictionary: Trie, place: Int, end: Int) {
  require 0 <= place < end, dictionary.has_edge(place)
  decreases end
  claim edge_before(dictionary, dictionary.child(place), end) == place

  if place < end - 1 { edge_is_found(dictionary, place, end - 1) }
}

pub proof fn edge_to_child(dictionary: Trie, place: Int) {
  require 0 <= place, dictionary.has_edge(place)
  claim edge_to(dictionary, dictionary.child(place)) == place
  claim place < dictionary.stored.size
    and place / 2 < dictionary.child(place) < dictionary.node_count()

  trie.child_is_later(dictionary, place)
  edge_is_found(dictionary, place, dictionary.stored.size)
}

// Whether a target is `nowhere`, or a node that the automaton can stand on.
pub spec fn is_target(dictionary: Trie, reached: Int) -> Bool {
  reached == nowhere
    or (reached % 2 == 0
      and 0 <= reached < dictionary.stored.size
      and not dictionary.is_leaf(reached / 2))
}

pub proof fn own_is_target(dictionary: Trie, place: Int) {
  require 0 <= place
  claim is_target(dictionary, own_target(dictionary, place))
}

pub proof fn target_is_target(dictionary: Trie, place: Int) {
  require 0 <= place
  decreases place / 2
  claim is_target(dictionary, target(dictionary, place))

  own_is_target(dictionary, place)
  inherited = fallback(dictionary, place / 2) + place % 2
  if place >= 2 and inherited / 2 < place / 2 { target_is_target(dictionary, inherited) }
}

pub proof fn fallback_is_target(dictionary: Trie, node: Int) {
  claim is_target(dictionary, fallback(dictionary, node))

  edge = edge_to(dictionary, node)
  target_is_target(dictionary, fallback(dictionary, edge / 2) + edge % 2)
}

pub proof fn next_is_state(dictionary: Trie, state: Int, bit: Bool) {
  claim next(dictionary, state, bit) == -1
    or (state >= 0 and is_state(dictionary, next(dictionary, state, bit)))

  if state >= 0 { target_is_target(dictionary, state / 2 * 2 + Int(bit)) }
}

spec fn target_of_word(dictionary: Trie, word: [Bool]) -> Int {
  if dictionary.lists(word) { nowhere } else { 2 * max(dictionary.node_of(word), 0) }
}

// The longest end of a text that's in the trie, or `nowhere` if any end is a pattern.
spec fn reach(dictionary: Trie, text: [Bool]) -> Int {
  opaque

  decreases text.size
  claim result >= 0

  if text.size == 0 {
    0
  } else {
    max(target_of_word(dictionary, text), reach(dictionary, text[1..]))
  }
}

proof fn reach_is_bounded(dictionary: Trie, text: [Bool]) {
  decreases text.size
  claim reach(dictionary, text) <= nowhere and reach(dictionary, text) % 2 == 0

  unfold reach(dictionary, text)
  if text.size > 0 { reach_is_bounded(dictionary, text[1..]) }
}

// A node's fallback is where its word leads without its first bit.
proof fn fallback_is_shorter(dictionary: Trie, word: [Bool]) {
  require is_sound(dictionary), word.size > 0, dictionary.node_of(word) >= 0
  decreases (word.size, 0)
  claim fallback(dictionary, dictionary.node_of(word)) == reach(dictionary, word[1..])

  (above, bit) = (word[..word.size - 1], word[word.size - 1])
  parent = dictionary.node_of(above)
  edge_to_child(dictionary, 2 * parent + Int(bit))
  if above.size == 0 {} else {
    fallback_is_shorter(dictionary, above)
    target_is_reached(dictionary, above[1..], bit)
  }
}

proof fn target_is_reached(dictionary: Trie, text: [Bool], bit: Bool) {
  require is_sound(dictionary), reach(dictionary, text) != nowhere
  decreases (text.size, 1)
  claim reach(dictionary, text + [bit]) == target(dictionary, reach(dictionary, text) + Int(bit))

  node = dictionary.node_of(text)
  trie.node_of_longer(dictionary, text, bit)
  if text.size == 0 {} else {
    reach_is_bounded(dictionary, text)
    target_is_reached(dictionary, text[1..], bit)
    if node >= 0 { fallback_is_shorter(dictionary, text) }
  }
}

proof fn state_is_reached(dictionary: Trie, text: [Bool]) {
  require is_sound(dictionary), accepts(dictionary, text)
  decreases text.size
  claim reach(dictionary, text) != nowhere
  claim after(dictionary, start(dictionary), text) == state_at(dictionary, reach(dictionary, text))

  unfold after(dictionary, start(dictionary), text)
  if text.size == 0 {} else {
    (before, bit) = (text[..text.size - 1], text[text.size - 1])
    state_is_reached(dictionary, before)
    reach_is_bounded(dictionary, before)
    target_is_reached(dictionary, before, bit)
  }
}

proof fn ends_reach_no_further(dictionary: Trie, text: [Bool], from: Int) {
  require 0 <= from <= text.size
  decreases from
  claim reach(dictionary, text[from..]) <= reach(dictionary, text)

  if from > 0 { ends_reach_no_further(dictionary, text, from - 1) }
}

// No part of a text that the automaton gets through is a pattern.
pub proof fn patterns_are_absent(dictionary: Trie, text: [Bool], from: Int, to: Int) {
  require is_sound(dictionary), accepts(dictionary, text), 0 <= from <= to <= text.size
  claim not dictionary.lists(text[from..to])

  cut_run(dictionary, start(dictionary), text, to)
  state_is_reached(dictionary, text[..to])
  reach_is_bounded(dictionary, text[..to])
  ends_reach_no_further(dictionary, text[..to], from)
}

proof fn early_bits_are_forgotten(dictionary: Trie, text: [Bool], from: Int) {
  require 0 <= from <= text.size, text.size - from >= dictionary.depth - 1
  require reach(dictionary, text) != nowhere
  decreases from
  claim reach(dictionary, text[from..]) == reach(dictionary, text)

  if from > 0 {
    early_bits_are_forgotten(dictionary, text, from - 1)
    if dictionary.node_of(text[from - 1..]) >= 0 {
      trie.word_is_short(dictionary, text[from - 1..])
    }
  }
}

// The state depends on one bit fewer than the longest pattern has.
pub proof fn state_has_short_memory(dictionary: Trie, text: [Bool], from: Int) {
  require is_sound(dictionary), 0 <= from <= text.size, text.size - from >= dictionary.depth - 1
  require accepts(dictionary, text), accepts(dictionary, text[from..])
  claim after(dictionary, start(dictionary), text)
    == after(dictionary, start(dictionary), text[from..])

  state_is_reached(dictionary, text)
  state_is_reached(dictionary, text[from..])
  early_bits_are_forgotten(dictionary, text, from)
}
