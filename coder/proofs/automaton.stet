// What's true of the automaton's tables at each stage of building them.

part of automaton

// Whether a coder can look for a step at this place.
spec fn is_place(dictionary: Trie, place: Int) -> Bool {
  0 <= place < dictionary.stored.size
    and not dictionary.is_leaf(place / 2)
    and (place % 2 == 1 or state_at(dictionary, place) == place)
}

spec fn is_step(dictionary: Trie, place: Int, step: Step) -> Bool {
  opaque

  step.suits(dictionary, state_at(dictionary, place / 2 * 2), place % 2 == 1)
}

spec fn has_every_step(dictionary: Trie, steps: [Step]) -> Bool {
  steps.size == dictionary.stored.size and every place in 0..steps.size {
    not is_place(dictionary, place) or is_step(dictionary, place, steps[place])
  }
}

proof fn place_of_step(dictionary: Trie, steps: [Step], state: State, bit: Bit) {
  require has_every_step(dictionary, steps), is_state(dictionary, state)
  claim state | bit < steps.size and steps[state | bit].suits(dictionary, state, bit == 1)

  place = state / 2 * 2 + max(state % 2, bit)
  prove state | bit == place
}

proof fn size_fits_below(run: u64, size: Int) {
  require 0 <= size <= max_run, is_clean(run, size)
  claim (run | u64(size)) & ~0xff == run
    and (run | u64(size)) % 256 == size
    and (run | u64(size)) % 64 == size

  prove every k in 0..8 { not has_bit(run, k) } by { prove not has_bit(run, 63 - (63 - k)) }
}

spec fn has_room(dictionary: Trie, nodes: [Node], targets: [Target]) -> Bool {
  nodes.size == dictionary.node_count()
    and targets.size == 2 * nodes.size + 2
    and nodes[0].edge == 2 * nodes.size
    and nodes[0].fallback == 2 * nodes.size
    and targets[2 * nodes.size] == 0
    and targets[2 * nodes.size + 1] == 0
}

spec fn has_edges(dictionary: Trie, nodes: [Node], count: Int) -> Bool {
  count <= nodes.size and every node in 1..count { nodes[node].edge == edge_to(dictionary, node) }
}

spec fn leads_below(dictionary: Trie, place: Int, count: Int) -> Bool {
  dictionary.has_edge(place) and dictionary.child(place) < count
}

// A target, when just the first `count` nodes have been linked to their parents.
spec fn linked_target(dictionary: Trie, place: Int, count: Int) -> Int {
  opaque

  if not leads_below(dictionary, place, count) { return 0 }
  below = 2 * dictionary.child(place)
  if leads_below(dictionary, below, count) or leads_below(dictionary, below + 1, count) {
    below
  } else {
    nowhere
  }
}

spec fn is_linked(dictionary: Trie, nodes: [Node], targets: [Target], count: Int) -> Bool {
  has_room(dictionary, nodes, targets)
    and has_edges(dictionary, nodes, count)
    and every place in 0..2 * nodes.size {
      targets[place] == linked_target(dictionary, place, count)
    }
}

proof fn no_edges_between(dictionary: Trie, start: Int, end: Int) {
  require 0 <= start <= end, every place in start..end { not dictionary.has_edge(place) }
  decreases end
  claim dictionary.child(end) == dictionary.child(start)

  if start < end { no_edges_between(dictionary, start, end - 1) }
}

proof fn edge_exists(dictionary: Trie, node: Int, end: Int) {
  require 0 <= end, 0 < node < dictionary.child(end)
  decreases end
  claim dictionary.has_edge(edge_to(dictionary, node))
    and dictionary.child(edge_to(dictionary, node)) == node

  if node < dictionary.child(end - 1) {
    edge_exists(dictionary, node, end - 1)
  } else {
    model.edge_to_child(dictionary, end - 1)
  }
}

proof fn edge_leads_there(dictionary: Trie, node: Int) {
  require 0 < node < dictionary.node_count()

  spec edge = edge_to(dictionary, node)
  claim dictionary.has_edge(edge) and dictionary.child(edge) == node and edge / 2 < node

  edge_exists(dictionary, node, dictionary.stored.size)
  model.edge_to_child(dictionary, edge)
}

proof fn one_more_link(dictionary: Trie, place: Int, edge: Int) {
  require 0 <= place, 0 <= edge, dictionary.has_edge(edge)

  spec child = dictionary.child(edge)
  claim linked_target(dictionary, place, child + 1)
    == if place == edge {
      nowhere
    } else if edge >= 2 and place == edge_to(dictionary, edge / 2) {
      edge - edge % 2
    } else {
      linked_target(dictionary, place, child)
    }

  model.edge_to_child(dictionary, edge)
  if edge >= 2 { edge_leads_there(dictionary, edge / 2) }
  if dictionary.has_edge(place) {
    below = 2 * dictionary.child(place)
    model.edge_to_child(dictionary, place)
    if dictionary.has_edge(below) { model.edge_to_child(dictionary, below) }
    if dictionary.has_edge(below + 1) { model.edge_to_child(dictionary, below + 1) }
  }
}

proof fn all_are_linked(dictionary: Trie, nodes: [Node], targets: [Target], end: Int) {
  require end >= dictionary.stored.size,
    is_linked(dictionary, nodes, targets, dictionary.child(end))
  claim has_edges(dictionary, nodes, nodes.size)
  claim every place in 0..2 * nodes.size { targets[place] == own_target(dictionary, place) }

  trie.ones_grow(dictionary.stored.bytes, dictionary.stored.size, end)
  prove every place in 0..2 * nodes.size {
    linked_target(dictionary, place, nodes.size) == own_target(dictionary, place)
  } by {
    if dictionary.has_edge(place) { model.edge_to_child(dictionary, place) }
  }
}

proof fn root_has_its_own(dictionary: Trie) {
  claim target(dictionary, 0) == own_target(dictionary, 0)
    and target(dictionary, 1) == own_target(dictionary, 1)
  claim model.is_target(dictionary, target(dictionary, 0))
    and model.is_target(dictionary, target(dictionary, 1))
  claim if model.is_sound(dictionary) { model.is_sound_at(dictionary, 0) }
}

// Whether the first `count` nodes are finished, and the others have just their own targets.
spec fn is_inherited(dictionary: Trie, nodes: [Node], targets: [Target], count: Int) -> Bool {
  has_room(dictionary, nodes, targets)
    and has_edges(dictionary, nodes, nodes.size)
    and 1 <= count <= nodes.size
    and (every node in 0..count { model.is_sound_at(dictionary, node) })
    and (every node in 0..count { nodes[node].state == state_at(dictionary, 2 * node) })
    and (every node in 1..count { nodes[node].fallback == model.fallback(dictionary, node) })
    and (every place in 0..2 * count { targets[place] == target(dictionary, place) })
    and every place in 2 * count..2 * nodes.size { targets[place] == own_target(dictionary, place) }
}

// Whether the first `count` of these are the places of the first `node_count` nodes' steps.
spec fn lists_places(dictionary: Trie, places: [Size], count: Int, node_count: Int) -> Bool {
  0 <= count <= places.size
    and (every place in places[..count] { is_place(dictionary, place) })
    and every place in 0..2 * node_count {
      not is_place(dictionary, place) or places[..count].has(place)
    }
}

proof fn one_bit_is_step(dictionary: Trie, place: Int, taken: Int, step: Step) {
  require is_place(dictionary, place),
    taken >= 0,
    taken / 2 == place / 2,
    target(dictionary, taken) != nowhere
  require taken == place or target(dictionary, place) == nowhere
  require step.digits() == [taken % 2 == 1],
    step.next == state_at(dictionary, target(dictionary, taken))
  claim is_step(dictionary, place, step)

  (state, bit) = (state_at(dictionary, place / 2 * 2), taken % 2 == 1)
  model.empty_run(dictionary, state)
  model.next_is_state(dictionary, state, bit)
}

proof fn two_steps_are_one(dictionary: Trie, place: Int, first: Step, second: Step, joined: Step) {
  require is_step(dictionary, place, first),
    first.next % 2 == 1,
    is_step(dictionary, first.next, second)
  require joined.digits() == first.digits() + second.digits(), joined.next == second.next
  claim is_step(dictionary, place, joined)

  model.join_runs(dictionary, state_at(dictionary, place / 2 * 2), first.digits(), second.digits())
}
