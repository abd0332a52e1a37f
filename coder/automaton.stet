// The automaton that both the encoder and the decoder follow through an antidictionary.
//
// This is Aho and Corasick's automaton. Its state is the longest end of the bits so far that starts
// a pattern, which is a node of the trie. A bit is forced if its opposite would lead to a leaf.
//
// Each step of the table handles one bit together with the forced bits that follow it, so coding
// takes at most one lookup for each bit, and usually far fewer.
//
// A short input spends as long on building the table as on following it. A trie's shape is hard to
// predict, so the loops here store first and count afterward, where they might have branched.

part proofs/automaton

import masks
import ./bit_string { Bit }
import ./bit_writer
import ./digits { is_clean, top }
import ./model { edge_to, is_state, nowhere, own_target, state_at, target }
import ./pattern
import ./trie { Trie }

must only panic explicitly

// A longer run goes on in the next step.
pub const max_run = bit_writer.max_put

// A state depends on no more than this many of the latest bits.
pub const memory = pattern.max_size

// This is twice a node's number, plus one if the next bit is forced. So `state | bit` is the place
// of a bit's step, and a forced state has the same step whichever bit a coder offers it.
pub type State = Size

// Returns how many bits the state's step keeps.
pub inline fn kept_count(state: State) -> Bit { 1 - state % 2 }

// The run and its size share a word, so that finding a step takes a shift and not a multiplication.
pub type Step { word: u64 = 0, pub readonly next: State = 0 }
  claim @word % 256 <= max_run and is_clean(@word & ~0xff, Int(@word % 64))

inline fn Step.of_bit(bit: Bit, next: State) -> Step {
  claim result.digits() == [bit == 1] and result.next == next

  Step { word: (u64(bit) << 63) | 1, next }
}

inline fn Step.followed_by(self, second: Step) -> Step {
  require @run_size() + second.run_size() <= max_run
  claim result.digits() == @digits() + second.digits() and result.next == second.next

  run = digits.follow_with(@run(), @run_size(), second.run())
  size = @run_size() + second.run_size()
  proof size_fits_below(run, size)
  Step { word: run | u64(size), next: second.next }
}

// Returns the bits that the step stands for, from the highest down, and then zeros.
pub inline fn Step.run(self) -> u64 { @word & ~0xff }

pub inline fn Step.run_size(self) -> Int { Int(@word % 64) }

pub spec fn Step.digits(self) -> [Bool] { top(@run(), @run_size()) }

// Whether this is a right step for a state that's offered a bit. It has at least one bit, which
// keeps both coders moving, and only the first can be kept.
pub spec fn Step.suits(self, dictionary: Trie, state: Int, bit: Bool) -> Bool {
  1 <= @run_size() <= max_run
    and is_state(dictionary, @next)
    and model.leads(dictionary, state, @digits(), if state % 2 == 0 { [bit] } else { [] }, @next)
}

pub type Automaton {
  pub readonly steps: List<Step>,
  pub readonly start: State,
  pub readonly dictionary: ProofOnly<Trie>,
}
  claim model.is_sound(@dictionary)
    and @start == model.start(@dictionary)
    and is_state(@dictionary, @start)
  claim has_every_step(@dictionary, @steps)

pub inline fn Automaton.step(self, state: State, bit: Bit) -> Step {
  proved require is_state(@dictionary, state)
  claim result.suits(@dictionary, state, bit == 1) and is_clean(result.run(), result.run_size())

  proof place_of_step(@dictionary, @steps, state, bit)
  @steps[state | bit]
}

// Returns none if one pattern contains another, or if the patterns forbid both bits somewhere. No
// list of shortest absent patterns that force bits does either.
pub simd fn Automaton.of(dictionary: Trie) -> Automaton? {
  claim (result is not none) == model.is_sound(dictionary)
  claim if result is some(coder) { coder.dictionary == dictionary }

  // A spare node at the end stands for the root's fallback, from which both bits lead to the root.
  spare = dictionary.node_count()
  var nodes = List.filled(spare, Node {}), targets = List<Target>.filled(2 * spare + 2, 0)
  nodes[0] = Node { edge: 2 * spare, fallback: 2 * spare }
  link_children(dictionary, edit nodes, edit targets)

  var places = List<Size>.filled(2 * spare, 0), steps = List.filled(2 * spare, Step {})
  var count = try inherit_targets(dictionary, edit nodes, edit targets, edit places)
  count = make_steps(dictionary, nodes, targets, edit steps, edit places[..count])

  // With the deepest first, a run that goes down the trie is joined in one round. A step that's
  // still listed has gained a bit in each round.
  places[..count].reverse()
  for _ in 0..max_run {
    if count == 0 { break }
    count = join_runs(dictionary, edit steps, edit places[..count])
  }

  Automaton { steps, start: nodes[0].state, dictionary: proof_only(dictionary) }
}

// Where a bit leads from a node. That's twice another node's number, which is the place of its own
// two targets, or `nowhere` if the bit would complete a pattern.
type Target = Int where 0 <= it <= nowhere

type Node {
  edge: Size = 0,        // The place of the target by which its parent reaches it.
  fallback: Target = 0,  // The longest shorter end of its path that's also a node.
  state: State = 0,
}

// Sets the targets that go down the trie. Each 1 of the stored trie is at the place of one of
// those.
inline fn link_children(dictionary: Trie, edit nodes: [Node], edit targets: [Target]) {
  proved require has_room(dictionary, nodes, targets) and every reached in targets { reached == 0 }
  claim has_room(dictionary, nodes, targets) and has_edges(dictionary, nodes, nodes.size)
  claim every place in 0..2 * nodes.size { targets[place] == own_target(dictionary, place) }

  stored = dictionary.stored.bytes
  var child: Size = 1
  for word in 0..stored.size.ceil_div(8) {
    invariant child == dictionary.child(64 * word) and is_linked(dictionary, nodes, targets, child)

    var ones = digits.first_lowest(stored, 8 * word)
    spec var from = 0
    while ones != 0 {
      invariant 0 <= from <= 64 and child == dictionary.child(64 * word + from)
      invariant every k in 0..64 {
        has_bit(ones, k) == (k >= from and dictionary.has_edge(64 * word + k))
      }

      decreases ones

      edge = 64 * word + masks.first_set_bit(ones)
      prove every place in 64 * word + from..edge { not dictionary.has_edge(place) }

      proof no_edges_between(dictionary, 64 * word + from, edge)
      link_child(dictionary, edge, child, edit nodes, edit targets)
      spec from = edge - 64 * word + 1
      (child, ones) = (child + 1, masks.clear_first_set_bit(ones))
    }

    proof no_edges_between(dictionary, 64 * word + from, 64 * word + 64)
  }

  proof all_are_linked(dictionary, nodes, targets, 64 * stored.size.ceil_div(8))
}

// A node is taken for a leaf until it turns out to be a parent.
inline fn link_child(
  dictionary: Trie,
  edge: Size,
  child: Size,
  edit nodes: [Node],
  edit targets: [Target],
) {
  proved require dictionary.has_edge(edge) and child == dictionary.child(edge)
  proved require is_linked(dictionary, nodes, targets, child)
  claim is_linked(dictionary, nodes, targets, child + 1)

  proof {
    model.edge_to_child(dictionary, edge)
    if edge >= 2 { edge_leads_there(dictionary, edge / 2) }
  }

  nodes[child].edge = edge
  targets[edge] = nowhere
  targets[nodes[edge / 2].edge] = edge - edge % 2
  proof {
    prove every place in 0..2 * nodes.size {
      targets[place] == linked_target(dictionary, place, child + 1)
    } by {
      one_more_link(dictionary, place, edge)
    }
  }
}

// Gives each node its fallback's targets where it has none of its own. Lists the places of the
// steps that can be reached, and returns how many they are, or none if the patterns conflict.
inline fn inherit_targets(
  dictionary: Trie,
  edit nodes: [Node],
  edit targets: [Target],
  edit places: [Size],
) -> Size? {
  proved require has_room(dictionary, nodes, targets) and places.size == 2 * nodes.size
  proved require has_edges(dictionary, nodes, nodes.size)
  proved require every place in 0..2 * nodes.size {
    targets[place] == own_target(dictionary, place)
  }

  claim (result is not none) == model.is_sound(dictionary)
  claim if result is some(count) {
    count <= places.size
      and is_inherited(dictionary, nodes, targets, nodes.size)
      and lists_places(dictionary, places, count, nodes.size)
  }

  var count: Size = 0
  proof root_has_its_own(dictionary)
  nodes[0].state = try state_of(0, targets[0], targets[1])
  list_places(dictionary, nodes[0].state, true, edit places, edit count)

  // The nodes come a level at a time, so a fallback's targets are known when they're needed.
  for node in 1..nodes.size {
    invariant count <= 2 * node and lists_places(dictionary, places, count, node)

    can_be_reached = targets[2 * node] + targets[2 * node + 1] > 0
    state = try inherit(dictionary, node, edit nodes, edit targets)
    list_places(dictionary, state, can_be_reached, edit places, edit count)
  }

  count
}

// Does that for one node, and returns its state.
inline fn inherit(
  dictionary: Trie,
  node: Size,
  edit nodes: [Node],
  edit targets: [Target],
) -> State? {
  proved require 0 < node < nodes.size and is_inherited(dictionary, nodes, targets, node)
  claim (result is not none) == model.is_sound_at(dictionary, node)
  claim if result is some(state) {
    state == state_at(dictionary, 2 * node) and is_inherited(dictionary, nodes, targets, node + 1)
  }

  edge = nodes[node].edge
  proof {
    edge_leads_there(dictionary, node)
    model.fallback_is_target(dictionary, edge / 2)
    unfold model.fallback(dictionary, node)
  }

  fallback = targets[nodes[edge / 2].fallback + edge % 2]
  prove fallback == model.fallback(dictionary, node)
  if fallback >= 2 * node { return none }  // Only `nowhere` is that large.

  // A node's own children come after any node that its fallback leads to.
  zero = max(targets[2 * node], targets[fallback])
  one = max(targets[2 * node + 1], targets[fallback + 1])
  prove zero == target(dictionary, 2 * node) by { unfold target(dictionary, 2 * node) }
  prove one == target(dictionary, 2 * node + 1) by { unfold target(dictionary, 2 * node + 1) }
  (targets[2 * node], targets[2 * node + 1]) = (zero, one)
  proof model.target_is_target(dictionary, 2 * node)
  state = try state_of(node, zero, one)
  (nodes[node].fallback, nodes[node].state) = (fallback, state)
  state
}

inline fn state_of(node: Size, zero: Target, one: Target) -> State? {
  proved require node < 1 << 50
    and (zero == nowhere or zero < 1 << 52)
    and (one == nowhere or one < 1 << 52)
  claim (result is none) == (zero == nowhere and one == nowhere)
  claim if result is some(state) { state == 2 * node + Int(zero == nowhere or one == nowhere) }

  if zero + one == 2 * nowhere { none } else { 2 * node + (zero + one) / nowhere }
}

inline fn list_places(
  dictionary: Trie,
  state: State,
  can_be_reached: Bool,
  edit places: [Size],
  edit count: Size,
) {
  spec node = state / 2
  proved require node < dictionary.node_count() and places.size == 2 * dictionary.node_count()
  proved require state == state_at(dictionary, 2 * node)
    and can_be_reached == not dictionary.is_leaf(node)
  proved require count <= 2 * node and lists_places(dictionary, places, count, node)
  claim count <= 2 * node + 2 and lists_places(dictionary, places, count, node + 1)

  (places[count + 1], places[count]) = (state, state | 1)
  count += (1 + kept_count(state)) * Int(can_be_reached)
  prove state | 1 == 2 * node + 1
}

// Makes a step of one bit at each of these places. Moves those that lead to a forced state to the
// front, and returns how many they are.
inline fn make_steps(
  dictionary: Trie,
  nodes: [Node],
  targets: [Target],
  edit steps: [Step],
  edit places: [Size],
) -> Size {
  proved require is_inherited(dictionary, nodes, targets, nodes.size)
    and steps.size == 2 * nodes.size
  proved require lists_places(dictionary, places, places.size, nodes.size)
  claim has_every_step(dictionary, steps)
  claim result <= places.size and every i in 0..result { is_place(dictionary, places[i]) }

  var count: Size = 0
  for at in 0..places.size {
    invariant count <= at and every i in at..places.size { places[i] == (old places)[i] }
    invariant every i in 0..at {
      (old places)[i] < steps.size and is_step(dictionary, (old places)[i], steps[(old places)[i]])
    }

    place = places[at]
    step = first_step(dictionary, nodes, targets, place)
    steps[place] = step
    places[count] = place
    count += step.next % 2
  }

  count
}

inline fn first_step(dictionary: Trie, nodes: [Node], targets: [Target], place: Size) -> Step {
  proved require is_inherited(dictionary, nodes, targets, nodes.size)
    and is_place(dictionary, place)
  claim is_step(dictionary, place, result)

  // A forced state's step is in the place for a 1, even if it's a 0 that's forced.
  prove model.is_sound_at(dictionary, place / 2)
  taken = place - targets[place] / nowhere
  proof model.target_is_target(dictionary, taken)
  step = Step.of_bit(taken % 2, nodes[targets[taken] / 2].state)
  proof one_bit_is_step(dictionary, place, taken, step)
  step
}

// Joins each of these steps to the forced step after it, if there's room. Moves those that still
// lead to a forced state to the front, and returns how many they are.
inline fn join_runs(dictionary: Trie, edit steps: [Step], edit places: [Size]) -> Size {
  proved require has_every_step(dictionary, steps)
    and every place in places { is_place(dictionary, place) }
  claim has_every_step(dictionary, steps)
  claim result <= places.size and every i in 0..result { is_place(dictionary, places[i]) }

  var count: Size = 0
  for at in 0..places.size {
    invariant count <= at and has_every_step(dictionary, steps)
    invariant every i in 0..places.size { is_place(dictionary, places[i]) }

    place = places[at]
    first = steps[place]
    prove is_state(dictionary, first.next)
    second = steps[first.next]
    if kept_count(first.next) == 1 or first.run_size() + second.run_size() > max_run { continue }
    joined = first.followed_by(second)
    proof two_steps_are_one(dictionary, place, first, second, joined)
    steps[place] = joined
    places[count] = place
    count += second.next % 2
  }

  count
}
