// The automaton that both the encoder and the decoder follow through an antidictionary.
//
// This is Aho and Corasick's automaton. Its state is the longest end of the bits so far that starts
// a pattern, which is a node of the trie. A bit is forced if its opposite would lead to a leaf.
//
// Each step of the table handles one bit together with the forced bits that follow it, so coding
// takes at most one lookup for each bit, and usually far fewer.
//
// A short input spends as long on building the table as on following it. A trie's shape is hard to
// predict, so the loops here store first and count afterward, where they might have branched.

import masks
import ./bit_string { Bit }
import ./bit_writer
import ./pattern
import ./model
import ./trie { Trie }

// A longer run goes on in the next step.
pub const max_run = bit_writer.max_put

// A state depends on no more than this many of the latest bits.
pub const memory = pattern.max_size

// This is twice a node's number, plus one if the next bit is forced. So `state | bit` is the place
// of a bit's step, and a forced state has the same step whichever bit a coder offers it.
pub type State = Size

// Returns how many bits the state's step keeps.
pub inline fn kept_bits(state: State) -> Bit { 1 - state % 2 }

// The run and its size share a word, so that finding a step takes a shift and not a multiplication.
pub type Step { word: u64 = 0, pub readonly next: State = 0 }

inline fn Step.of_bit(bit: Bit, next: State) -> Step { Step { word: (u64(bit) << 63) | 1, next } }

// Returns the bits that the step stands for, from the highest down, and then zeros.
pub inline fn Step.run(self) -> u64 { @word & ~0xff }

pub inline fn Step.run_size(self) -> Int { Int(@word % 64) }

pub type Automaton { pub readonly steps: List<Step>, pub readonly start: State }

// Returns none if one pattern contains another, or if the patterns forbid both bits somewhere. No
// list of shortest absent patterns that force bits does either.
pub simd fn Automaton.of(dictionary: Trie) -> Automaton? {
  // A spare node at the end stands for the root's fallback, from which both bits lead to the root.
  spare = dictionary.node_count()
  var nodes = List.filled(spare + 1, Node {}), targets = List<Target>.filled(2 * spare + 2, 0)
  nodes[0] = Node { edge: 2 * spare, fallback: 2 * spare }
  link_children(dictionary.stored.bytes, edit nodes, edit targets)

  var places = List<Size>.filled(2 * spare, 0), steps = List.filled(2 * spare, Step {})
  var count = try inherit_targets(edit nodes[..spare], edit targets, edit places)
  count = make_steps(nodes, targets, edit steps, edit places[..count])

  // With the deepest first, a run that goes down the trie is joined in one round.
  places[..count].reverse()
  while count > 0 { count = join_runs(edit steps, edit places[..count]) }
  Automaton { steps, start: nodes[0].state }
}

// Where a bit leads from a node. That's twice another node's number, which is the place of its own
// two targets, or `nowhere` if the bit would complete a pattern.
type Target = Int where 0 <= it <= nowhere

const nowhere = 1 << 56

type Node {
  edge: Size = 0,        // The place of the target by which its parent reaches it.
  fallback: Target = 0,  // The longest shorter end of its path that's also a node.
  state: State = 0,
}

// Sets the targets that go down the trie. Each 1 of the stored trie is at the place of one of
// those.
inline fn link_children(stored: [u8], edit nodes: [Node], edit targets: [Target]) {
  var child = 1
  for start in 0..stored.size by 8 {
    var ones = stored[start..].load_le64_padded().swap_bytes().reverse_bits()
    while ones != 0 {
      // A node is taken for a leaf until it turns out to be a parent.
      edge = 8 * start + masks.first_set_bit(ones)
      nodes[child].edge = edge
      targets[edge] = nowhere
      targets[nodes[edge / 2].edge] = edge - edge % 2
      (child, ones) = (child + 1, masks.clear_first_set_bit(ones))
    }
  }
}

// Gives each node its fallback's targets where it has none of its own. Lists the places of the
// steps that can be reached, and returns how many they are, or none if the patterns conflict.
inline fn inherit_targets(
  edit nodes: [Node],
  edit targets: [Target],
  edit places: [Size],
) -> Size? {
  require targets.size == 2 * nodes.size + 2, nodes.size >= 1

  var count: Size = 0
  nodes[0].state = try state_of(0, targets[0], targets[1])
  list_places(nodes[0].state, true, edit places, edit count)

  // The nodes come a level at a time, so a fallback's targets are known when they're needed.
  for node in 1..nodes.size {
    edge = nodes[node].edge
    fallback = targets[nodes[edge / 2].fallback + edge % 2]
    if fallback >= 2 * node { return none }  // Only `nowhere` is that large.

    // A node's own children come after any node that its fallback leads to.
    (own_zero, own_one) = (targets[2 * node], targets[2 * node + 1])
    (zero, one) = (max(own_zero, targets[fallback]), max(own_one, targets[fallback + 1]))
    (targets[2 * node], targets[2 * node + 1]) = (zero, one)
    state = try state_of(node, zero, one)
    (nodes[node].fallback, nodes[node].state) = (fallback, state)
    list_places(state, own_zero + own_one > 0, edit places, edit count)
  }

  count
}

inline fn state_of(node: Size, zero: Target, one: Target) -> State? {
  if zero + one == 2 * nowhere { none } else { 2 * node + (zero + one) / nowhere }
}

inline fn list_places(state: State, can_be_reached: Bool, edit places: [Size], edit count: Size) {
  (places[count + 1], places[count]) = (state, state | 1)
  count += (1 + kept_bits(state)) * Int(can_be_reached)
}

// Makes a step of one bit at each of these places. Moves those that lead to a forced state to the
// front, and returns how many they are.
inline fn make_steps(
  nodes: [Node],
  targets: [Target],
  edit steps: [Step],
  edit places: [Size],
) -> Size {
  var count: Size = 0
  for at in 0..places.size {
    // A forced state's step is in the place for a 1, even if it's a 0 that's forced.
    place = places[at]
    taken = place - targets[place] / nowhere
    next = nodes[targets[taken] / 2].state
    steps[place] = Step.of_bit(taken % 2, next)
    places[count] = place
    count += next % 2
  }

  count
}

// Joins each of these steps to the forced step after it, if there's room. Moves those that still
// lead to a forced state to the front, and returns how many they are.
inline fn join_runs(edit steps: [Step], edit places: [Size]) -> Size {
  var count: Size = 0
  for at in 0..places.size {
    place = places[at]
    first = steps[place]
    second = steps[first.next]
    if first.run_size() + second.run_size() > max_run { continue }
    word = (first.word | (second.run() >> first.run_size())) + u64(second.run_size())
    steps[place] = Step { word, next: second.next }
    places[count] = place
    count += second.next % 2
  }

  count
}
