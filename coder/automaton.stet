// The automaton that both the encoder and the decoder follow through an antidictionary.
//
// This is Aho and Corasick's automaton. Its state is the longest end of the bits so far that starts
// a pattern, which is a node of the trie. A bit is forced if its opposite would lead to a leaf.
//
// Each step of the table handles one bit together with the forced bits that follow it, so coding
// takes at most one lookup for each bit, and usually far fewer.
//
// A short input spends as long on building the table as on following it. A trie's shape is hard to
// predict, so the loops here store first and count afterward, where they might have branched.

import ./bit_string { Bit }
import ./bit_writer { PutSize }
import ./pattern
import ./trie { Trie }

// A longer run goes on in the next step.
pub const max_run = bit_writer.max_put

// A state depends on no more than this many of the latest bits.
pub const memory = pattern.max_size

// This is twice a node's number, plus one if the next bit is forced. So `state | bit` is the place
// of a bit's step, and a forced state has the same step whichever bit a coder offers it.
pub type State = Size

// Returns how many bits the state's step keeps.
pub inline fn kept_bits(state: State) -> Bit { 1 - state % 2 }

// The run and its size share a word, so that finding a step takes a shift and not a multiplication.
pub type Step { word: u64 = 0, pub readonly next: State = 0 } where word % 256 <= max_run

inline fn Step.new(run: u64, run_size: PutSize, next: State) -> Step {
  Step { word: run | u64(run_size), next }
}

// Returns the bits that the step stands for, from the highest down, and then zeros.
pub inline fn Step.run(self) -> u64 { @word & ~0xff }

pub inline fn Step.run_size(self) -> PutSize { Int(@word % 256) }

pub type Automaton { pub readonly steps: List<Step>, pub readonly start: State }

// Returns none if one pattern contains another, or if the patterns forbid both bits somewhere. No
// list of shortest absent patterns that force bits does either.
pub simd fn Automaton.of(dictionary: Trie) -> Automaton? {
  Exits { targets, states, used } = try find_exits(dictionary)
  var steps = List.filled(targets.size, Step {})
  var unfinished = used, count: Size = 0
  for at in 0..unfinished.size {
    place = unfinished[at]
    bit = (place % 2) & Int(targets[place] != nowhere)
    next = states[targets[place - place % 2 + bit]]
    steps[place] = Step(u64(bit) << 63, 1, next)
    unfinished[count] = place
    count += next % 2
  }

  // With the deepest first, a run that goes down the trie is joined in one round.
  unfinished[..count].reverse()
  while count > 0 { count = join_runs(edit steps, edit unfinished[..count]) }
  Automaton { steps, start: states[0] }
}

// This is where a bit leads if it would complete a pattern.
const nowhere = -1

type Exits {
  targets: List<Int>,   // For each node, the one that a 0 leads to and then the one for a 1.
  states: List<State>,  // Each node's state.
  used: List<Size>,     // The places of the steps that can be reached.
}

inline fn find_exits(dictionary: Trie) -> Exits? {
  (shapes, node_count) = (dictionary.shapes(), dictionary.node_count())
  var targets = List.filled(2 * node_count, 0), states = List<State>.filled(node_count, 0)
  var used = List<Size>.filled(2 * node_count, 0)

  // A node's fallback is the longest shorter end of its path that's also a node. The nodes come a
  // level at a time, so a fallback's targets are known by the time that they're needed.
  var fallbacks = List.filled(node_count + 1, 0), child: Size = 1, used_count: Size = 0
  for node in 0..node_count {
    (shape, fallback) = (shapes[node], fallbacks[node])
    if fallback == nowhere { return none }

    var exits = [targets[2 * fallback], targets[2 * fallback + 1]]
    for bit in 0..2 {
      has_child = Int((shape >> (1 - bit)) & 1)
      fallbacks[child] = exits[bit]
      own = child | (nowhere * Int(shapes[child] == 0))
      exits[bit] ^= (exits[bit] ^ own) & -has_child
      child += has_child
    }

    if exits[0] & exits[1] == nowhere { return none }
    (targets[2 * node], targets[2 * node + 1]) = (exits[0], exits[1])
    is_forced = Int(exits[0] | exits[1] < 0)
    states[node] = 2 * node + is_forced
    (used[used_count], used[used_count + 1]) = (2 * node + 1, 2 * node)
    used_count += (2 - is_forced) * Int((shape != 0) | (node == 0))
  }

  used.truncate(used_count)
  Exits { targets, states, used }
}

// Joins each of these steps to the forced step after it, if there's room. Moves those that still
// lead to a forced state to the front, and returns how many they are.
inline fn join_runs(edit steps: [Step], edit places: [Size]) -> Size {
  var count: Size = 0
  for at in 0..places.size {
    place = places[at]
    first = steps[place]
    second = steps[first.next]
    run_size = first.run_size() + second.run_size()
    if run_size > max_run { continue }
    steps[place] = Step(first.run() | (second.run() >> first.run_size()), run_size, second.next)

    places[count] = place
    count += second.next % 2
  }

  count
}
