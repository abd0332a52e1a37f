// Follows a bit string through an antidictionary, to drop its forced bits or to put them back.
//
// This is Aho and Corasick's automaton. Its state is the longest end of the bits so far that starts
// a pattern, which is a node of the trie. A bit is forced if its opposite would lead to a leaf.
//
// Each step of the table handles one bit together with the forced bits that follow it, so coding
// takes at most one lookup for each bit, and usually far fewer.

import cursor/bits
import ./bit_string { Bit, Bits }
import ./trie { Trie }

// This is the most that a bits.Writer takes at once. A longer run goes on in the next step.
const max_run = 32

// Each round can double a run's size.
const joining_rounds = 5

// Where each bit leads from a state. A bit that would complete a pattern leads nowhere.
type Exits = free([Size; 2]) | forced(Bit, Size)

type Step {
  run: u32,  // The bits that the step stands for, with the last of them lowest.
  run_size: u8 where 1 <= it <= max_run,
  kept_bits: u8 where it <= 1,  // This is 1 if the run's first bit is kept, and 0 if it's forced.
  next: Size,
}

// Each state has a step for a 0 and one for a 1. If its bit is forced, the two are the same, so
// that neither coder has to branch on that.
pub type Automaton { steps: List<[Step; 2]> }

// Returns none if one pattern contains another, or if the patterns forbid both bits somewhere. No
// list of shortest absent patterns that force bits does either.
pub fn Automaton.of(dictionary: Trie) -> Automaton? {
  exits = try find_exits(dictionary)
  var steps = exits.map(from => [from.single_step(0), from.single_step(1)])
  for _ in 0..joining_rounds { join_runs(edit steps) }
  Automaton { steps }
}

fn find_exits(dictionary: Trie) -> List<Exits>? {
  // A node's fallback is the longest shorter end of its path that's also a node. The nodes come a
  // level at a time, so a fallback's exits are known by the time that they're needed.
  var fallbacks: List<Size> = [0], exits = List<Exits>()
  for state, node in dictionary.nodes {
    var targets: [Size?; 2] = [none, none]
    for bit in 0..2 {
      targets[bit] = if state == 0 { 0 } else { exits[fallbacks[state]].target(bit) }
      if node.has_child(bit) {
        child = fallbacks.size
        fallbacks.push(try targets[bit])
        targets[bit] = if dictionary.nodes[child].is_leaf() { none } else { child }
      }
    }

    exits.push(match (targets[0], targets[1]) {
      (some(zero), some(one)) => :free([zero, one])
      (some(zero), none) => :forced(0, zero)
      (none, some(one)) => :forced(1, one)
      (none, none) => return none
    })
  }

  exits
}

fn Exits.target(self, bit: Bit) -> Size? {
  match self {
    :free(targets) => targets[bit]
    :forced(only, target) => if bit == only { target } else { none }
  }
}

fn Exits.single_step(self, bit: Bit) -> Step {
  match self {
    :free(targets) => Step { run: u32(bit), run_size: 1, kept_bits: 1, next: targets[bit] }
    :forced(only, next) => Step { run: u32(only), run_size: 1, kept_bits: 0, next }
  }
}

// Joins each step to the one after it, if that's forced and there's room. Following each run a bit
// at a time would be simpler, but in a large automaton every one of those bits misses the cache.
fn join_runs(edit steps: [[Step; 2]]) {
  for state in reverse 0..steps.size {
    for bit in 0..2 {
      first = steps[state][bit]
      second = steps[first.next][0]
      if second.kept_bits == 0 and first.run_size + second.run_size <= max_run {
        steps[state][bit] = Step {
          run: (first.run <<% second.run_size) | second.run,
          run_size: first.run_size + second.run_size,
          kept_bits: first.kept_bits,
          next: second.next,
        }
      }
    }
  }
}

// Writes the bits of the input that aren't forced. Returns false if a pattern occurs in the input,
// which then couldn't be restored.
pub fn Automaton.drop_forced(self, input: Bits, edit kept: bits.Writer) -> Bool {
  var state: Size = 0, at = 0
  while at < input.size {
    ahead = bits.peek_at(input.bytes, at)
    bit = Int(ahead >> 63)
    step = @steps[state][bit]
    size = min(Int(step.run_size), input.size - at)
    if ahead >> (64 - size) != step.first_bits(size) { return false }
    kept.put(bit, step.kept_bits)
    at += size
    state = step.next
  }

  true
}

// Returns `size` bits, and reads those that aren't forced. Returns none if there are too few to
// read. The result grows as it's decoded, so a false size with no bits behind it reserves nothing.
pub fn Automaton.restore_forced(self, edit kept: bits.Reader, size: Size) -> Bits? {
  var output = bits.Writer.new()
  var state: Size = 0, at = 0
  while at < size {
    step = @steps[state][Int(kept.peek() >> 63)]
    kept.skip(step.kept_bits) catch _ { return none }
    run_size = min(Int(step.run_size), size - at)
    output.put(step.first_bits(run_size), run_size)
    at += run_size
    state = step.next
  }

  Bits.first(output.finish(), size)
}

// The input may end partway through a run.
fn Step.first_bits(self, count: Int) -> u32 {
  require 1 <= count <= @run_size

  @run >> (@run_size - count)
}
