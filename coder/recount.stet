// Counts the bits that an antidictionary's patterns force in some inputs, and finds which of the
// patterns occur there. Unlike the search, it takes no memory for the inputs' windows.
//
// The coders' automaton stops at the first pattern that occurs, and its steps don't say which
// pattern forced a bit. So this follows a plainer one, a bit at a time, which goes on past a leaf.

import parallel
import ./bit_string { Bits }
import ./digits { peek }
import ./pattern { Pattern }
import ./search { Candidate }
import ./trie { Trie }

// Each group of inputs is counted on one core, in a table of its own.
const max_groups = 4

// Returns those of the patterns that are absent from every input, in alphabetical order.
pub fn still_absent(dictionary: Trie, inputs: [Bits]) -> List<Candidate> {
  links = Links.of(dictionary)
  counts = links.count_words(inputs)
  var candidates = List<Candidate>()
  for listed in dictionary.patterns() {
    // A pattern forces a bit wherever its context is followed by the other one.
    place = links.place_of(listed)
    if counts[place] == 0 {
      candidates.push(Candidate { pattern: listed, forced_bits: counts[place ^ 1] })
    }
  }

  candidates.sort_by_int(candidate => candidate.pattern.sort_key())
  candidates
}

// A place is twice a node's number plus a bit, and stands for the node's word followed by that bit.
// Both lists give a node as twice its number.
type Links {
  targets: List<Size>,    // For each place, the longest end of its word that's a node.
  fallbacks: List<Size>,  // For each node, the longest shorter end of its word that's a node.
}

fn Links.of(dictionary: Trie) -> Links {
  var targets = List<Size>.filled(dictionary.stored.size, 0)
  var fallbacks = List<Size>.filled(dictionary.node_count(), 0), child: Size = 0

  // The nodes come a level at a time, so a fallback's targets are known when they're needed.
  for place in 0..targets.size {
    shorter = if place < 2 { 0 } else { targets[fallbacks[place / 2] + place % 2] }
    if dictionary.stored.bit(place) == 1 {
      child += 1
      (targets[place], fallbacks[child]) = (2 * child, shorter)
    } else {
      targets[place] = shorter
    }
  }

  Links { targets, fallbacks }
}

fn Links.place_of(self, listed: Pattern) -> Size {
  var place: Size = listed.bit(0)
  for at in 1..listed.size { place = @targets[place] + listed.bit(at) }
  place
}

// Returns how often each place's word occurs in the inputs.
fn Links.count_words(self, inputs: [Bits]) -> List<Int> {
  groups = inputs.chunks(max(inputs.size.ceil_div(max_groups), 1)).list()
  var counts = List.filled(@targets.size, 0)
  for visits in parallel.map(groups, group => @count_visits(group)) {
    for place, count in visits { counts[place] += count }
  }

  // Wherever a word occurs, so does each of its ends.
  for node in reverse 1..@fallbacks.size {
    for bit in 0..2 { counts[@fallbacks[node] + bit] += counts[2 * node + bit] }
  }

  counts
}

// Counts each bit of the inputs at the place of the longest word that ends with it.
fn Links.count_visits(self, inputs: [Bits]) -> List<Int> {
  var visits = List.filled(@targets.size, 0)
  for input in inputs {
    var reached: Size = 0
    for start in 0..input.size by 32 {
      var ahead = peek(input.bytes, start)
      for _ in 0..min(input.size - start, 32) {
        place = reached + Int(ahead >> 63)
        visits[place] += 1
        (reached, ahead) = (@targets[place], ahead <<% 1)
      }
    }
  }

  visits
}
