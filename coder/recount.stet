// Counts the bits that an antidictionary's patterns force in some inputs, and finds which of the
// patterns occur there. Unlike the search, it takes no memory for the inputs' windows.
//
// The coders' automaton stops at the first pattern that occurs, and its steps don't say which
// pattern forced a bit. So this follows a plainer one, a bit at a time, which goes on past a leaf.
// Like the encoder, it follows a repeat or a phrase just once, however often that comes.

import parallel
import ./bit_string { Bits }
import ./counter { Counted }
import ./digits { peek }
import ./pattern { Pattern }
import ./phrases { Part }
import ./search { Candidate }
import ./survey { Survey }
import ./trie { Trie }

// Each group of inputs is counted on one core, in a table of its own.
const max_groups = 4

// No more than this many of the bits before a bit say which patterns force or forbid it.
const context_size = pattern.max_size - 1

// Returns those of the patterns that are absent from every input, in alphabetical order.
pub fn still_absent(dictionary: Trie, inputs: [Bits]) -> List<Candidate> {
  links = Links.of(dictionary)
  counts = links.count_words(inputs)
  var candidates = List<Candidate>()
  for listed in dictionary.patterns() {
    // A pattern forces a bit wherever its context is followed by the other one.
    place = links.place_of(listed)
    if counts[place] == 0 {
      candidates.push(Candidate { pattern: listed, forced_bits: counts[place ^ 1] })
    }
  }

  candidates.sort_by_int(candidate => candidate.pattern.sort_key())
  candidates
}

// A place is twice a node's number plus a bit, and stands for the node's word followed by that bit.
// Both lists give a node as twice its number.
type Links {
  targets: List<Size>,    // For each place, the longest end of its word that's a node.
  fallbacks: List<Size>,  // For each node, the longest shorter end of its word that's a node.
}

fn Links.of(dictionary: Trie) -> Links {
  var targets = List<Size>.filled(dictionary.stored.size, 0)
  var fallbacks = List<Size>.filled(dictionary.node_count(), 0), child: Size = 0

  // The nodes come a level at a time, so a fallback's targets are known when they're needed.
  for place in 0..targets.size {
    shorter = if place < 2 { 0 } else { targets[fallbacks[place / 2] + place % 2] }
    if dictionary.stored.bit(place) == 1 {
      child += 1
      (targets[place], fallbacks[child]) = (2 * child, shorter)
    } else {
      targets[place] = shorter
    }
  }

  Links { targets, fallbacks }
}

fn Links.place_of(self, listed: Pattern) -> Size {
  var place: Size = listed.bit(0)
  for at in 1..listed.size { place = @targets[place] + listed.bit(at) }
  place
}

// Returns how often each place's word occurs in the inputs.
fn Links.count_words(self, inputs: [Bits]) -> List<Int> {
  groups = inputs.chunks(max(inputs.size.ceil_div(max_groups), 1)).list()
  var counts = List.filled(@targets.size, 0)
  for visits in parallel.map(groups, group => @count_visits(group)) {
    for place, count in visits { counts[place] += count }
  }

  // Wherever a word occurs, so does each of its ends.
  for node in reverse 1..@fallbacks.size {
    for bit in 0..2 { counts[@fallbacks[node] + bit] += counts[2 * node + bit] }
  }

  counts
}

// Counts each bit of the inputs at the place of the longest word that ends with it.
fn Links.count_visits(self, inputs: [Bits]) -> List<Int> {
  var visits = List.filled(@targets.size, 0)
  for input in inputs {
    head = min(input.size, context_size)
    reached = @follow(0, input, 0, head, 1, edit visits)
    match Survey.of(input, pattern.max_size).layout {
      :short => _ = @follow(reached, input, head, input.size, 1, edit visits)
      :repeating(length) => {
        // The bits before `cut` come once more, in a last repeat that stops partway.
        (repeats, cut) = ((input.size - head) / length, head + (input.size - head) % length)
        at_cut = @follow(reached, input, head, cut, repeats + 1, edit visits)
        _ = @follow(at_cut, input, cut, head + length, repeats, edit visits)
      }
      :phrased(parts) => for part in parts { @follow_phrases(part, edit visits) }
    }
  }

  visits
}

fn Links.follow_phrases(self, part: Part, edit visits: [Int]) {
  for Counted { key: phrase, count } in part.phrases.entries {
    // The bits before a phrase are counted with the phrases that they belong to.
    reached = @follow_word(0, phrase.before << (64 - context_size), context_size, 0, edit visits)
    _ = @follow_word(reached, phrase.marked, phrase.size(), count, edit visits)
  }
}

// Goes on from a node through a stretch of the input that comes this many times, and returns the
// node that it reaches.
fn Links.follow(
  self,
  from: Size,
  input: Bits,
  start: Size,
  end: Size,
  times: Int,
  edit visits: [Int],
) -> Size {
  var reached = from
  for at in start..end by 32 {
    reached = @follow_word(reached, peek(input.bytes, at), min(end - at, 32), times, edit visits)
  }

  reached
}

// Does the same for the highest `size` bits of a word.
fn Links.follow_word(
  self,
  from: Size,
  word: u64,
  size: Int,
  times: Int,
  edit visits: [Int],
) -> Size {
  var reached = from, ahead = word
  for _ in 0..size {
    place = reached + Int(ahead >> 63)
    visits[place] += times
    (reached, ahead) = (@targets[place], ahead <<% 1)
  }

  reached
}
