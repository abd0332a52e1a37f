// Finds the shortest patterns that never occur in a bit string.
//
// A context is the bits that come just before some place in the input. The search starts with the
// empty context, and splits it by one earlier bit at a time for as long as both a 0 and a 1 have
// been seen to follow it. Once only one of them has, the context plus the other bit is absent. No
// part of that pattern is absent too, since the context occurs, and the shorter context that it was
// split from is followed by both bits.
//
// There are two ways to keep track of where a context occurs, which find the same patterns. One is
// quicker for a short input (places.stet), and the other for a long one (tallies.stet).

part places, tallies

import ./bit_string { Bit, Bits }
import ./bit_writer
import ./pattern { Pattern, PatternSize }
import ./phrases
import ./survey { Survey }
import ./windows { Tally }

// An absent pattern, and how many bits of the input it forces. No bit is forced by two of them.
pub data Candidate { pattern: Pattern, forced_bits: Int }

// Returns each shortest absent pattern within the survey's width that forces at least
// `min_forced_bits` bits, in alphabetical order.
pub fn find_absent(surveyed: Survey, min_forced_bits: Int) -> List<Candidate> {
  require min_forced_bits >= 1

  if find_by_places(surveyed, min_forced_bits) is some(found) { return in_order(found) }
  in_order(find_by_tallies([surveyed.input], tallies_of(surveyed), surveyed.width, min_forced_bits))
}

// Does the same for the patterns that are absent from all of several inputs. No context runs from
// one input into another, and a pattern's forced bits are added up over them all.
pub fn find_absent_from_all(
  inputs: [read Bits],
  width: PatternSize,
  min_forced_bits: Int,
) -> List<Candidate> {
  require min_forced_bits >= 1

  tallies = windows.tally(inputs.flat_map(input => phrases.cut(input, width)), width)
  in_order(find_by_tallies(inputs, tallies, width, min_forced_bits))
}

// A short list is sorted by counting the keys below each, which vectors do without a branch.
simd fn in_order(take found: List<Candidate>) -> List<Candidate> {
  if found.size > 400 {
    found.sort_by_int(candidate => candidate.pattern.sort_key())
    return found
  }

  var keys = List.filled(found.size / 8 + 1, [Int.max_value(); 8]), sorted = copy found
  for at, candidate in found { keys[at / 8][at % 8] = candidate.pattern.sort_key() }
  for row, own in keys {
    var below = [0; 8]
    for others in keys {
      for other in others {
        for k in 0..8 { below[k] += Int(other < own[k]) }
      }
    }

    for k, candidate in found[8 * row..].first_items(8) { sorted[below[k]] = candidate }
  }

  sorted
}
