// Chooses the patterns that are worth storing.
//
// A pattern saves the bits that it forces, and costs the nodes that it adds to the trie. Patterns
// that start alike share nodes, so several may pay their way together where none would alone. The
// rule is to keep a branch only if the best choice of its patterns saves more than all of its nodes
// cost. As no bit is forced twice, that gives the greatest saving of any choice.

import ./pattern { Pattern }
import ./search { Candidate }
import ./trie { bits_per_node }

// A pattern that forces fewer bits than this can't even pay for its own leaf.
pub const min_forced_bits = bits_per_node + 1

// The candidates have to be in alphabetical order, and so are the patterns that are returned.
pub fn prune(candidates: [Candidate]) -> List<Pattern> {
  var kept = List<Pattern>()
  _ = keep_below(candidates, 0, edit kept)  // The root is stored in any case, so it's not charged.
  kept
}

// Prunes both branches of the node that the candidates share at `depth`, and returns what they
// save.
fn keep_below(candidates: [Candidate], depth: Int, edit kept: List<Pattern>) -> Int {
  require 0 <= depth < pattern.max_size
  decreases (pattern.max_size - depth, 0)

  middle = candidates.partition_point(candidate => candidate.pattern.bit(depth) == 0)

  // allow(deep-input): each level is one bit of a pattern, so there are at most 56.
  keep_branch(candidates[..middle], depth + 1, edit kept)
    + keep_branch(candidates[middle..], depth + 1, edit kept)
}

// Adds the patterns of a branch that starts at `depth` to `kept`, unless it doesn't pay. Returns
// the bits that it saves, after the cost of its nodes.
fn keep_branch(candidates: [Candidate], depth: Int, edit kept: List<Pattern>) -> Int {
  require 1 <= depth <= pattern.max_size
  decreases (pattern.max_size - depth, 1)

  kept_before = kept.size
  saved = match candidates {
    [] => 0
    [only] => {
      kept.push(only.pattern)
      only.forced_bits - bits_per_node * (only.pattern.size - depth + 1)
    }
    else => keep_below(candidates, depth, edit kept) - bits_per_node
  }

  if saved <= 0 { kept.truncate(kept_before) }
  max(saved, 0)
}
