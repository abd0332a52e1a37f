// Chooses the patterns that are worth storing.
//
// A pattern saves the bits that it forces, and costs the nodes that it adds to the trie. Patterns
// that start alike share nodes, so several may pay their way together where none would alone. The
// rule is to keep a branch only if the best choice of its patterns saves more than all of its nodes
// cost. As no bit is forced twice, that gives the greatest saving of any choice.

import ./pattern { Pattern }
import ./search { Candidate }
import ./trie { bits_per_node }

// Returns how many bits a pattern has to force to have any chance. Besides its leaf, each pattern
// has a node of its own for its context, and no pattern below that node can force more bits than it
// does. So the branch only pays if the pattern forces more than two nodes cost. The exception is an
// empty context, which is the root, and then every bit of the input is forced.
pub fn min_forced_bits(input_size: Size) -> Int { input_size.clamp(1, 2 * bits_per_node + 1) }

// A node, what the branches below it save, and where their patterns start among those that are
// kept.
type Branch { depth: Int = 0, saved: Int = 0, first_kept: Size = 0 }

// The candidates have to be in alphabetical order, and so are the patterns that are returned.
pub simd fn prune(candidates: [Candidate]) -> List<Pattern> {
  var kept = List.filled(candidates.size, pattern.empty), count: Size = 0

  // These are the forks above a candidate whose branch for 0 has been judged.
  var forks = [Branch {}; pattern.max_size + 1], height: Size = 0
  for at, candidate in candidates {
    var branch = Branch {
      depth: candidate.pattern.size,
      saved: candidate.forced_bits,
      first_kept: count,
    }

    kept[count] = candidate.pattern
    count += 1

    next_fork = candidates.get(at + 1)?.pattern.shared_size(candidate.pattern) else 0
    while height > 0 and forks[height - 1].depth > next_fork {
      height -= 1
      fork = forks[height]
      branch = Branch { ..fork, saved: fork.saved + branch.judge(fork.depth, edit count) }
    }

    forks[height] = Branch {
      ..branch,
      depth: next_fork,
      saved: branch.judge(next_fork, edit count),
    }

    height += 1
  }

  kept.truncate(count)
  kept
}

// Returns what a branch saves after the cost of its nodes, which start just below `fork_depth`. If
// it doesn't pay, its patterns are taken off the count of those that are kept.
inline fn Branch.judge(self, fork_depth: Int, edit kept_count: Size) -> Int {
  saved = @saved - bits_per_node * (@depth - fork_depth)
  kept_count = if saved > 0 { kept_count } else { @first_kept }
  max(saved, 0)
}
