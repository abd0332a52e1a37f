import ./samples { bits_of, patterns_of, wordy_digits }
import ./survey { Survey }

fn pruned(pairs: [(Text, Int)]) -> List<Text> {
  candidates = pairs.map(((word, forced_bits)) => {
    Candidate { pattern: patterns_of([word])[0], forced_bits }
  })

  prune(candidates).map(kept => "{kept}")
}

// The bits that a choice saves, less two for each different start of a pattern.
fn net_saving(chosen: [Candidate]) -> Int {
  var starts = Set<Text>()
  for candidate in chosen {
    word = "{candidate.pattern}"
    for size in 1..=word.size { starts.add(word[..size]) }
  }

  chosen.sum(candidate => candidate.forced_bits) - 2 * starts.size
}

test "a pattern has to save more than it costs" {
  expect pruned([("010", 7)]) == ["010"]
  expect pruned([("010", 6)]).is_empty() and pruned([]).is_empty()
  expect pruned([("1", 3)]) == ["1"]
  expect pruned([("1", 2)]).is_empty()
}

test "patterns that share nodes may pay together where neither would alone" {
  expect pruned([("00000", 8), ("00011", 7)]) == ["00000", "00011"]
  expect pruned([("00000", 7), ("00011", 7)]).is_empty()
}

test "a good pattern doesn't carry a poor one" {
  expect pruned([("00000", 100), ("00011", 4)]) == ["00000"]
}

test "no other choice saves more" (seed: u32, size: u8, counts: [u8; 8]) {
  found =
    search.find_absent(Survey.of(bits_of(wordy_digits(seed, size)), 12), 1).first_items(8).list()
  candidates =
    List.filled_by(found.size, i => { Candidate { ..found[i], forced_bits: counts[i] % 24 } })

  kept = prune(candidates)
  chosen = candidates.filter(candidate => kept.has(candidate.pattern))
  expect chosen.map(candidate => candidate.pattern) == kept

  for choice in 0..1 << candidates.size {
    var other = List<Candidate>()
    for i, candidate in candidates {
      if (choice >> i) & 1 == 1 { other.push(candidate) }
    }

    expect net_saving(other) <= net_saving(chosen)

    // Leaving out any of the kept patterns would be a real loss.
    if other.size < chosen.size and other.all(candidate => chosen.has(candidate)) {
      expect net_saving(other) < net_saving(chosen)
    }
  }
}

test "a pattern that forces too few bits would never have been kept" (seed: u32, size: u16) {
  input = bits_of(wordy_digits(seed, size % each(8, 60, 1000)))
  likely = search.find_absent(Survey.of(input, 56), min_forced_bits(input.size))
  expect prune(likely) == prune(search.find_absent(Survey.of(input, 56), 1))
}
