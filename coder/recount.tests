import ./samples { bits_of, cut_up, patterns_of, repeating_digits, wordy_digits }

fn recounted(words: [Text], texts: [Text]) -> List<Text> {
  still_absent(Trie.of(patterns_of(words)), texts.map(digits => bits_of(digits)))
    .map(candidate => "{candidate.pattern} {candidate.forced_bits}")
}

test "a context forces no bit at the end of an input, or in the next one" {
  expect recounted(["00", "11"], ["0101", "", "1"]) == ["00 2", "11 1"]
  expect recounted(["00", "11"], []) == ["00 0", "11 0"]
  expect recounted(["1"], ["000"]) == ["1 3"]
  expect recounted([], ["01"]).is_empty()
}

test "a pattern is found, and a context counted, even if it overlaps a pattern that occurs" {
  expect recounted(["001", "011", "111"], ["00110"]) == ["111 1"]
}

fn occurrences(word: Str, texts: [Text]) -> Int {
  texts.sum(digits => List.filled_by(digits.size, at => Int(digits[at..].starts_with(word))).sum())
}

// The patterns are those that are absent from the `known` texts.
fn expect_as_scanned(known: [Text], texts: [Text]) {
  words = search.find_absent_from_all(known.map(digits => bits_of(digits)), 56, 1)
    .map(candidate => "{candidate.pattern}")

  expected = words.filter(word => occurrences(word, texts) == 0).map(word => {
    context = word[..word.size - 1]
    "{word} {occurrences("{context}0", texts) + occurrences("{context}1", texts)}"
  })

  expect recounted(words, texts) == expected
}

test "the counts are those of a plain scan" (seed: u32, other_seed: u32, size: u8) {
  known = cut_up(wordy_digits(seed, 300), seed)
  expect_as_scanned(known, known + [wordy_digits(other_seed, size)])
}

test "so are those of an input that repeats, or that's cut into phrases" {
  seed = u32(each(0..6))
  digits = each(repeating_digits(seed), wordy_digits(seed, survey.max_short + 100))
  expect_as_scanned([digits[..150]], [digits])
}

test "a pattern of the greatest size is counted, and found, in a long input" {
  zeros = "0".repeat(55)
  digits = each("{zeros}1".repeat(600), "1".repeat(2000) + "{zeros}1".repeat(600))
  expect recounted(["{zeros}0"], [digits]) == ["{zeros}0 600"]
  expect recounted(["1{zeros}"], [digits]).is_empty()
}
