import ./samples { bits_of, noise_digits, wordy_digits }

fn totals(digits: Str, width: PatternSize, part_size: Size = 1 << 20) -> Map<Text, Int> {
  var counts = Map<Text, Int>()
  for counted in tally(phrases.cut_into(bits_of(digits), width, part_size), width, batch_size: 50) {
    counts.get_or_insert(Int(counted.window()).to_radix(2, width), 0) += counted.count()
  }

  counts
}

test "windows overlap, and none hangs over an end" {
  expect totals("01011", 2) == Map.of_pairs([("01", 2), ("10", 1), ("11", 1)])
  expect totals("01011", 6).is_empty() and totals("", 1).is_empty()
}

test "a count that fills its byte carries on in another tally" {
  size = each(31, 32, 33, 254, 255, 256, 1000, 1024, 40_000)
  digit = each("0", "1")
  expect totals(digit.repeat(size + 55), 56) == Map.of_pairs([(digit.repeat(56), size)])
}

test "each window is counted once" (seed: u32, size: u8, width: PatternSize) {
  digits = wordy_digits(seed, 4 * Int(size))
  var expected = Map<Text, Int>()
  for end in width..=digits.size { expected.increment(digits[end - width..end]) }
  expect totals(digits, width) == expected and totals(digits, width, part_size: 99) == expected
}

test "so is each window of noise, which overfills the tables" {
  digits = noise_digits(1, 30_000)
  var expected = Map<Text, Int>()
  for end in 56..=digits.size { expected.increment(digits[end - 56..end]) }
  expect totals(digits, 56, part_size: 9000) == expected
}
