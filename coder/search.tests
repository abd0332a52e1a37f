import random
import ./samples { all_digits, bits_of, cut_up, noise_digits, repeating_digits, wordy_digits }

fn found_by_tallies(
  surveyed: Survey,
  min_forced_bits: Int,
  min_shared: Size? = none,
) -> List<Candidate> {
  tallies = tallies_of(surveyed)
  in_order(find_by_tallies([surveyed.input], tallies, surveyed.width, min_forced_bits, min_shared))
}

// This also expects the search by tallies to agree, whichever one the input was given.
fn found(digits: Str, max_size: PatternSize, min_forced_bits: Int = 1) -> List<(Text, Int)> {
  input = bits_of(digits)
  surveyed = Survey.of(input, max_size)
  candidates = find_absent(surveyed, min_forced_bits)
  expect candidates == found_by_tallies(surveyed, min_forced_bits)
  candidates.map(c => ("{c.pattern}", c.forced_bits))
}

// The plain version, straight from the definition. Each bit is forced by the pattern that its
// opposite would complete, if that's absent and the pattern without its first bit isn't. A space
// sets two inputs apart.
fn plainly_found(
  digits: Str,
  max_size: PatternSize,
  min_forced_bits: Int = 1,
) -> List<(Text, Int)> {
  var forced = Map<Text, Int>()
  for at in 0..digits.size {
    if digits[at] == ' ' { continue }
    opposite = if digits[at] == '0' { "1" } else { "0" }
    for start in max(0, at + 1 - max_size)..=at {
      word = "{digits[start..at]}{opposite}"
      if word.has(' ') { continue }
      if not digits.contains(word) and digits.contains(word[1..]) { forced.increment(word) }
    }
  }

  forced.map((word, count) => (word, count)).filter(pair => pair.1 >= min_forced_bits).sorted()
}

test "a small input, worked by hand" {
  // 11 forces the three zeros that follow a 1, and 000 forces the 1 that follows 00.
  expect found("01001010", 3) == [("000", 1), ("11", 3)]
  expect found("01001010", 3, min_forced_bits: 2) == [("11", 3)]
}

test "a bit that never occurs is a pattern by itself" {
  expect found("0000", 56) == [("1", 4)] and found("1", 1) == [("0", 1)]
  expect found("", 56).is_empty()
}

test "a pattern may be as long as the limit, and no longer" {
  size = each(2, 8, 55, 56)
  digits = ("0".repeat(size - 1) + "1").repeat(3)
  too_many_zeros = ("0".repeat(size), 3)
  expect found(digits, size).has(too_many_zeros)
  expect not found(digits, size - 1).has(too_many_zeros)
}

test "every short input matches the plain version" {
  for digits in all_digits(8) {
    for max_size in [1, 2, 3, 5, 56] {
      expect found(digits, max_size) == plainly_found(digits, max_size)
    }
  }
}

test "longer inputs match the plain version" (
  seed: u32,
  size: u8,
  max_size: PatternSize,
  least: u8,
) {
  digits = wordy_digits(seed, 2 * Int(size))
  min_forced_bits = 1 + Int(least % 4)
  expect found(digits, max_size, min_forced_bits)
    == plainly_found(digits, max_size, min_forced_bits)
}

test "the two searches agree at the limit of each size of set" {
  rows = each(3, 4, 6, 10, 16, 32, 64)
  digits = wordy_digits(u32(rows), row_places * rows + each(0, 1))
  expect found(digits, 56, 5).is_sorted()
}

test "an input with too many contexts is left to the tallies" {
  var rng = random.new(1)
  noise = Bits.of_bytes(rng.bytes(3000))
  expect find_by_places(Survey.of(noise, 56), 1) is none
  expect found("{noise}", 56).is_sorted() and found("{noise}"[..3000], 56).is_sorted()
}

test "the two searches agree on an input that repeats" (
  seed: u32,
  max_size: PatternSize,
  least: u8,
) {
  expect found(repeating_digits(seed), each(max_size, 56), 1 + Int(least % 12)).is_sorted()
}

test "sharing any of the contexts finds the same patterns" (
  seed: u32,
  max_size: PatternSize,
  min_shared: u8,
) {
  surveyed = Survey.of(bits_of(wordy_digits(seed, 600)), max_size)
  expect found_by_tallies(surveyed, 1, Size(min_shared % 40)) == find_absent(surveyed, 1)
}

test "the patterns from both halves of a shared search are kept" {
  set_time_limit(120s)

  // This is noise, but for its lack of 00000 and 11111.
  var digits = ""
  for digit in noise_digits(1, 150_000).chars {
    if not digits.ends_with("{digit}".repeat(4)) { digits.push_char(digit) }
  }

  expect digits.size > min_shared_tallies + 56
  expect found(digits, 56, 100).map(pair => pair.0) == ["00000", "11111"]
}

fn found_in_all(
  inputs: [Text],
  max_size: PatternSize,
  min_forced_bits: Int = 1,
) -> List<(Text, Int)> {
  parsed = inputs.map(digits => bits_of(digits))
  candidates = find_absent_from_all(parsed.map(input => input), max_size, min_forced_bits)
  candidates.map(c => ("{c.pattern}", c.forced_bits))
}

test "several inputs, worked by hand" {
  // Joined, these would have 11 in them.
  expect found_in_all(["0101", "1010"], 56) == [("00", 3), ("11", 3)]
  expect found_in_all(["00", "", "00"], 56) == [("1", 4)]
  expect found_in_all([], 56).is_empty() and found_in_all(["0", "1"], 56).is_empty()
}

test "every pair of short inputs matches the plain version" {
  for first in all_digits(4) {
    for second in all_digits(4) {
      for max_size in [1, 2, 3, 56] {
        expect found_in_all([first, second], max_size)
          == plainly_found("{first} {second}", max_size)
      }
    }
  }
}

test "so do many inputs, on both sides of the limit" (seed: u32, max_size: PatternSize, least: u8) {
  inputs = cut_up(wordy_digits(seed, 600), seed)
  min_forced_bits = 1 + Int(least % 4)
  expect found_in_all(inputs, max_size, min_forced_bits)
    == plainly_found(inputs.join(" "), max_size, min_forced_bits)
}

test "copies of an input force that many times its bits" (
  seed: u32,
  max_size: PatternSize,
  count: u8,
) {
  digits = wordy_digits(seed, 300)
  copies = 1 + Int(count)
  expect found_in_all(List.filled(copies, digits), max_size)
    == found(digits, max_size).map(((word, forced_bits)) => (word, copies * forced_bits))
}
