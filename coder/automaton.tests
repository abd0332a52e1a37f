import ./bit_string { Bits }
import ./decoder { restore_forced }
import ./encoder { drop_forced }
import ./phrases
import ./samples { all_digits, bits_of, patterns_of, repeating_digits, wordy_digits }
import ./search
import ./survey { Layout, Survey }

fn automaton_for(words: [Text]) -> Automaton? { Automaton.of(Trie.of(patterns_of(words.sorted()))) }

// The plain version drops a bit if the bits before it and its opposite end in a pattern.
fn plainly_kept(digits: Str, words: [Text]) -> Text {
  var kept = ""
  for at in 0..digits.size {
    with_opposite = "{digits[..at].last_bytes(56)}{if digits[at] == '0' { 1 } else { 0 }}"
    if not words.any(word => with_opposite.ends_with(word)) { kept.add(digits[at..at + 1]) }
  }

  kept
}

// This also expects the same answer when the input is coded by its phrases, as a long one is.
fn kept_bits_of(automaton: Automaton, digits: Str) -> Bits? {
  input = bits_of(digits)
  kept = drop_forced(automaton, Survey.of(input, 56))
  for part_size in [200, 5000] {
    layout = Layout.phrased(phrases.cut_into(input, 56, part_size))
    expect drop_forced(automaton, Survey { input, width: 56, layout }) == kept
  }

  kept
}

// Expects the input to be coded as just the `kept` digits, and to be restored from just those.
fn expect_coded(digits: Str, words: [Text], kept: Str) {
  automaton = automaton_for(words) else panic("these patterns are sound")
  expect kept_bits_of(automaton, digits) == bits_of(kept)

  // The kept bits needn't start at a whole byte, and what follows them isn't read.
  stored = bits_of("101{kept}1").bytes
  expect restore_forced(automaton, stored, 3, digits.size) == (bits_of(digits), 3 + kept.size)
}

test "the example from Crochemore, Mignosi, Restivo and Salemi's paper" {
  expect_coded("01001010", ["000", "10101", "11"], "0101")
}

test "with no patterns, every bit is kept" {
  digits = each("", "0", "0110100")
  expect_coded(digits, [], digits)
}

test "an input may end anywhere in a run of forced bits" {
  for size in 0..=100 {
    expect_coded("1".repeat(size), ["0"], "")
    expect_coded("10".repeat(51)[..size + 1], ["00", "11"], "1")
  }
}

test "an input is refused exactly when a pattern occurs in it" {
  words: List<Text> = ["000", "10101", "11"]
  automaton = automaton_for(words) else panic("these patterns are sound")
  for digits in all_digits(9) {
    is_clear = not words.any(word => digits.contains(word))
    expect (kept_bits_of(automaton, digits) is not none) == is_clear
  }
}

test "any choice of absent patterns matches the plain version" (seed: u32, size: u8, choice: u64) {
  digits = wordy_digits(seed, 2 * Int(size))
  var words = List<Text>()
  for i, found in search.find_absent(Survey.of(bits_of(digits), 56), 1) {
    if (choice >> (i % 64)) & 1 == 0 { words.push("{found.pattern}") }
  }

  expect_coded(digits, words, plainly_kept(digits, words))
}

test "too few kept bits are refused" {
  automaton = automaton_for(["11"]) else panic("this pattern is sound")
  expect restore_forced(automaton, [0xff], 0, 16) == (bits_of("10".repeat(8)), 8)
  expect restore_forced(automaton, [0xff], 0, 17) is none
}

test "a pattern inside another is refused, and so is a dead end" {
  expect automaton_for(["0110", "11"]) is none and automaton_for(["011", "11"]) is none
  expect automaton_for(["0", "1"]) is none and automaton_for(["010", "11"]) is none
}

test "an input that repeats matches the plain version" (seed: u32, choice: u64) {
  digits = repeating_digits(seed)
  var words = List<Text>()
  for i, found in search.find_absent(Survey.of(bits_of(digits), 56), 1).first_items(64) {
    if (choice >> i) & 1 == 0 { words.push("{found.pattern}") }
  }

  expect_coded(digits, words, plainly_kept(digits, words))
}

test "a pattern is noticed where two repeats meet" {
  automaton = automaton_for(["11"]) else panic("this pattern is sound")
  expect kept_bits_of(automaton, "1{"0".repeat(500)}1".repeat(9)) is none
}
