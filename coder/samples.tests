// Inputs that several modules' tests share.

import random
import ./bit_string { Bits }
import ./pattern { Pattern }

pub fn bits_of(digits: Str) -> Bits { Bits.parse(digits) else panic("a test has a bad digit") }

pub fn patterns_of(words: [Text]) -> List<Pattern> {
  words.map(word => {
    value = word.parse_digits(2) else panic("a test has a bad pattern")
    Pattern { value: u64(value), size: word.size }
  })
}

pub fn digits_of(flags: [Bool]) -> Text {
  flags.map(flag => if flag { "1" } else { "0" }).join("")
}

// Returns every string of digits that's no longer than `max_size`, including the empty one.
pub fn all_digits(max_size: Size) -> List<Text> {
  var strings: List<Text> = [""]
  for size in 1..=max_size {
    for value in 0..1 << size { strings.push(value.to_radix(2, size)) }
  }

  strings
}

// Returns digits that are strung together from a few random words. Unlike random digits, they avoid
// many patterns, both short and long.
pub fn wordy_digits(seed: u32, size: Size) -> Text {
  var rng = random.new(seed)
  var words = List<Text>(), digits = ""
  longest = 1 + rng.below(70)
  for _ in 0..1 + rng.below(4) {
    words.push(digits_of(List.filled_by(1 + rng.below(longest), _ => rng.below(2) == 1)))
  }

  while digits.size < size { digits.add(words[rng.below(words.size)]) }
  digits.truncate(size)
  digits
}
