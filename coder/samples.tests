// Inputs that several modules' tests share.

import random
import ./bit_string { Bits }
import ./pattern { Pattern }

pub fn bits_of(digits: Str) -> Bits { Bits.parse(digits) else panic("a test has a bad digit") }

pub fn patterns_of(words: [Text]) -> List<Pattern> {
  words.map(word => {
    value = word.parse_digits(2) else panic("a test has a bad pattern")
    Pattern { value: u64(value), size: word.size }
  })
}

pub fn digits_of(flags: [Bool]) -> Text {
  flags.map(flag => if flag { "1" } else { "0" }).join("")
}

// Returns every string of digits that's no longer than `max_size`, including the empty one.
pub fn all_digits(max_size: Size) -> List<Text> {
  var strings: List<Text> = [""]
  for size in 1..=max_size {
    for value in 0..1 << size { strings.push(value.to_radix(2, size)) }
  }

  strings
}

// Returns digits that are strung together from a few random words. Unlike random digits, they avoid
// many patterns, both short and long.
pub fn wordy_digits(seed: u32, size: Size) -> Text {
  var rng = random.new(seed)
  var words = List<Text>(), digits = ""
  longest = 1 + rng.below(70)
  for _ in 0..1 + rng.below(4) {
    words.push(digits_of(List.filled_by(1 + rng.below(longest), _ => rng.below(2) == 1)))
  }

  while digits.size < size { digits.add(words[rng.below(words.size)]) }
  digits.truncate(size)
  digits
}

pub fn noise_digits(seed: u32, size: Size) -> Text {
  var rng = random.new(seed)
  "{Bits.first(rng.bytes(size.ceil_div(8)), size)}"
}

// Returns a few thousand digits that repeat, and may stop partway. A quarter of the time, one digit
// is out of place.
pub fn repeating_digits(seed: u32) -> Text {
  var rng = random.new(seed)
  (period, size) = (1 + rng.below(1500), 2000 + rng.below(6000))
  once = if rng.below(3) == 0 { noise_digits(seed, period) } else { wordy_digits(seed, period) }
  var digits = once.repeat(size.ceil_div(period))
  digits.truncate(size)
  if rng.below(4) == 0 {
    at = rng.below(size)
    digits.replace_range(at, at + 1, if digits[at] == '0' { "1" } else { "0" })
  }

  digits
}

// Cuts digits into pieces, which may be empty, and may be shorter or longer than any pattern.
pub fn cut_up(digits: Str, seed: u32) -> List<Text> {
  var rng = random.new(seed), pieces = List<Text>(), at = 0
  longest = [4, 20, 70, 400][rng.below(4)]
  while at < digits.size {
    end = min(at + rng.below(longest + 1), digits.size)
    pieces.push(digits[at..end])
    at = end
  }

  pieces
}

// Returns the digits of a trie that forbids a 0 after every context of this size.
pub fn full_trie(context_size: Size) -> Text {
  contexts = 1 << context_size
  "11".repeat(contexts - 1) + "10".repeat(contexts) + "00".repeat(contexts)
}
