// What the notation means, one letter at a time. Packing and unpacking are proved to agree with
// this, and none of it is ever compiled.

import ./coder/digits { repeats }

// A letter's code. Any other byte has an empty one.
pub spec fn code_of(letter: u8) -> [Bool] {
  match letter {
    'C' => [false, false]
    'T' => [false, true]
    'P' => [true, false, false]
    ' ' => [true, false, true]
    '<' => [true, true, false, false]
    '>' => [true, true, false, true]
    '\n' => [true, true, true]
    else => []
  }
}

pub spec fn is_letter(byte: u8) -> Bool {
  byte == 'C'
    or byte == 'T'
    or byte == 'P'
    or byte == ' '
    or byte == '<'
    or byte == '>'
    or byte == '\n'
}

pub spec fn are_letters(bytes: [u8]) -> Bool {
  every i in 0..bytes.size { is_letter(bytes[i]) }
}

pub spec fn packed(letters: [u8]) -> [Bool] {
  opaque

  decreases letters.size
  claim result.size <= 4 * letters.size and (letters.size > 0 or result == [])

  if letters.size == 0 { return [] }
  packed(letters[..letters.size - 1]) + code_of(letters[letters.size - 1])
}

pub proof fn one_more(letters: [u8], start: Int, at: Int) {
  require 0 <= start <= at < letters.size
  claim packed(letters[start..at + 1]) == packed(letters[start..at]) + code_of(letters[at])

  prove letters[start..at + 1][..at - start] == letters[start..at]

  unfold packed(letters[start..at + 1])
}

pub proof fn packed_join(letters: [u8], start: Int, middle: Int, end: Int) {
  require 0 <= start <= middle <= end <= letters.size
  decreases end
  claim packed(letters[start..end]) == packed(letters[start..middle]) + packed(letters[middle..end])

  if middle < end {
    packed_join(letters, start, middle, end - 1)
    one_more(letters, start, end - 1)
    one_more(letters, middle, end - 1)
  }
}

pub proof fn crosses_are_short(letters: [u8], start: Int, end: Int) {
  require 0 <= start <= end <= letters.size, every i in start..end { letters[i] == 'C' }
  decreases end
  claim packed(letters[start..end]).size == 2 * (end - start)

  if start < end {
    crosses_are_short(letters, start, end - 1)
    one_more(letters, start, end - 1)
  }
}

pub proof fn codes_are_long(letters: [u8], start: Int, end: Int) {
  require 0 <= start <= end <= letters.size, every i in start..end { is_letter(letters[i]) }
  decreases end
  claim packed(letters[start..end]).size >= 2 * (end - start)

  if start < end {
    codes_are_long(letters, start, end - 1)
    one_more(letters, start, end - 1)
  }
}

// The first `end` letters of a text that repeats are some whole repeats, and then the start of one.
pub proof fn size_of_repeats(letters: [u8], length: Int, end: Int) {
  require 0 < length <= letters.size, letters[length..] == letters[..letters.size - length]
  require 0 <= end <= letters.size, are_letters(letters[..length])
  decreases end
  claim are_letters(letters[..end])
  claim packed(letters[..end]).size
    == end / length * packed(letters[..length]).size + packed(letters[..end % length]).size

  if end >= length {
    size_of_repeats(letters, length, end - length)
    packed_join(letters, 0, length, end)
    prove letters[length..end] == letters[..end - length]
    prove (end - length) / length == end / length - 1 and (end - length) % length == end % length
    prove every i in length..end { is_letter(letters[i]) } by {
      prove letters[i] == letters[..end - length][i - length]
    }
  } else {
    prove end / length == 0 and end % length == end
  }
}

// Letters that repeat have codes that repeat.
pub proof fn codes_repeat(letters: [u8], length: Int) {
  require 0 < length <= letters.size, letters[length..] == letters[..letters.size - length]

  spec once = packed(letters[..length])
  claim once.is_prefix_of(packed(letters)) and repeats(packed(letters), once.size)

  (all, rest) = (packed(letters), packed(letters[length..]))
  prove letters[0..letters.size] == letters
  packed_join(letters, 0, length, letters.size)
  packed_join(letters, 0, letters.size - length, letters.size)
  prove all[once.size..] == rest and all[..rest.size] == rest
  prove every at in once.size..all.size {
    all[at] == rest[at - once.size] and all[at - once.size] == rest[at - once.size]
  }
}
