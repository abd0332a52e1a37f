// What the notation means, one letter at a time. Packing and unpacking are proved to agree with
// this, and none of it is ever compiled.

import ./coder/digits { repeats }

// A letter's code. Any other byte has an empty one.
pub spec fn code_of(letter: u8) -> [Bool] {
  match letter {
    'C' => [false, false]
    'T' => [false, true]
    'P' => [true, false, false]
    ' ' => [true, false, true]
    '<' => [true, true, false, false]
    '>' => [true, true, false, true]
    '\n' => [true, true, true]
    else => []
  }
}

pub spec fn is_letter(byte: u8) -> Bool {
  byte == 'C'
    or byte == 'T'
    or byte == 'P'
    or byte == ' '
    or byte == '<'
    or byte == '>'
    or byte == '\n'
}

pub spec fn are_letters(bytes: [u8]) -> Bool {
  every i in 0..bytes.size { is_letter(bytes[i]) }
}

pub spec fn packed(letters: [u8]) -> [Bool] {
  opaque

  decreases letters.size
  claim result.size <= 4 * letters.size and (letters.size > 0 or result == [])

  if letters.size == 0 { return [] }
  packed(letters[..letters.size - 1]) + code_of(letters[letters.size - 1])
}

pub proof fn one_more(letters: [u8], start: Int, at: Int) {
  require 0 <= start <= at < letters.size
  claim packed(letters[start..at + 1]) == packed(letters[start..at]) + code_of(letters[at])
}

pub proof fn packed_join(letters: [u8], start: Int, middle: Int, end: Int) {
  require 0 <= start <= middle <= end <= letters.size
  decreases end
  claim packed(letters[start..end]) == packed(letters[start..middle]) + packed(letters[middle..end])

  if middle < end { packed_join(letters, start, middle, end - 1) }
}

pub proof fn crosses_are_short(letters: [u8], start: Int, end: Int) {
  require 0 <= start <= end <= letters.size, every i in start..end { letters[i] == 'C' }
  decreases end
  claim packed(letters[start..end]).size == 2 * (end - start)

  if start < end { crosses_are_short(letters, start, end - 1) }
}

pub proof fn codes_are_long(letters: [u8], start: Int, end: Int) {
  require 0 <= start <= end <= letters.size, every i in start..end { is_letter(letters[i]) }
  decreases end
  claim packed(letters[start..end]).size >= 2 * (end - start)

  if start < end { codes_are_long(letters, start, end - 1) }
}

// The first `end` letters of a text that repeats are some whole repeats, and then the start of one.
pub proof fn size_of_repeats(letters: [u8], length: Int, end: Int) {
  require 0 < length <= letters.size, letters[length..] == letters[..letters.size - length]
  require 0 <= end <= letters.size, are_letters(letters[..length])
  decreases end
  claim are_letters(letters[..end])
  claim packed(letters[..end]).size
    == end / length * packed(letters[..length]).size + packed(letters[..end % length]).size

  if end >= length {
    size_of_repeats(letters, length, end - length)
    packed_join(letters, 0, length, end)
  }
}

// Letters that repeat have codes that repeat.
pub proof fn codes_repeat(letters: [u8], length: Int) {
  require 0 < length <= letters.size, letters[length..] == letters[..letters.size - length]

  spec once = packed(letters[..length])
  claim once.is_prefix_of(packed(letters)) and repeats(packed(letters), once.size)

  packed_join(letters, 0, length, letters.size)
  packed_join(letters, 0, letters.size - length, letters.size)
}

// The plain reader gathers a code behind a 1, which marks its size. This is the letter that a whole
// code stands for.
pub spec fn letter_of(gathered: Int) -> u8? {
  match gathered {
    0b1_00 => 'C'
    0b1_01 => 'T'
    0b1_100 => 'P'
    0b1_101 => ' '
    0b1_1100 => '<'
    0b1_1101 => '>'
    0b1_111 => '\n'
    else => none
  }
}

// What it has gathered after some more bits. That's 1 at the end of a code.
pub spec fn left_after(gathered: Int, bits: [Bool]) -> Int {
  opaque

  decreases bits.size
  claim bits.size > 0 or result == gathered

  if bits.size == 0 { return gathered }
  longer = 2 * left_after(gathered, bits[..bits.size - 1]) + Int(bits[bits.size - 1])
  if letter_of(longer) is none { longer } else { 1 }
}

// The letters that it finishes on the way.
pub spec fn unpacked(gathered: Int, bits: [Bool]) -> [u8] {
  opaque

  decreases bits.size
  claim bits.size > 0 or result == []

  if bits.size == 0 { return [] }
  before = bits[..bits.size - 1]
  longer = 2 * left_after(gathered, before) + Int(bits[bits.size - 1])
  if letter_of(longer) is some(letter) {
    unpacked(gathered, before) + [letter]
  } else {
    unpacked(gathered, before)
  }
}

pub proof fn one_more_bit(gathered: Int, bits: [Bool], at: Int) {
  require 0 <= at < bits.size

  spec longer = 2 * left_after(gathered, bits[..at]) + Int(bits[at])
  claim left_after(gathered, bits[..at + 1]) == if letter_of(longer) is none { longer } else { 1 }
  claim unpacked(gathered, bits[..at + 1])
    == if letter_of(longer) is some(letter) {
      unpacked(gathered, bits[..at]) + [letter]
    } else {
      unpacked(gathered, bits[..at])
    }
}

pub proof fn readings_join(gathered: Int, first: [Bool], second: [Bool]) {
  decreases second.size

  spec middle = left_after(gathered, first)
  claim left_after(gathered, first + second) == left_after(middle, second)
  claim unpacked(gathered, first + second) == unpacked(gathered, first) + unpacked(middle, second)

  if second.size == 0 {} else {
    (last, all) = (second.size - 1, first + second)
    readings_join(gathered, first, second[..last])
  }
}

proof fn code_reads_back(letter: u8) {
  require is_letter(letter)
  claim left_after(1, code_of(letter)) == 1 and unpacked(1, code_of(letter)) == [letter]
}

// The plain reader undoes the plain writer.
pub proof fn letters_read_back(letters: [u8]) {
  require are_letters(letters)
  decreases letters.size
  claim left_after(1, packed(letters)) == 1 and unpacked(1, packed(letters)) == letters

  if letters.size > 0 {
    (before, last) = (letters[..letters.size - 1], letters[letters.size - 1])
    letters_read_back(before)
    code_reads_back(last)
    readings_join(1, packed(before), code_of(last))
  }
}

// The bits of a code that isn't finished.
pub spec fn started(gathered: Int) -> [Bool] {
  match gathered {
    0b1_0 => [false]
    0b1_1 => [true]
    0b1_10 => [true, false]
    0b1_11 => [true, true]
    0b1_110 => [true, true, false]
    else => []
  }
}

// The plain writer undoes the plain reader, but for a code that isn't finished.
pub proof fn bits_read_back(bits: [Bool]) {
  decreases bits.size

  spec left = left_after(1, bits)
  claim (left == 1 or started(left).size > 0) and are_letters(unpacked(1, bits))
  claim packed(unpacked(1, bits)) + started(left) == bits

  if bits.size > 0 {
    (before, bit) = (bits[..bits.size - 1], bits[bits.size - 1])
    bits_read_back(before)
  }
}

pub proof fn letters_are_few(bits: [Bool]) {
  claim 2 * unpacked(1, bits).size <= bits.size

  letters = unpacked(1, bits)
  bits_read_back(bits)
  codes_are_long(letters, 0, letters.size)
}
