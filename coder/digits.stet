// The words that claims use for bits. To a proof, some bits are a list of Bools, first bit first.

import cursor/bits

// Whether a bit is 1. Those past the end are 0.
pub spec fn is_set(bytes: [u8], at: Int) -> Bool {
  opaque

  bits.bit_at(bytes, at) == 1
}

// The bits from `start` up to `end`.
pub spec fn stretch(bytes: [u8], start: Int, end: Int) -> [Bool] {
  opaque

  claim result.size == max(end - start, 0)
  claim every i in 0..result.size { result[i] == is_set(bytes, start + i) }

  range_list(0, max(end - start, 0)).map(i => is_set(bytes, start + i))
}

// A word's highest bits.
pub spec fn top(word: u64, count: Int) -> [Bool] {
  opaque

  claim result.size == max(count, 0)
  claim every i in 0..result.size { result[i] == has_bit(word, 63 - i) }

  range_list(0, max(count, 0)).map(i => has_bit(word, 63 - i))
}

// A word's lowest bits, with the highest of them first.
pub spec fn low(word: u64, count: Int) -> [Bool] {
  opaque

  claim result.size == max(count, 0)
  claim every i in 0..result.size { result[i] == has_bit(word, count - 1 - i) }

  range_list(0, max(count, 0)).map(i => has_bit(word, count - 1 - i))
}

// Whether a word has only zeros below its `count` highest bits.
pub spec fn is_clean(word: u64, count: Int) -> Bool {
  every k in 0..64 { k < count or not has_bit(word, 63 - k) }
}

pub proof fn shifted_left(word: u64, count: Int) {
  require 0 <= count < 64
  claim every k in 0..64 {
    has_bit(word <<% count, 63 - k) == has_bit(word, 63 - k - count)
  }
}

// Returns `used` bits of one word, and then as many of another's as there's room for.
pub inline fn follow_with(first: u64, used: Int, second: u64) -> u64 {
  require 0 <= used < 64
  proved require is_clean(first, used)
  claim every k in 0..64 {
    has_bit(result, 63 - k)
      == if k < used { has_bit(first, 63 - k) } else { has_bit(second, 63 - k + used) }
  }

  first | (second >> used)
}

pub proof fn stretches_join(bytes: [u8], start: Int, middle: Int, end: Int) {
  require start <= middle <= end
  claim stretch(bytes, start, end) == stretch(bytes, start, middle) + stretch(bytes, middle, end)
}

pub proof fn bit_of_byte(bytes: [u8], at: Int) {
  require at >= 0
  claim is_set(bytes, at) == (at / 8 < bytes.size and has_bit(bytes[at / 8], 7 - at % 8))
}

pub proof fn byte_of(bytes: [u8], at: Int) {
  require 0 <= at < bytes.size
  claim stretch(bytes, 8 * at, 8 * at + 8) == low(u64(bytes[at]), 8)
}

pub proof fn bits_of_bytes(bytes: [u8]) {
  claim every at in 0..8 * bytes.size { is_set(bytes, at) == has_bit(bytes[at / 8], 7 - at % 8) }
}

// Bytes that are the same have the same bits.
pub proof fn bytes_agree(a: [u8], i: Int, b: [u8], j: Int, count: Int) {
  require 0 <= i, 0 <= j, 0 <= count, i + count <= a.size, j + count <= b.size
  require every k in 0..count { a[i + k] == b[j + k] }
  claim every at in 8 * i..8 * (i + count) { is_set(a, at) == is_set(b, at + 8 * (j - i)) }
}

proof fn bit_of_word(bytes: [u8], at: Int, k: Int) {
  require 0 <= at, at + 8 <= bytes.size, 0 <= k < 64
  claim has_bit(bytes.load_be64(at), 63 - k) == has_bit(bytes[at + k / 8], 7 - k % 8)
}

pub proof fn bits_of_word(bytes: [u8], at: Int) {
  require 0 <= at, at + 8 <= bytes.size
  claim every i in 8 * at..8 * at + 64 {
    is_set(bytes, i) == has_bit(bytes.load_be64(at), 8 * at + 63 - i)
  } by {
    bit_of_word(bytes, at, i - 8 * at)
  }
}

// Returns at least 57 bits from `at` on, from the highest down.
pub inline fn peek(bytes: [u8], at: Int) -> u64 {
  require at >= 0
  claim every k in 0..64 - at % 8 { has_bit(result, 63 - k) == is_set(bytes, at + k) }

  bits.peek_at(bytes, at)
}

pub proof fn same_byte(a: [u8], i: Int, b: [u8], j: Int) {
  require 0 <= i < a.size, 0 <= j < b.size
  require every k in 0..8 { is_set(a, 8 * i + k) == is_set(b, 8 * j + k) }
  claim a[i] == b[j]
}

pub proof fn same_bytes(a: [u8], b: [u8]) {
  require a.size == b.size, every at in 0..8 * a.size { is_set(a, at) == is_set(b, at) }
  claim a == b
  prove every i in 0..a.size { a[i] == b[i] } by { same_byte(a, i, b, i) }
}

// Returns the 64 bits from a byte on, with the first of them lowest.
pub inline fn first_lowest(bytes: [u8], start: Size) -> u64 {
  require start <= bytes.size
  claim every k in 0..64 { has_bit(result, k) == is_set(bytes, 8 * start + k) }

  word = bytes[start..].load_le64_padded()
  prove every k in 0..64 {
    has_bit(word.swap_bytes().reverse_bits(), k) == is_set(bytes, 8 * start + k)
  } by {
    bit_of_byte(bytes, 8 * start + k)
    bytes_turned_round(word, k)
    prove u8.wrap(word >> (8 * (k / 8))) == (bytes.get(start + k / 8) else 0)
  }

  word.swap_bytes().reverse_bits()
}

proof fn bytes_turned_round(word: u64, k: Int) {
  require 0 <= k < 64
  claim has_bit(word.swap_bytes().reverse_bits(), k)
    == has_bit(u8.wrap(word >> (8 * (k / 8))), 7 - k % 8) by bits
}

// Whether each bit is the same as the one that's `period` bits before it.
pub spec fn repeats(text: [Bool], period: Int) -> Bool {
  period >= 0 and every at in period..text.size { text[at] == text[at - period] }
}

// Each bit of a text that repeats is one of its first `period`.
pub proof fn repeats_first(text: [Bool], period: Int, at: Int) {
  require repeats(text, period), period > 0, 0 <= at < text.size
  decreases at
  claim text[at] == text[at % period]

  if at >= period { repeats_first(text, period, at - period) }
}

// A text goes on repeating if it's copied from a whole number of periods back.
pub proof fn repeats_on(text: [Bool], longer: [Bool], period: Int) {
  require repeats(text, period), 0 < period <= text.size
  require text.size <= longer.size <= 2 * text.size - text.size % period
  require longer == text + text[text.size % period..text.size % period + longer.size - text.size]
  claim repeats(longer, period)

  prove every at in text.size..longer.size { longer[at] == longer[at - period] } by {
    if at - period < text.size { repeats_first(text, period, at - period) }
  }
}

// Two texts that repeat are the same if their first repeats are.
pub proof fn same_repeats(a: [Bool], b: [Bool], period: Int) {
  require repeats(a, period), repeats(b, period), 0 < period <= a.size, a.size == b.size
  require a[..period] == b[..period]
  claim a == b

  prove every at in 0..a.size { a[at] == b[at] }
}
