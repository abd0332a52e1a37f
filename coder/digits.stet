// The words that claims use for bits. To a proof, some bits are a list of Bools, first bit first.

import cursor/bits

// Whether a bit is 1. Those past the end are 0.
pub spec fn is_set(bytes: [u8], at: Int) -> Bool { bits.bit_at(bytes, at) == 1 }

// The bits from `start` up to `end`.
pub spec fn stretch(bytes: [u8], start: Int, end: Int) -> [Bool] {
  opaque

  claim result.size == max(end - start, 0)
  claim every i in 0..result.size { result[i] == is_set(bytes, start + i) }

  range_list(0, max(end - start, 0)).map(i => is_set(bytes, start + i))
}

// A word's highest bits.
pub spec fn top(word: u64, count: Int) -> [Bool] {
  opaque

  claim result.size == max(count, 0)
  claim every i in 0..result.size { result[i] == has_bit(word, 63 - i) }

  range_list(0, max(count, 0)).map(i => has_bit(word, 63 - i))
}

// Whether a word has only zeros below its `count` highest bits.
pub spec fn is_clean(word: u64, count: Int) -> Bool {
  count >= 64 or (count >= 0 and word <<% count == 0)
}

pub proof fn stretches_join(bytes: [u8], start: Int, middle: Int, end: Int) {
  require start <= middle <= end
  claim stretch(bytes, start, end) == stretch(bytes, start, middle) + stretch(bytes, middle, end)
}

pub proof fn bits_of_byte(bytes: [u8], at: Int) {
  require 0 <= at < 8 * bytes.size
  claim is_set(bytes, at) == has_bit(bytes[at / 8], 7 - at % 8)
}

pub proof fn same_byte(a: [u8], i: Int, b: [u8], j: Int) {
  require 0 <= i < a.size, 0 <= j < b.size
  require every k in 0..8 { is_set(a, 8 * i + k) == is_set(b, 8 * j + k) }
  claim a[i] == b[j]
}

pub proof fn same_bytes(a: [u8], b: [u8]) {
  require a.size == b.size, every at in 0..8 * a.size { is_set(a, at) == is_set(b, at) }
  claim a == b
  prove every i in 0..a.size { a[i] == b[i] } by { same_byte(a, i, b, i) }
}
