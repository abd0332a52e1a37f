// Why joining codes in vector registers gives the same bits as writing them one at a time.

part of notation

// Whether a word has just the codes of `size` letters, in its top `count` bits.
spec fn is_packed(letters: [u8], start: Int, size: Int, word: u64, count: Int) -> Bool {
  opaque

  claim if result { 0 <= count <= 4 * size }

  0 <= start <= start + size <= letters.size
    and count >= 0
    and is_clean(word, count)
    and top(word, count) == packed(letters[start..start + size])
}

proof fn halves_join(
  letters: [u8],
  start: Int,
  size: Int,
  first: u64,
  used: Int,
  second: u64,
  more: Int,
) {
  require size <= 8, is_packed(letters, start, size, first, used)
  require is_packed(letters, start + size, size, second, more)
  claim is_packed(letters, start, 2 * size, first | (second >> used), used + more)

  codes.packed_join(letters, start, start + size, start + 2 * size)
  joined = digits.follow_with(first, used, second)
  prove top(joined, used + more) == top(first, used) + top(second, more)
}

spec fn word_of(letter: u8) -> u64 {
  match letter {
    'T' => 0b01 << 62
    'P' => 0b100 << 61
    ' ' => 0b101 << 61
    '<' => 0b1100 << 60
    '>' => 0b1101 << 60
    '\n' => 0b111 << 61
    else => 0
  }
}

proof fn letter_is_packed(letters: [u8], at: Int) {
  require 0 <= at < letters.size, is_letter(letters[at])
  claim is_packed(letters, at, 1, word_of(letters[at]), code_of(letters[at]).size)
}

proof fn slot_is_right(byte: u8) {
  claim (mismatch(byte) == 0) == is_letter(byte)
  claim if is_letter(byte) { slot_sizes[slot_of(byte)] & 7 == code_of(byte).size }
}

proof fn pair_is_right(first: u8, second: u8) {
  require is_letter(first), is_letter(second)

  spec (pair, used) = (pair_of(first, second), code_of(first).size)
  claim u64(pair_codes[pair]) << 56 == word_of(first) | (word_of(second) >> used)
  claim pair_sizes[pair] == used + code_of(second).size
}

proof fn pair_is_packed(letters: [u8], at: Int) {
  require 0 <= at, at + 1 < letters.size, is_letter(letters[at]), is_letter(letters[at + 1])

  spec pair = pair_of(letters[at], letters[at + 1])
  claim is_packed(letters, at, 2, u64(pair_codes[pair]) << 56, pair_sizes[pair])

  (first, second) = (letters[at], letters[at + 1])
  letter_is_packed(letters, at)
  pair_is_right(first, second)
  halves_join(
    letters,
    at,
    1,
    word_of(first),
    code_of(first).size,
    word_of(second),
    code_of(second).size,
  )
}

// Whether the `k`th number of 1, 2 or 4 bytes has the codes of its letters.
spec fn has_two(block: [u8], tops: [u8], counts: [u8], k: Int) -> Bool {
  is_packed(block, 2 * k, 2, u64(tops[k]) << 56, counts[k])
}

spec fn has_four(block: [u8], tops: [u8], counts: [u8], k: Int) -> Bool {
  is_packed(block, 4 * k, 4, u64(tops.load_le16(2 * k)) << 48, counts.load_le16(2 * k))
}

spec fn has_eight(block: [u8], tops: [u8], counts: [u8], k: Int) -> Bool {
  is_packed(block, 8 * k, 8, u64(tops.load_le32(4 * k)) << 32, counts.load_le32(4 * k))
}

proof fn twos_join(block: [u8], tops: [u8], counts: [u8], k: Int) {
  require 0 <= k, 2 * k + 2 <= tops.size, counts.size == tops.size, tops.size <= block_size
  require has_two(block, tops, counts, 2 * k), has_two(block, tops, counts, 2 * k + 1)

  spec joined = join_twos(tops.load_le16(2 * k), counts.load_le16(2 * k))
  claim is_packed(block, 4 * k, 4, u64(joined.0) << 48, joined.1)

  (code, count) = joined
  (first, second) = (u64(tops[2 * k]) << 56, u64(tops[2 * k + 1]) << 56)
  (used, more) = (Int(counts[2 * k]), Int(counts[2 * k + 1]))
  halves_join(block, 4 * k, 2, first, used, second, more)
  prove u64(code) << 48 == first | (second >> used) and count == used + more
}

proof fn fours_join(block: [u8], tops: [u8], counts: [u8], k: Int) {
  require 0 <= k, 4 * k + 4 <= tops.size, counts.size == tops.size, tops.size <= block_size
  require has_four(block, tops, counts, 2 * k), has_four(block, tops, counts, 2 * k + 1)

  spec joined = join_fours(tops.load_le32(4 * k), counts.load_le32(4 * k))
  claim is_packed(block, 8 * k, 8, u64(joined.0) << 32, joined.1)

  (code, count) = joined
  (first, second) = (u64(tops.load_le16(4 * k)) << 48, u64(tops.load_le16(4 * k + 2)) << 48)
  (used, more) = (Int(counts.load_le16(4 * k)), Int(counts.load_le16(4 * k + 2)))
  halves_join(block, 8 * k, 4, first, used, second, more)
  prove u64(code) << 32 == first | (second >> used) and count == used + more
}

proof fn eights_join(block: [u8], tops: [u8], counts: [u8], k: Int) {
  require 0 <= k, 8 * k + 8 <= tops.size, counts.size == tops.size, tops.size <= block_size
  require has_eight(block, tops, counts, 2 * k), has_eight(block, tops, counts, 2 * k + 1)

  spec joined = join_eights(tops.load_le64(8 * k), counts.load_le64(8 * k))
  claim is_packed(block, 16 * k, 16, joined.0, joined.1)

  (first, second) = (u64(tops.load_le32(8 * k)) << 32, u64(tops.load_le32(8 * k + 4)) << 32)
  (used, more) = (Int(counts.load_le32(8 * k)), Int(counts.load_le32(8 * k + 4)))
  halves_join(block, 16 * k, 8, first, used, second, more)
}

// The codes of some of the letters are a stretch of the codes of them all.
proof fn part_of_packed(letters: [u8], start: Int, end: Int) {
  require 0 <= start <= end <= letters.size

  spec (from, to) = (packed(letters[..start]).size, packed(letters[..end]).size)
  claim from <= to <= packed(letters).size
    and packed(letters)[from..to] == packed(letters[start..end])
}

// Whether these rise from 0 to `end`, in steps that are short enough to count letters in.
spec fn are_cuts(cuts: [Int], end: Int) -> Bool {
  are_bounds(cuts, end)
    and cuts[cuts.size - 1] == end
    and every k in 1..cuts.size { cuts[k] - cuts[k - 1] < 1 << 32 }
}

// Whether these start at 0, never fall, and are at most `limit`.
spec fn are_bounds(bounds: [Int], limit: Int) -> Bool {
  bounds.size > 0
    and bounds[0] == 0
    and (every k in 0..bounds.size { 0 <= bounds[k] <= bounds[bounds.size - 1] <= limit })
    and every k in 1..bounds.size { bounds[k - 1] <= bounds[k] }
}
