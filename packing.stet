// Packs letters into their codes.

part of notation

// A block's letters are coded together in vector registers, and each 16 of them fit in a word.
const block_size = 256
const block_words = block_size / 16

// No two letters have the same slot, and so small a table is read by one vector shuffle.
inline fn slot_of(letter: u8) -> Int { Int((letter >> 1) & 15) }

// A slot with no letter of its own gets another slot's, which nothing that lands in it can equal.
fn by_slot(column: fn(Symbol) -> u8) -> [u8; 16] {
  var slots = [column(:cross); 16]
  for symbol in Symbol.all { slots[slot_of(symbol.letter)] = column(symbol) }
  slots
}

const slot_letters = by_slot(symbol => symbol.letter)
const slot_sizes = by_slot(symbol => symbol.code_size)
const slot_numbers = by_slot(symbol => u8(Int(symbol)))

// Returns a table of each pair of symbols, whose index has three bits for the number of each.
fn by_pair(column: fn(Symbol, Symbol) -> u8) -> [u8; 64] {
  var pairs = [u8(0); 64]
  for first in Symbol.all {
    for second in Symbol.all { pairs[8 * Int(first) + Int(second)] = column(first, second) }
  }

  pairs
}

const pair_codes =
  by_pair((first, second) => first.top_code() | (second.top_code() >> first.code_size))

const pair_sizes = by_pair((first, second) => first.code_size + second.code_size)

// Returns the code in the top bits of a byte.
fn Symbol.top_code(self) -> u8 { @code << (8 - @code_size) }

// This is 0 for a letter, and not for any other byte.
inline fn mismatch(byte: u8) -> u8 { byte ^ slot_letters[slot_of(byte)] }

fn first_unknown(letters: [u8]) -> Size {
  prove every byte: u8 { (mismatch(byte) == 0) == is_letter(byte) } by { slot_is_right(byte) }

  letters.find_where(letter => mismatch(letter) != 0) else panic("packing found an unknown letter")
}

// Whether this is the letters' codes, or none because one of them is unknown.
spec fn is_packing(input: Bits?, letters: [u8]) -> Bool {
  (input is not none) == are_letters(letters)
    and if input is some(bits) { bits.digits() == packed(letters) }
}

simd fn pack(letters: [u8]) -> Bits? {
  claim is_packing(result, letters)

  // The last block is filled out with crosses, whose codes are cut off again at the end.
  (blocks, rest) = (letters.size.ceil_div(block_size), letters.size % block_size)
  padding = blocks * block_size - letters.size
  var last = [u8(Symbol.cross.letter); block_size]
  last[..rest].copy_from(letters.last_items(rest))
  spec padded = letters + last[block_size - padding..]

  var writer = Writer.new(max_code_size * (letters.size + padding))
  var words = [u64(0); block_words], sizes = [u64(0); block_words]
  for number in 0..blocks {
    invariant every i in 0..block_size * number { is_letter(padded[i]) }
    invariant writer.written() == packed(padded[..block_size * number])

    at = block_size * number
    block = if at + block_size <= letters.size { letters[at..at + block_size] } else { last[..] }
    if not code_block(block, edit words, edit sizes) { return none }
    put_words(edit writer, words, sizes, proof_only(block))
    proof codes.packed_join(padded, 0, at, at + block_size)
  }

  proof {
    codes.packed_join(padded, 0, letters.size, padded.size)
    codes.crosses_are_short(padded, letters.size, padded.size)
  }

  size = writer.size - padding * Symbol.cross.code_size
  writer.finish_at(size)
}

inline fn put_words(
  edit writer: Writer,
  words: [u64; block_words],
  sizes: [u64; block_words],
  block: ProofOnly<List<u8>>,
) {
  proved require block.size == block_size
  proved require every k in 0..block_words { is_packed(block, 16 * k, 16, words[k], sizes[k]) }
  claim writer.written() == (old writer).written() + packed(block)

  for k in 0..block_words {
    proof codes.packed_join(block, 0, 16 * k, 16 * k + 16)

    writer.put_wide(words[k], Int(sizes[k]))
  }
}

// Looks up the codes of each two letters, and then joins neighbors until they fill words. Each
// joined code is in the top bits of its number. Returns false if a letter is unknown.
inline fn code_block(
  block: [u8],
  edit words: [u64; block_words],
  edit sizes: [u64; block_words],
) -> Bool {
  require block.size == block_size
  claim result == are_letters(block)
  claim if result {
    every k in 0..block_words { is_packed(block, 16 * k, 16, words[k], sizes[k]) }
  }

  var tops = [u8(0); block_size / 2], counts = [u8(0); block_size / 2], wrong: u8 = 0
  for k in 0..block_size / 2 {
    invariant (wrong == 0) == every i in 0..2 * k { is_letter(block[i]) }
    invariant if wrong == 0 {
      every j in 0..k { has_two(block, tops, counts, j) }
    }

    (first, second) = (block[2 * k], block[2 * k + 1])
    proof {
      slot_is_right(first)
      slot_is_right(second)
      if is_letter(first) and is_letter(second) { pair_is_packed(block, 2 * k) }
    }

    wrong |= mismatch(first) | mismatch(second)
    pair = pair_of(first, second)
    (tops[k], counts[k]) = (pair_codes[pair], pair_sizes[pair])
  }

  if wrong != 0 { return false }

  for k in 0..block_size / 4 {
    invariant every j in 0..k { has_four(block, tops, counts, j) }
    invariant every j in 2 * k..block_size / 2 { has_two(block, tops, counts, j) }

    proof twos_join(block, tops, counts, k)
    (code, count) = join_twos(tops.load_le16(2 * k), counts.load_le16(2 * k))
    tops.store_le16(2 * k, code)
    counts.store_le16(2 * k, count)
  }

  for k in 0..block_size / 8 {
    // The joining is done in place, so the numbers from here on are still the last round's.
    invariant every j in 0..k { has_eight(block, tops, counts, j) }
    invariant every j in 2 * k..block_size / 4 { has_four(block, tops, counts, j) }

    proof fours_join(block, tops, counts, k)
    (code, count) = join_fours(tops.load_le32(4 * k), counts.load_le32(4 * k))
    tops.store_le32(4 * k, code)
    counts.store_le32(4 * k, count)
  }

  for k in 0..block_words {
    proof eights_join(block, tops, counts, k)
    (words[k], sizes[k]) = join_eights(tops.load_le64(8 * k), counts.load_le64(8 * k))
  }

  true
}

inline fn pair_of(first: u8, second: u8) -> Int {
  Int(((slot_numbers[slot_of(first)] <<% 3) | slot_numbers[slot_of(second)]) & 63)
}

// Each of these joins the codes in the halves of a number, of which the lower comes first.
inline fn join_twos(code: u16, count: u16) -> (u16, u16) {
  ((code <<% 8) | ((code & 0xff00) >> Int(count & 15)), (count & 15) + (count >> 8))
}

inline fn join_fours(code: u32, count: u32) -> (u32, u32) {
  ((code <<% 16) | ((code & 0xffff_0000) >> Int(count & 31)), (count & 31) + (count >> 16))
}

inline fn join_eights(code: u64, count: u64) -> (u64, u64) {
  (
    (code <<% 32) | ((code & 0xffff_ffff_0000_0000) >> Int(count & 63)),
    (count & 63) + (count >> 32),
  )
}

// Packs letters that repeat after each `length` of them.
fn pack_repeats(letters: [u8], length: Size) -> Bits? {
  require 0 < length <= letters.size
  proved require letters[length..] == letters[..letters.size - length]
  claim is_packing(result, letters)

  once = try pack(letters[..length])
  proof {
    codes.size_of_repeats(letters, length, letters.size)
    codes.codes_repeat(letters, length)
  }

  size = letters.size / length * once.size + try packed_size(letters[..letters.size % length])
  var writer = Writer.new(size)
  writer.append(once.bytes, 0, once.size)
  writer.repeat(once.size, size - once.size)
  proof digits.same_repeats(writer.written(), packed(letters), once.size)
  writer.finish()
}

// Returns where each part starts, and then where the last one ends.
fn cuts_of(size: Size, part_size: Size) -> List<Size> {
  require 0 < part_size < 1 << 32
  claim are_cuts(result, size)

  var cuts: List<Size> = [0], at: Size = 0
  while at < size {
    at = min(at + part_size, size)
    cuts.push(at)
  }

  cuts
}

// Shares the letters among the cores. The parts are checked and measured first, so that each can be
// written straight to its place.
fn pack_in_parts(letters: [u8], part_size: Size) -> Bits? {
  require 0 < part_size < 1 << 32
  claim is_packing(result, letters)

  cuts = cuts_of(letters.size, part_size)
  starts = try starts_of(letters, cuts)
  size = starts[starts.size - 1]
  var bytes = List.filled(size.ceil_div(8), u8(0))
  bounds: List<Int> = starts.map(start => start.ceil_div(8))
  parallel.parts(edit bytes, bounds, (part, edit target) => {
    invariant every at in 0..min(8 * bounds[part], size) {
      has_bit(bytes[at / 8], 7 - at % 8) == packed(letters)[at]
    }

    pack_part(letters, cuts[part], cuts[part + 1], starts[part], edit target)
  })

  Bits.first(bytes, size)
}

// Returns how many bits come before each cut, or none if a letter is unknown.
fn starts_of(letters: [u8], cuts: [Size]) -> List<Size>? {
  proved require are_cuts(cuts, letters.size)
  claim (result is not none) == are_letters(letters)
  claim if result is some(starts) {
    starts.size == cuts.size
      and are_bounds(starts, 4 * letters.size)
      and every k in 0..cuts.size { starts[k] == packed(letters[..cuts[k]]).size }
  }

  sizes =
    parallel.filled_by(cuts.size - 1, part => packed_size(letters[cuts[part]..cuts[part + 1]]))
  var starts: List<Size> = [0]
  for part, size in sizes {
    invariant starts.size == part + 1 and every i in 0..cuts[part] { is_letter(letters[i]) }
    invariant every k in 0..part + 1 { starts[k] == packed(letters[..cuts[k]]).size }

    proof codes.packed_join(letters, 0, cuts[part], cuts[part + 1])
    starts.push(starts[part] + try size)
  }

  starts
}

// A part writes each byte that starts in it, and four more letters finish the last of those. Its
// own codes begin at the bit `first`.
fn pack_part(letters: [u8], start: Size, end: Size, first: Size, edit target: [u8]) {
  require start <= end <= letters.size
  proved require are_letters(letters) and first == packed(letters[..start]).size
  proved require target.size == (packed(letters[..end]).size + 7) / 8 - (first + 7) / 8
  spec skipped = (first + 7) / 8
  spec all = packed(letters)
  claim every at in 8 * skipped..min(8 * (skipped + target.size), all.size) {
    has_bit(target[at / 8 - skipped], 7 - at % 8) == all[at]
  }

  further = min(end + 4, letters.size)
  own = pack(letters[start..further]) else panic("the letters have been checked")
  bit_writer.fill_from(own.bytes, first.round_up(8) - first, edit target)
  proof {
    part_of_packed(letters, start, further)
    codes.packed_join(letters, 0, end, further)
    codes.codes_are_long(letters, end, further)
    prove letters[..letters.size] == letters
    prove min(8 * (skipped + target.size), all.size) <= first + own.size
    prove every at in 8 * skipped..min(8 * (skipped + target.size), all.size) {
      has_bit(target[at / 8 - skipped], 7 - at % 8) == all[at]
    } by {
      digits.bit_of_byte(target, at - 8 * skipped)
      prove all[at] == own.digits()[at - first]
    }
  }
}

// Returns none if a letter is unknown.
simd fn packed_size(letters: [u8]) -> Size? {
  claim (result is not none) == are_letters(letters)
  claim if result is some(size) { size == packed(letters).size }

  var total: Size = 0, start: Size = 0
  while start < letters.size {
    invariant start <= letters.size
      and total <= 4 * start
      and total == packed(letters[..start]).size
    invariant every i in 0..start { is_letter(letters[i]) }

    chunk = letters[start..].first_items(1 << 13)
    var size: u16 = 0, wrong: u8 = 0
    for at, letter in chunk {
      invariant size <= 7 * at
        and (wrong == 0) == every i in start..start + at { is_letter(letters[i]) }
      invariant if wrong == 0 { total + size == packed(letters[..start + at]).size }

      proof slot_is_right(letter)
      proof codes.one_more(letters, 0, start + at)
      size += slot_sizes[slot_of(letter)] & 7
      wrong |= mismatch(letter)
    }

    if wrong != 0 { return none }
    (total, start) = (total + size, start + chunk.size)
  }

  prove letters[..letters.size] == letters
  total
}
