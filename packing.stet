// Packs letters into their codes.

part of notation

// A block's letters are coded together in vector registers, and each 16 of them fit in a word.
const block_size = 256
const block_words = block_size / 16

// No two letters have the same slot, and so small a table is read by one vector shuffle.
inline fn slot_of(letter: u8) -> Int { Int((letter >> 1) & 15) }

// A slot with no letter of its own gets another slot's, which nothing that lands in it can equal.
fn by_slot(column: fn(Symbol) -> u8) -> [u8; 16] {
  var slots = [column(:cross); 16]
  for symbol in Symbol.all { slots[slot_of(symbol.letter)] = column(symbol) }
  slots
}

const slot_letters = by_slot(symbol => symbol.letter)
const slot_sizes = by_slot(symbol => symbol.code_size)
const slot_numbers = by_slot(symbol => u8(Int(symbol)))

// Returns a table of each pair of symbols, whose index has three bits for the number of each.
fn by_pair(column: fn(Symbol, Symbol) -> u8) -> [u8; 64] {
  var pairs = [u8(0); 64]
  for first in Symbol.all {
    for second in Symbol.all { pairs[8 * Int(first) + Int(second)] = column(first, second) }
  }

  pairs
}

const pair_codes =
  by_pair((first, second) => first.top_code() | (second.top_code() >> first.code_size))

const pair_sizes = by_pair((first, second) => first.code_size + second.code_size)

// Returns the code in the top bits of a byte.
fn Symbol.top_code(self) -> u8 { @code << (8 - @code_size) }

// `offset` is where the letters start in their text.
simd fn pack(letters: [u8], offset: Size) -> Bits fails UnknownCharacter {
  // The last block is filled out with crosses, whose codes are cut off again at the end.
  padding = letters.size.round_up(block_size) - letters.size
  var last = [u8(Symbol.cross.letter); block_size]
  last[..letters.size % block_size].copy_from(letters.last_items(letters.size % block_size))

  var writer = Writer.new(max_code_size * (letters.size + padding))
  var words = [u64(0); block_words], sizes = [u64(0); block_words]
  for at in 0..letters.size by block_size {
    block = if at + block_size <= letters.size { letters[at..at + block_size] } else { last[..] }
    if not code_block(block, edit words, edit sizes) {
      unknown = block.find_where(letter => letter != slot_letters[slot_of(letter)])
        else panic("a block was refused, so it has an unknown letter")
      fail UnknownCharacter { offset: offset + at + unknown }
    }

    for k in 0..block_words { writer.put_wide(words[k], Int(sizes[k])) }
  }

  size = writer.size - padding * Symbol.cross.code_size
  writer.finish_at(size)
}

// Looks up the codes of each two letters, and then joins neighbors until they fill words. Each
// joined code is in the top bits of its number. Returns false if a letter is unknown.
inline fn code_block(
  block: [u8],
  edit words: [u64; block_words],
  edit sizes: [u64; block_words],
) -> Bool {
  require block.size == block_size

  var codes = [u8(0); block_size / 2], counts = [u8(0); block_size / 2], wrong: u8 = 0
  for k in 0..block_size / 2 {
    (first, second) = (block[2 * k], block[2 * k + 1])
    wrong |= (first ^ slot_letters[slot_of(first)]) | (second ^ slot_letters[slot_of(second)])
    pair = Int(((slot_numbers[slot_of(first)] <<% 3) | slot_numbers[slot_of(second)]) & 63)
    (codes[k], counts[k]) = (pair_codes[pair], pair_sizes[pair])
  }

  for k in 0..block_size / 4 {
    (code, count) = (codes.load_le16(2 * k), counts.load_le16(2 * k))
    codes.store_le16(2 * k, (code <<% 8) | ((code & 0xff00) >> Int(count & 15)))
    counts.store_le16(2 * k, (count & 15) + (count >> 8))
  }

  for k in 0..block_size / 8 {
    (code, count) = (codes.load_le32(4 * k), counts.load_le32(4 * k))
    codes.store_le32(4 * k, (code <<% 16) | ((code & 0xffff_0000) >> Int(count & 31)))
    counts.store_le32(4 * k, (count & 31) + (count >> 16))
  }

  for k in 0..block_words {
    (code, count) = (codes.load_le64(8 * k), counts.load_le64(8 * k))
    words[k] = (code <<% 32) | ((code & 0xffff_ffff_0000_0000) >> Int(count & 63))
    sizes[k] = (count & 63) + (count >> 32)
  }

  wrong == 0
}

// Packs letters that repeat after each `length` of them.
fn pack_repeats(letters: [u8], length: Size) -> Bits fails UnknownCharacter {
  once = pack(letters[..length], 0)
  size = letters.size / length * once.size + packed_size(letters[..letters.size % length])
  var writer = Writer.new(size)
  writer.append(once.bytes, 0, once.size)
  writer.repeat(once.size, size - once.size)
  writer.finish()
}

// Shares the letters among the cores. The parts are measured first, so that each can be written
// straight to its place.
fn pack_in_parts(letters: [u8], part_size: Size) -> Bits fails UnknownCharacter {
  require part_size > 0

  starts = running_totals(parallel.map(letters.chunks(part_size).list(), packed_size))
  size = starts[starts.size - 1]
  var bytes = List.filled(size.ceil_div(8), u8(0))

  // A part writes each byte that starts in it, and four more letters finish the last of those.
  parallel.parts(edit bytes, starts.map(start => start.ceil_div(8)), (part, edit target) => {
    offset = part * part_size
    packed = pack(letters[offset..].first_items(part_size + 4), offset)
    bit_writer.fill_from(packed.bytes, starts[part].round_up(8) - starts[part], edit target)
  })

  Bits.first(bytes, size)
}

simd fn packed_size(letters: [u8]) -> Int {
  var total = 0
  for chunk in letters.chunks(1 << 13) {
    var size: u16 = 0
    for letter in chunk { size += slot_sizes[slot_of(letter)] & 7 }
    total += size
  }

  total
}

// Returns where each part starts, and then where the last one ends.
fn running_totals(sizes: [Int]) -> List<Int> {
  var totals: List<Int> = [0]
  for part, size in sizes { totals.push(totals[part] + size) }
  totals
}
