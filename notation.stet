// Turns written lace instructions into bits and back, without losing anything.
//
// Each character is a move, or a space or a line break to set stitches and rows apart. "CTC> CTPCT"
// is a cloth stitch, a step to the right, and a half stitch on each side of a pin.

pub module

import arrays
import parallel
import cursor/bits
import ./coder/bit_writer { Writer }
import ./lace { Bits }

// No code is the start of another, and any four bits start with one of them.
table Symbol | letter: u8 | code: u8 | code_size: u8 {
  cross      | 'C'        | 0b00     | 2
  twist      | 'T'        | 0b01     | 2
  pin        | 'P'        | 0b100    | 3
  space      | ' '        | 0b101    | 3
  step_left  | '<'        | 0b1100   | 4
  step_right | '>'        | 0b1101   | 4
  line_break | '\n'       | 0b111    | 3
}

const max_code_size = 4

// The symbol that each run of four bits starts with.
const symbol_of_bits: List<Symbol> = List.filled_by(1 << max_code_size, ahead => {
  Symbol.all.first_where(symbol => symbol.code == ahead >> (max_code_size - symbol.code_size))
    else panic("the codes leave a gap")
})

// `offset` counts bytes from the start of the text.
pub data UnknownCharacter { offset: Size }

pub UnknownCharacter is Shown {
  fn text(self) -> Text { "byte {@offset} isn't C, T, P, <, >, a space or a line feed" }
}

pub data UnfinishedMove {}

pub UnfinishedMove is Shown {
  fn text(self) -> Text { "the bits end partway through a move" }
}

pub fn to_bits(instructions: Str) -> Bits fails UnknownCharacter {
  letters = instructions.bytes
  if letters.size < 4 * letters_per_part { return part_to_bits(letters, 0) }

  bit_writer.join(parallel.filled_by(letters.size.ceil_div(letters_per_part), part => {
    part_to_bits(letters.chunk_up_to(part, letters_per_part), part * letters_per_part)
  }))
}

// Long instructions are cut into parts of this size, which are shared among the cores.
const letters_per_part = 1 << 18

// A block's letters are coded together in vector registers, and each 16 of them fit in a word.
const block_size = 256
const block_words = block_size / 16

// No two letters have the same slot, and so small a table is read by one vector shuffle.
inline fn slot_of(letter: u8) -> Int { Int((letter >> 1) & 15) }

// A slot with no letter of its own gets another slot's, which nothing that lands in it can equal.
const slot_symbols: [Symbol; 16] = arrays.filled_by(slot => {
  Symbol.all.first_where(symbol => slot_of(symbol.letter) == slot) else Symbol.cross
})

const slot_letters: [u8; 16] = arrays.map(slot_symbols, symbol => symbol.letter)
const slot_numbers: [u8; 16] = arrays.map(slot_symbols, symbol => u8(Int(symbol)))

// Returns a table of each pair of symbols, whose index has three bits for the number of each.
fn by_pair(column: fn(Symbol, Symbol) -> u8) -> [u8; 64] {
  var pairs = [u8(0); 64]
  for first in Symbol.all {
    for second in Symbol.all { pairs[8 * Int(first) + Int(second)] = column(first, second) }
  }

  pairs
}

const pair_codes =
  by_pair((first, second) => first.top_code() | (second.top_code() >> first.code_size))

const pair_sizes = by_pair((first, second) => first.code_size + second.code_size)

// Returns the code in the top bits of a byte.
fn Symbol.top_code(self) -> u8 { @code << (8 - @code_size) }

simd fn part_to_bits(letters: [u8], offset: Size) -> Bits fails UnknownCharacter {
  // The last block is filled out with crosses, whose codes are cut off again at the end.
  padding = letters.size.round_up(block_size) - letters.size
  var last = [Symbol.cross.letter; block_size]
  last[..letters.size % block_size].copy_from(letters.last_items(letters.size % block_size))

  var writer = Writer.new(max_code_size * (letters.size + padding))
  var words = [u64(0); block_words], sizes = [u64(0); block_words]
  for at in 0..letters.size by block_size {
    block = if at + block_size <= letters.size { letters[at..at + block_size] } else { last[..] }
    if not code_block(block, edit words, edit sizes) {
      unknown = block.find_where(letter => letter != slot_letters[slot_of(letter)])
        else panic("a block was refused, so it has an unknown letter")
      fail UnknownCharacter { offset: offset + at + unknown }
    }

    for k in 0..block_words { writer.put_wide(words[k], Int(sizes[k])) }
  }

  size = writer.size - padding * Symbol.cross.code_size
  writer.finish_at(size)
}

// Looks up the codes of each two letters, and then joins neighbors until they fill words. Each
// joined code is in the top bits of its number. Returns false if a letter is unknown.
inline fn code_block(
  block: [u8],
  edit words: [u64; block_words],
  edit sizes: [u64; block_words],
) -> Bool {
  require block.size == block_size

  var codes = [u8(0); block_size / 2], counts = [u8(0); block_size / 2], wrong: u8 = 0
  for k in 0..block_size / 2 {
    (first, second) = (block[2 * k], block[2 * k + 1])
    wrong |= (first ^ slot_letters[slot_of(first)]) | (second ^ slot_letters[slot_of(second)])
    pair = Int(((slot_numbers[slot_of(first)] <<% 3) | slot_numbers[slot_of(second)]) & 63)
    (codes[k], counts[k]) = (pair_codes[pair], pair_sizes[pair])
  }

  for k in 0..block_size / 4 {
    (code, count) = (codes.load_le16(2 * k), counts.load_le16(2 * k))
    codes.store_le16(2 * k, (code <<% 8) | ((code & 0xff00) >> Int(count & 15)))
    counts.store_le16(2 * k, (count & 15) + (count >> 8))
  }

  for k in 0..block_size / 8 {
    (code, count) = (codes.load_le32(4 * k), counts.load_le32(4 * k))
    codes.store_le32(4 * k, (code <<% 16) | ((code & 0xffff_0000) >> Int(count & 31)))
    counts.store_le32(4 * k, (count & 31) + (count >> 16))
  }

  for k in 0..block_words {
    (code, count) = (codes.load_le64(8 * k), counts.load_le64(8 * k))
    words[k] = (code <<% 32) | ((code & 0xffff_ffff_0000_0000) >> Int(count & 63))
    sizes[k] = (count & 63) + (count >> 32)
  }

  wrong == 0
}

pub fn to_text(input: Bits) -> Text fails UnfinishedMove {
  var instructions = "", at = 0
  while at < input.size {
    symbol = symbol_of_bits[Int(bits.peek_at(input.bytes, at) >> (64 - max_code_size))]
    instructions.push(symbol.letter)
    at += symbol.code_size
  }

  if at > input.size { fail UnfinishedMove {} }
  instructions
}
