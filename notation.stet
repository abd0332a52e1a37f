// Turns written lace instructions into bits and back, without losing anything.
//
// Each character is a move, or a space or a line break to set stitches and rows apart. "CTC> CTPCT"
// is a cloth stitch, a step to the right, and a half stitch on each side of a pin.

pub module

import cursor/bits
import ./lace { Bits }

// No code is the start of another, and any four bits start with one of them.
table Symbol | letter: u8 | code: u8 | code_size: u8 {
  cross      | 'C'        | 0b00     | 2
  twist      | 'T'        | 0b01     | 2
  pin        | 'P'        | 0b100    | 3
  space      | ' '        | 0b101    | 3
  step_left  | '<'        | 0b1100   | 4
  step_right | '>'        | 0b1101   | 4
  line_break | '\n'       | 0b111    | 3
}

const max_code_size = 4

const symbol_of_letter: List<Symbol?> =
  List.filled_by(256, letter => { Symbol.all.first_where(symbol => symbol.letter == letter) })

// The symbol that each run of four bits starts with.
const symbol_of_bits: List<Symbol> = List.filled_by(1 << max_code_size, ahead => {
  Symbol.all.first_where(symbol => symbol.code == ahead >> (max_code_size - symbol.code_size))
    else panic("the codes leave a gap")
})

// `offset` counts bytes from the start of the text.
pub data UnknownCharacter { offset: Size }

pub UnknownCharacter is Shown {
  fn text(self) -> Text { "byte {@offset} isn't C, T, P, <, >, a space or a line feed" }
}

pub data UnfinishedMove {}

pub UnfinishedMove is Shown {
  fn text(self) -> Text { "the bits end partway through a move" }
}

pub fn to_bits(instructions: Str) -> Bits fails UnknownCharacter {
  var writer = bits.Writer.new(), size = 0
  for offset, letter in instructions.bytes {
    symbol = symbol_of_letter[letter] else fail UnknownCharacter { offset }
    writer.put(symbol.code, symbol.code_size)
    size += symbol.code_size
  }

  Bits.first(writer.finish(), size)
}

pub fn to_text(input: Bits) -> Text fails UnfinishedMove {
  var instructions = "", at = 0
  while at < input.size {
    symbol = symbol_of_bits[Int(bits.peek_at(input.bytes, at) >> (64 - max_code_size))]
    instructions.push(symbol.letter)
    at += symbol.code_size
  }

  if at > input.size { fail UnfinishedMove {} }
  instructions
}
