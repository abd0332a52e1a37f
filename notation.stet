// Turns written lace instructions into bits and back, without losing anything.
//
// Each character is a move, or a space or a line break to set stitches and rows apart. "CTC> CTPCT"
// is a cloth stitch, a step to the right, and a half stitch on each side of a pin.

pub module

part packing, unpacking, proofs/packing, proofs/unpacking

import parallel
import ./coder/bit_writer { Writer }
import ./coder/digits { is_clean, low, stretch, top }
import ./coder/period
import ./codes { are_letters, code_of, is_letter, left_after, packed, unpacked }
import ./lace { Bits }

// No code is the start of another, and any four bits start with one of them.
table Symbol | letter: Ascii | code: u8 | code_size: u8 {
  cross      | 'C'           | 0b00     | 2
  twist      | 'T'           | 0b01     | 2
  pin        | 'P'           | 0b100    | 3
  space      | ' '           | 0b101    | 3
  step_left  | '<'           | 0b1100   | 4
  step_right | '>'           | 0b1101   | 4
  line_break | '\n'          | 0b111    | 3
}

const max_code_size = 4

// `offset` counts bytes from the start of the text.
pub data UnknownCharacter { offset: Size }

pub UnknownCharacter is Shown {
  fn text(self) -> Text { "byte {@offset} isn't C, T, P, <, >, a space or a line feed" }
}

pub data UnfinishedMove {}

pub UnfinishedMove is Shown {
  fn text(self) -> Text { "the bits end partway through a move" }
}

pub fn to_bits(instructions: Str) -> Bits fails UnknownCharacter {
  claim never panics
  claim terminates
  claim succeeds == are_letters(instructions.bytes)
  claim if succeeds { result.digits() == packed(instructions.bytes) }
  claim if fails UnknownCharacter(unknown) {
    unknown.offset < instructions.size
      and are_letters(instructions.bytes[..unknown.offset])
      and not is_letter(instructions.bytes[unknown.offset])
  }

  letters = instructions.bytes
  input = if period.find_in_bytes(letters) is some(length) {
    pack_repeats(letters, length)
  } else if letters.size < min_shared_letters {
    pack(letters)
  } else {
    pack_in_parts(letters, 1 << 16)
  }

  input else fail UnknownCharacter { offset: first_unknown(letters) }
}

pub fn to_text(input: Bits) -> Text fails UnfinishedMove {
  claim never panics
  claim terminates
  claim succeeds == (left_after(1, input.digits()) == 1)
  claim if succeeds { result.bytes == unpacked(1, input.digits()) }

  if unpack_repeats(input) is some(letters) { return Text.of(letters) }
  is_short = input.size < 2 * min_shared_letters
  Text.of(if is_short { unpack(input.bytes, input.size) } else { unpack_in_parts(input, 1 << 15) })
}

// A shorter text is done before other cores could be woken to help.
const min_shared_letters = 1 << 20
