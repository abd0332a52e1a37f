import random
import cursor/bits
import ./coder/samples { all_digits, bits_of, digits_of, repeating_digits }

// The plain version writes one code at a time.
fn plain_to_bits(instructions: Str) -> Bits fails UnknownCharacter {
  var writer = bits.Writer.new(), size = 0
  for offset, letter in instructions.bytes {
    symbol = Symbol.all.first_where(known => known.letter == letter)
      else fail UnknownCharacter { offset }
    writer.put(symbol.code, symbol.code_size)
    size += symbol.code_size
  }

  Bits.first(writer.finish(), size)
}

// The plain version reads one code at a time.
fn plain_to_text(input: Bits) -> Text? {
  var instructions = "", at = 0
  while at < input.size {
    ahead = bits.peek_at(input.bytes, at)
    symbol = Symbol.all.first_where(known => known.code == ahead >> (64 - known.code_size))
      else panic("the codes leave a gap")
    instructions.push(symbol.letter)
    at += symbol.code_size
  }

  if at > input.size { none } else { instructions }
}

// Returns letters from a random part of the alphabet, so some texts have only long or short codes.
fn any_instructions(seed: u32, size: Size) -> Text {
  var rng = random.new(seed), instructions = ""
  alphabet = List.filled_by(1 + rng.below(9), _ => Symbol.all[rng.below(Symbol.all.size)].letter)
  for _ in 0..size { instructions.push(alphabet[rng.below(alphabet.size)]) }
  instructions
}

test "the codes, worked by hand" {
  expect "{to_bits("CTP <>\n")}" == "00 01 100 101 1100 1101 111".replace(" ", "")
  expect to_bits("") == bits_of("")
}

test "instructions read back the same" (symbols: List<Symbol>) {
  instructions = symbols.map(symbol => "{Char(symbol.letter)}").join("")
  expect to_text(to_bits(instructions)) == instructions
}

test "bits read back the same, unless they end inside a code" {
  for digits in all_digits(9) {
    instructions = to_text(bits_of(digits)) catch _ {
      expect ["0", "1", "10", "11", "110"].any(start => digits.ends_with(start))
      continue
    }

    expect to_bits(instructions) == bits_of(digits)
  }

  expect to_text(bits_of("00" + each("0", "1", "10", "11", "110"))) fails UnfinishedMove {}
}

test "any other character is refused" {
  expect to_bits("CT" + each("c", "\r\n", "\t", "é")) fails UnknownCharacter { offset: 2 }
}

test "the notation's failures say what's wrong" {
  expect to_bits("CTx") fails UnknownCharacter(unknown)
    and "{unknown}" == "byte 2 isn't C, T, P, <, >, a space or a line feed"
  expect to_text(bits_of("001")) fails UnfinishedMove(unfinished)
    and "{unfinished}" == "the bits end partway through a move"
}

test "to_bits matches the plain version" (seed: u32, size: u16) {
  instructions = any_instructions(seed, size % 1100)
  expect to_bits(instructions) == plain_to_bits(instructions)
}

test "a text may end anywhere in a block, and have only the longest codes" {
  instructions = "<>".repeat(300)[..each(1, 15, 16, 255, 256, 257, 512, 600)]
  expect to_bits(instructions) == plain_to_bits(instructions)
}

fn unknown_offset(instructions: Str) -> Size? {
  _ = to_bits(instructions) catch unknown { return unknown.offset }
  none
}

test "each other character is found, wherever it is in a block" {
  offset = each(0, 1, 255, 256, 599)
  for byte in 0..256 {
    if Symbol.all.any(symbol => symbol.letter == byte) { continue }
    instructions = "{"T".repeat(offset)}{Char(u8(byte))}{"T".repeat(599 - offset)}?"
    expect unknown_offset(instructions) == offset
  }
}

test "a text that's long enough to be shared among cores" {
  set_time_limit(120s)
  instructions = any_instructions(2, 1001).repeat(1100) + "P"
  input = plain_to_bits(instructions)
  expect to_bits(instructions) == input and to_text(input) == instructions
  expect to_bits(instructions + "?" + instructions + "?") fails UnknownCharacter {
    offset: 1_101_101,
  }
}

test "parts of any size give the same answers" (seed: u32, size: u16, part_size: u8) {
  instructions = any_instructions(seed, size % 700)
  input = plain_to_bits(instructions)
  expect pack_in_parts(instructions, 1 + Int(part_size)) == input
  expect Text.of(unpack_in_parts(input, 1 + part_size % 40)) == instructions
}

test "an unknown letter is noticed in any part" (seed: u32, at: u8, part_size: u8) {
  instructions = any_instructions(seed, at) + "?" + any_instructions(seed, 9)
  expect pack_in_parts(instructions, 1 + Int(part_size)) is none
}

test "any bits are read as the plain version reads them" (flags: List<Bool>, copies: u8) {
  input = bits_of(digits_of(flags).repeat(1 + copies % 20))
  if plain_to_text(input) is some(instructions) {
    expect to_text(input) == instructions and Text.of(unpack_in_parts(input, 3)) == instructions
  } else {
    expect to_text(input) fails UnfinishedMove {}
    expect unpack_in_parts(input, 3) fails UnfinishedMove {}
  }
}

test "a part is measured again if its start was guessed wrong" {
  // After a pin, the crosses' codes straddle the bytes, and nothing among them shows that.
  instructions = "P" + "C".repeat(999) + "TTP"
  expect Text.of(unpack_in_parts(to_bits(instructions), 50)) == instructions
}

test "a text that repeats matches the plain version" (seed: u32, length: u16, size: u16) {
  once = any_instructions(seed, 1 + length % 900)
  instructions = once.repeat(3000 / once.size + 1)[..1000 + size % 2000]
  input = plain_to_bits(instructions)
  expect to_bits(instructions) == input and to_text(input) == instructions
  expect unknown_offset("{once}?".repeat(3000 / once.size)) == once.size
}

test "bits that repeat match the plain version, wherever their codes end" (seed: u32) {
  input = bits_of(repeating_digits(seed))
  if plain_to_text(input) is some(instructions) {
    expect to_text(input) == instructions
  } else {
    expect to_text(input) fails UnfinishedMove {}
  }
}
