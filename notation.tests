import ./coder/samples { all_digits, bits_of }

test "the codes, worked by hand" {
  expect "{to_bits("CTP <>\n")}" == "00 01 100 101 1100 1101 111".replace(" ", "")
  expect to_bits("") == bits_of("")
}

test "instructions read back the same" (symbols: List<Symbol>) {
  instructions = symbols.map(symbol => "{Char(symbol.letter)}").join("")
  expect to_text(to_bits(instructions)) == instructions
}

test "bits read back the same, unless they end inside a code" {
  for digits in all_digits(9) {
    instructions = to_text(bits_of(digits)) catch _ {
      expect ["0", "1", "10", "11", "110"].any(start => digits.ends_with(start))
      continue
    }

    expect to_bits(instructions) == bits_of(digits)
  }

  expect to_text(bits_of("00" + each("0", "1", "10", "11", "110"))) fails UnfinishedMove {}
}

test "any other character is refused" {
  expect to_bits("CT" + each("c", "\r\n", "\t", "é")) fails UnknownCharacter { offset: 2 }
}
