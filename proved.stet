// Laws about several of the package's calls together, which hold for every input.

import ./coder/bit_string
import ./coder/envelope
import ./coder/format { stands_for }
import ./coder/model
import ./coder/trie { Trie }
import ./codes { are_letters }
import ./notation { UnfinishedMove, UnknownCharacter }
import ./lace { Bits, Pattern, PatternSize, Refusal }

// Whatever is compressed comes back, bit for bit and at its exact length.
pub fn comes_back(input: Bits, limit: PatternSize, max_bits: Size) -> Bits fails Refusal {
  require input.size <= max_bits
  claim succeeds and result == input

  lace.decompress(lace.compress(input, limit), max_bits)
}

spec fn is_absent(word: [Bool], text: [Bool]) -> Bool {
  every at in 0..text.size - word.size + 1 { text[at..at + word.size] != word }
}

proof fn listed_is_absent(stream: [u8], dictionary: Trie, input: Bits, listed: Pattern) {
  require stands_for(stream, dictionary, input), dictionary.lists(listed.digits())
  claim is_absent(listed.digits(), input.digits()) and 1 <= listed.size <= dictionary.depth

  trie.word_is_short(dictionary, listed.digits())
  prove every at in 0..input.size - listed.size + 1 {
    input.digits()[at..at + listed.size] != listed.digits()
  } by {
    model.patterns_are_absent(dictionary, input.digits(), at, at + listed.size)
  }
}

// Every listed pattern is absent from the input, and within the limit.
pub fn lists_absent_patterns(input: Bits, limit: PatternSize) -> List<Pattern> fails Refusal {
  claim succeeds and every listed in result {
    is_absent(listed.digits(), input.digits()) and listed.size <= limit
  }

  stream = lace.compress(input, limit)
  prove every dictionary: Trie, listed: Pattern {
    if stands_for(stream, dictionary, input) and dictionary.lists(listed.digits()) {
      is_absent(listed.digits(), input.digits()) and listed.size <= dictionary.depth
    }
  } by {
    listed_is_absent(stream, dictionary, input, listed)
  }

  lace.absent_patterns(stream)
}

// Nor can a forged stream list a pattern that occurs in the bits that it gives.
pub fn output_avoids_patterns(stream: [u8], max_bits: Size) -> (Bits, List<Pattern>) fails Refusal {
  claim if succeeds {
    every listed in result.1 { is_absent(listed.digits(), result.0.digits()) }
  }

  output = lace.decompress(stream, max_bits)
  prove every dictionary: Trie, listed: Pattern {
    if stands_for(stream, dictionary, output) and dictionary.lists(listed.digits()) {
      is_absent(listed.digits(), output.digits())
    }
  } by {
    listed_is_absent(stream, dictionary, output, listed)
  }

  (output, lace.absent_patterns(stream))
}

fn is_refused(stream: [u8], max_bits: Size) -> Bool {
  _ = lace.decompress(stream, max_bits) catch _ { return true }
  false
}

// A stream is refused if any of its end is missing.
pub fn refuses_cut_stream(input: Bits, limit: PatternSize, max_bits: Size, size: Size) -> Bool {
  claim result

  stream = lace.compress(input, limit)
  if size >= stream.size { return true }

  // What's left still states the whole stream's size.
  proof envelope.cut_is_noticed(stream, size, :stream)
  is_refused(stream[..size], max_bits)
}

// A stream is refused if any one of its bytes has changed.
pub fn refuses_changed_byte(
  input: Bits,
  limit: PatternSize,
  max_bits: Size,
  at: Size,
  byte: u8,
) -> Bool {
  claim result

  var stream = lace.compress(input, limit)
  if at >= stream.size or stream[at] == byte { return true }
  proof envelope.changed_byte_is_noticed(stream, at, byte, :stream)
  stream[at] = byte
  is_refused(stream, max_bits)
}

// Instructions read back the same, and only an unknown character is refused.
pub fn instructions_come_back(instructions: Str) -> Text fails UnknownCharacter | UnfinishedMove {
  claim succeeds == are_letters(instructions.bytes)
  claim if succeeds { result == instructions }

  input = notation.to_bits(instructions)
  proof codes.letters_read_back(instructions.bytes)
  notation.to_text(input)
}

// So do any bits that `to_text` accepts.
pub fn bits_come_back(input: Bits) -> Bits? fails UnknownCharacter {
  claim succeeds and if result is some(again) { again == input }

  instructions = notation.to_text(input) catch _ { return none }
  proof codes.bits_read_back(input.digits())
  again = notation.to_bits(instructions)
  proof bit_string.equal_by_digits(again, input)
  again
}
