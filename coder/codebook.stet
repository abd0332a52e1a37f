// The steps that streams and albums share, from choosing the patterns to putting forced bits back.
//
// The search for patterns isn't proved. So the steps that use its answer check it, and panic rather
// than let a wrong one be stored.

import ./automaton { Automaton }
import ./bit_string { Bits }
import ./bit_writer
import ./decoder
import ./digits { is_set, peek }
import ./encoder
import ./format
import ./model
import ./pattern { PatternSize }
import ./pruning
import ./refusal { Refusal }
import ./search { Candidate }
import ./survey { Survey }
import ./trie { Trie }

// Some patterns, together with the automaton that codes by them.
pub type Codebook { pub readonly dictionary: Trie, coder: Automaton }
  claim @coder.dictionary == @dictionary

// Returns none if the patterns conflict.
pub fn Codebook.of(take dictionary: Trie) -> Codebook? {
  coder = try Automaton.of(dictionary)
  Codebook { dictionary, coder }
}

// Keeps those of the search's candidates that pay their way. It takes the list, so that it's freed
// before the automaton is built.
pub fn Codebook.choose(
  take candidates: List<Candidate>,
  max_pattern_size: PatternSize,
) -> Codebook {
  claim result.dictionary.depth <= max_pattern_size

  dictionary = Trie.of(pruning.prune(candidates))
  drop(candidates)
  if dictionary.depth > max_pattern_size { panic("the search found a pattern that's too long") }
  Codebook.of(dictionary) else panic("the search found patterns that conflict")
}

// Returns the kept bits of an input that the patterns were chosen for.
pub fn Codebook.encode(self, surveyed: Survey) -> Bits {
  proved require surveyed.is_true() and @dictionary.depth <= surveyed.width
  claim format.codes(result.bytes, 0, @dictionary, surveyed.input)
  claim result.digits() == model.encoded(@dictionary, surveyed.input.digits())

  @try_encode(surveyed) else panic("the search found a pattern that occurs")
}

// Does the same for any input. Returns none if one of the patterns occurs in it.
pub fn Codebook.try_encode(self, surveyed: Survey) -> Bits? {
  proved require surveyed.is_true() and @dictionary.depth <= surveyed.width

  encoder.drop_forced(@coder, surveyed)
}

// The patterns have to pay their way. So the trie and the kept bits may take only as many bits as a
// bare root and the whole input would.
fn budget(input_size: Int) -> Int { trie.bits_per_node + input_size }

// Panics if the chosen patterns don't pay. The sizes are the totals for all that they've encoded.
pub fn Codebook.check_cost(self, kept_size: Int, input_size: Int) {
  if @dictionary.stored.size + kept_size > budget(input_size) {
    panic("the patterns cost more than they save")
  }
}

// Whether stored bytes that start with a trie are short enough for an input of this size. Without
// this test, an input of a few bits could bring a trie whose tables fill the memory.
pub fn is_within_budget(bytes: [u8], input_size: Size) -> Bool {
  bytes.size <= budget(input_size).ceil_div(8)
}

// Reads the trie that the bytes start with.
pub fn read_trie(bytes: [u8]) -> Trie fails Refusal {
  claim if succeeds { result.starts(bytes) }
  claim every dictionary: Trie {
    if dictionary.starts(bytes) { succeeds and result == dictionary }
  }

  found = Trie.read(bytes)
  prove every dictionary: Trie {
    if dictionary.starts(bytes) { found == some(dictionary) }
  } by {
    trie.reads_back(dictionary, bytes, found)
  }

  found else fail :malformed
}

// Returns the `size` bits whose kept bits fill the bytes from the bit `start` on, if there are any.
pub fn Codebook.restore(self, bytes: [u8], start: Size, size: Size) -> Bits? {
  require start <= 8 * bytes.size
  claim if result is some(input) {
    input.size == size and format.codes(bytes, start, @dictionary, input)
  }

  claim every input: Bits {
    if input.size == size and format.codes(bytes, start, @dictionary, input) {
      result == some(input)
    }
  }

  spec plain = model.restored(@dictionary, digits.stretch(bytes, start, 8 * bytes.size), size)
  prove every input: Bits {
    if input.size == size and format.codes(bytes, start, @dictionary, input) {
      input.digits() == plain
    }
  } by {
    format.is_restored(bytes, start, @dictionary, input)
  }

  (restored, end) = try decoder.restore_forced(@coder, bytes, start, size)
  prove every input: Bits {
    if input.digits() == plain { input == restored }
  } by {
    bit_string.equal_by_digits(input, restored)
  }

  // Bits that are left over mean that the size is wrong, and that some of the input would be lost.
  if is_padding(bytes, end) { restored } else { none }
}

fn is_padding(bytes: [u8], start: Size) -> Bool {
  require start <= 8 * bytes.size
  claim result
    == (bytes.size == (start + 7) / 8
      and every at in start..8 * bytes.size { not is_set(bytes, at) })

  if start.ceil_div(8) < bytes.size { return false }
  rest = bit_writer.top_bits(peek(bytes, start), 8 * bytes.size - start)
  prove if rest != 0 {
    has_bit(rest, 63 - rest.leading_zeros()) and is_set(bytes, start + rest.leading_zeros())
  }

  rest == 0
}
