// Compresses a bit string by finding the shortest patterns that never occur in it, and leaving out
// every bit that they make inevitable. That's known as compression with an antidictionary.
//
//     stream = lace.compress(lace.Bits.of_bytes(contents))
//     restored = lace.decompress(stream, max_bits: 80_000_000).bytes
//
// A stream is an envelope (coder/envelope.stet) around this body, whose bits are highest first:
//
//   a varint   how many bits the input has, in LEB128
//   the trie   the patterns (coder/trie.stet)
//   the rest   the input's bits that aren't forced, padded with zeros to a whole byte

pub module

import leb128
import cursor/bits
import ./coder/automaton { Automaton }
import ./coder/bit_string
import ./coder/bit_writer
import ./coder/decoder
import ./coder/encoder
import ./coder/envelope
import ./coder/pattern
import ./coder/pruning
import ./coder/refusal
import ./coder/search
import ./coder/survey { Survey }
import ./coder/trie { Trie }

pub type Bit = bit_string.Bit

pub type Bits = bit_string.Bits
pub type Pattern = pattern.Pattern
pub type Refusal = refusal.Refusal

// The most bits that a pattern can have.
pub const longest_pattern = pattern.max_size

pub type PatternSize = Int where 1 <= it <= longest_pattern

// Returns a stream that `decompress` turns back into the input. A lower `max_pattern_size` is
// quicker, and usually saves less.
pub fn compress(input: Bits, max_pattern_size: PatternSize = longest_pattern) -> List<u8> {
  claim envelope.is_intact(result)

  surveyed = Survey.of(input, max_pattern_size)
  candidates = search.find_absent(surveyed, pruning.min_forced_bits(input.size))
  dictionary = Trie.of(pruning.prune(candidates))
  if dictionary.depth > max_pattern_size { panic("the search found a pattern that's too long") }
  coder = Automaton.of(dictionary) else panic("the search found patterns that conflict")
  kept = encoder.drop_forced(coder, surveyed) else panic("the search found a pattern that occurs")

  var header = List<u8>()
  leb128.put(edit header, u64(input.size))
  envelope.seal(bit_writer.join([Bits.of_bytes(header), dictionary.stored, kept]).bytes)
}

// This many bits fill 256 MiB, which is some 800 million characters of lace.
pub const default_max_bits = 1 << 31

// Returns the bits that were compressed. A few bytes can stand for any number of forced bits, so
// `max_bits` should be no more than there's memory for.
pub fn decompress(stream: [u8], max_bits: Size = default_max_bits) -> Bits fails Refusal {
  claim if not envelope.is_intact(stream) { fails }
  claim if succeeds { result.size <= max_bits }

  body = read_body(stream)
  if body.input_size > max_bits { fail :too_large(body.input_size) }
  coder = Automaton.of(body.dictionary) else fail :malformed
  (input, end) = decoder.restore_forced(
    coder, body.bytes, body.dictionary.stored.size, body.input_size,
  ) else fail :malformed

  // Bits that are left over mean that the size is wrong, and that some of the input would be lost.
  if end.ceil_div(8) < body.bytes.size or bits.peek_at(body.bytes, end) != 0 { fail :malformed }
  input
}

// Returns the patterns that a stream lists as absent from its input, shortest first. It tests the
// stream's size and checksum, but doesn't decode it.
pub fn absent_patterns(stream: [u8]) -> List<Pattern> fails Refusal {
  claim if not envelope.is_intact(stream) { fails }

  read_body(stream).dictionary.patterns()
}

// `bytes` has the trie and the kept bits.
type Body { input_size: Size, dictionary: Trie, bytes: [u8] }

fn read_body(stream: [u8]) -> Body fails Refusal {
  bytes = envelope.open(stream)
  var at = 0
  stated_size = leb128.read(bytes, edit at) else fail :malformed
  input_size = Size.of(stated_size) else fail :malformed
  dictionary = Trie.read(bytes[at..]) else fail :malformed
  Body { input_size, dictionary, bytes: bytes[at..] }
}
