// Compresses a bit string by finding the shortest patterns that never occur in it, and leaving out
// every bit that they make inevitable. That's known as compression with an antidictionary.
//
//     stream = lace.compress(lace.Bits.of_bytes(contents))
//     restored = lace.decompress(stream, max_bits: 80_000_000).bytes
//
// A stream is an envelope (coder/envelope.stet) around this body, whose bits are highest first:
//
//   a varint   how many bits the input has, in LEB128
//   the trie   the patterns (coder/trie.stet)
//   the rest   the input's bits that aren't forced, padded with zeros to a whole byte
//
// The patterns have to pay their way, so a body is never longer than it would be with none.

pub module

import leb128
import ./coder/automaton { Automaton }
import ./coder/bit_string
import ./coder/bit_writer
import ./coder/codebook { Codebook }
import ./coder/envelope
import ./coder/format { opens, stands_for }
import ./coder/pattern
import ./coder/pruning
import ./coder/refusal
import ./coder/search
import ./coder/survey { Survey }
import ./coder/trie { Trie }

pub type Bit = bit_string.Bit

pub type Bits = bit_string.Bits
pub type Pattern = pattern.Pattern
pub type Refusal = refusal.Refusal

// The most bits that a pattern can have.
pub const longest_pattern = pattern.max_size

// A limit on the size of patterns, from 1 to `longest_pattern`.
pub type PatternSize = pattern.PatternSize

// Returns a stream that `decompress` turns back into the input. A lower `max_pattern_size` is
// quicker, and usually saves less.
pub fn compress(input: Bits, max_pattern_size: PatternSize = longest_pattern) -> List<u8> {
  claim envelope.is_intact(result, :stream)
  claim result.size <= input.bytes.size + 27
  claim any dictionary: Trie {
    stands_for(result, dictionary, input) and dictionary.depth <= max_pattern_size
  }

  surveyed = Survey.of(input, max_pattern_size)
  candidates = search.find_absent(surveyed, pruning.min_forced_bits(input.size))
  book = Codebook.choose(candidates, max_pattern_size)
  kept = book.encode(surveyed)
  book.check_cost(kept.size, input.size)

  var size_bytes = List<u8>()
  leb128.put(edit size_bytes, u64(input.size))
  header = Bits.of_bytes(size_bytes)
  spec (stated, listed) = (header, book.dictionary)
  body = bit_writer.join([header, book.dictionary.stored, kept])
  stream = envelope.seal(body.bytes, :stream)
  proof format.is_written(stream, body, stated, listed, input)
  stream
}

// This many bits fill 256 MiB, which is some 800 million characters of lace.
pub const default_max_bits = 1 << 31

// Returns the bits that were compressed. A few bytes can stand for any number of forced bits, and
// the tables for a large trie can take some 50 bytes for each bit that's allowed, so `max_bits`
// should be no more than there's memory for.
pub fn decompress(stream: [u8], max_bits: Size = default_max_bits) -> Bits fails Refusal {
  claim if not envelope.is_intact(stream, :stream) { fails }
  claim if succeeds { result.size <= max_bits }
  claim never panics
  claim terminates

  // Its tables take memory for each bit of the trie, so the caller's limit covers that too, give or
  // take the root and the padding.
  claim before Automaton.of(listed) { listed.stored.size <= max_bits + 9 }

  // It accepts just the streams that stand for some bits, and returns those.
  claim if succeeds {
    any dictionary: Trie { stands_for(stream, dictionary, result) }
  }

  claim every dictionary: Trie, input: Bits {
    if stands_for(stream, dictionary, input) and input.size <= max_bits {
      succeeds and result == input
    }
  }

  body = read_body(stream)
  if body.input_size > max_bits { fail :too_large(body.input_size) }
  book = Codebook.of(codebook.read_trie(body.bytes)) else fail :malformed
  input =
    book.restore(body.bytes, book.dictionary.stored.size, body.input_size) else fail :malformed
  input
}

// Returns the patterns that a stream lists as absent from its input, shortest first. It tests the
// stream's size and checksum, but doesn't decode it.
pub fn absent_patterns(stream: [u8]) -> List<Pattern> fails Refusal {
  claim if not envelope.is_intact(stream, :stream) { fails }
  claim never panics
  claim terminates
  claim every size: Size, dictionary: Trie {
    if opens(stream, size, dictionary) {
      succeeds and every listed in result { dictionary.lists(listed.digits()) }
    }
  }

  // It leaves none out.
  claim every size: Size, dictionary: Trie, word: [Bool] {
    if opens(stream, size, dictionary) and dictionary.lists(word) {
      succeeds and any listed in result { listed.digits() == word }
    }
  }

  codebook.read_trie(read_body(stream).bytes).patterns()
}

// `bytes` has the trie and the kept bits.
type Body { input_size: Size, bytes: [u8] }

fn read_body(stream: [u8]) -> Body fails Refusal {
  claim if succeeds {
    format.states_size(stream, result.input_size) and result.bytes == format.payload(stream)
  }

  claim every size: Size {
    if format.states_size(stream, size) { succeeds and result.input_size == size }
  }

  bytes = envelope.open(stream, :stream)
  var at = 0
  stated_size = leb128.read(bytes, edit at) else fail :malformed
  input_size = Size.of(stated_size) else fail :malformed
  if not codebook.is_within_budget(bytes[at..], input_size) { fail :malformed }
  Body { input_size, bytes: bytes[at..] }
}
