// Laws about several of the package's calls together, which hold for every input.

import ./albums { Album, BadName, Listing, Piece, has_good_names, is_album_of, total_bits }
import ./coder/bit_string
import ./coder/envelope
import ./coder/format { stands_for }
import ./coder/model
import ./coder/trie { Trie }
import ./codes { are_letters }
import ./notation { UnfinishedMove, UnknownCharacter }
import ./lace { Bits, Pattern, PatternSize, Refusal }

// Whatever is compressed comes back, bit for bit and at its exact length.
pub fn comes_back(input: Bits, limit: PatternSize, max_bits: Size) -> Bits fails Refusal {
  require input.size <= max_bits
  claim succeeds and result == input

  lace.decompress(lace.compress(input, limit), max_bits)
}

spec fn is_absent(word: [Bool], text: [Bool]) -> Bool {
  every at in 0..text.size - word.size + 1 { text[at..at + word.size] != word }
}

proof fn listed_is_absent(dictionary: Trie, input: Bits, listed: Pattern) {
  require model.is_sound(dictionary), model.accepts(dictionary, input.digits())
  require dictionary.lists(listed.digits())
  claim is_absent(listed.digits(), input.digits()) and 1 <= listed.size <= dictionary.depth

  trie.word_is_short(dictionary, listed.digits())
  prove every at in 0..input.size - listed.size + 1 {
    input.digits()[at..at + listed.size] != listed.digits()
  } by {
    model.patterns_are_absent(dictionary, input.digits(), at, at + listed.size)
  }
}

// Every listed pattern is absent from the input, and within the limit.
pub fn lists_absent_patterns(input: Bits, limit: PatternSize) -> List<Pattern> fails Refusal {
  claim succeeds and every listed in result {
    is_absent(listed.digits(), input.digits()) and listed.size <= limit
  }

  stream = lace.compress(input, limit)
  prove every dictionary: Trie, listed: Pattern {
    if stands_for(stream, dictionary, input) and dictionary.lists(listed.digits()) {
      is_absent(listed.digits(), input.digits()) and listed.size <= dictionary.depth
    }
  } by {
    listed_is_absent(dictionary, input, listed)
  }

  lace.absent_patterns(stream)
}

// Nor can a forged stream list a pattern that occurs in the bits that it gives.
pub fn output_avoids_patterns(stream: [u8], max_bits: Size) -> (Bits, List<Pattern>) fails Refusal {
  claim if succeeds {
    every listed in result.1 { is_absent(listed.digits(), result.0.digits()) }
  }

  output = lace.decompress(stream, max_bits)
  prove every dictionary: Trie, listed: Pattern {
    if stands_for(stream, dictionary, output) and dictionary.lists(listed.digits()) {
      is_absent(listed.digits(), output.digits())
    }
  } by {
    listed_is_absent(dictionary, output, listed)
  }

  (output, lace.absent_patterns(stream))
}

fn is_refused(stream: [u8], max_bits: Size) -> Bool {
  _ = lace.decompress(stream, max_bits) catch _ { return true }
  false
}

// A stream is refused if any of its end is missing.
pub fn refuses_cut_stream(input: Bits, limit: PatternSize, max_bits: Size, size: Size) -> Bool {
  claim result

  stream = lace.compress(input, limit)
  if size >= stream.size { return true }

  // What's left still states the whole stream's size.
  proof envelope.cut_is_noticed(stream, size, :stream)
  is_refused(stream[..size], max_bits)
}

// A stream is refused if any one of its bytes has changed.
pub fn refuses_changed_byte(
  input: Bits,
  limit: PatternSize,
  max_bits: Size,
  at: Size,
  byte: u8,
) -> Bool {
  claim result

  var stream = lace.compress(input, limit)
  if at >= stream.size or stream[at] == byte { return true }
  proof envelope.changed_byte_is_noticed(stream, at, byte, :stream)
  stream[at] = byte
  is_refused(stream, max_bits)
}

// Makes an album of the first `made` pieces, and adds the others one by one. Each call has its own
// limit on the patterns' size, which is `limits[count]` if it leaves the album with `count` pieces.
//
// The laws that call this hold however many pieces were added. If `made` is `pieces.size`, none
// were, and the album is just what `make` gives.
fn grown(pieces: [Piece], made: Size, limits: [PatternSize]) -> List<u8> fails BadName | Refusal {
  require made <= pieces.size < limits.size
  claim if has_good_names(pieces) and total_bits(pieces) <= albums.max_total_bits { succeeds }
  claim if succeeds { is_album_of(result, pieces, limits[pieces.size]) }

  var stored = albums.make(pieces[..made], limits[made])
  for at in made..pieces.size {
    invariant is_album_of(stored, pieces[..at], limits[at])

    stored = albums.add(stored, pieces[at], albums.max_total_bits, limits[at + 1])
  }

  stored
}

// Each name gives back its own piece, bit for bit and at its exact length.
pub fn piece_comes_back(
  pieces: [Piece],
  made: Size,
  limits: [PatternSize],
  max_bits: Size,
  at: Size,
) -> Bits? fails BadName | Refusal {
  require made <= pieces.size < limits.size, at < pieces.size
  claim succeeds == (has_good_names(pieces) and total_bits(pieces) <= max_bits)
  claim if succeeds { result == some(pieces[at].bits) }

  albums.open(grown(pieces, made, limits), max_bits).piece(pieces[at].name)
}

// Any other name is unknown.
pub fn other_name_is_unknown(
  pieces: [Piece],
  made: Size,
  limits: [PatternSize],
  max_bits: Size,
  name: Str,
) -> Bits? fails BadName | Refusal {
  require made <= pieces.size < limits.size, pieces.all(piece => piece.name != name)
  claim succeeds == (has_good_names(pieces) and total_bits(pieces) <= max_bits)
  claim if succeeds { result is none }

  albums.open(grown(pieces, made, limits), max_bits).piece(name)
}

// The contents are each piece's name and length, in order, with the added pieces last.
pub fn lists_every_piece(
  pieces: [Piece],
  made: Size,
  limits: [PatternSize],
  max_bits: Size,
) -> List<Listing> fails BadName | Refusal {
  require made <= pieces.size < limits.size
  claim succeeds == (has_good_names(pieces) and total_bits(pieces) <= max_bits)
  claim if succeeds {
    result.size == pieces.size and every at in 0..pieces.size {
      result[at].name == pieces[at].name and result[at].size == pieces[at].bits.size
    }
  }

  albums.open(grown(pieces, made, limits), max_bits).contents()
}

proof fn every_listed_is_absent() {
  claim every dictionary: Trie, input: Bits, listed: Pattern {
    if model.is_sound(dictionary)
        and model.accepts(dictionary, input.digits())
        and dictionary.lists(listed.digits()) {
      is_absent(listed.digits(), input.digits())
    }
  } by {
    listed_is_absent(dictionary, input, listed)
  }

  claim every dictionary: Trie, listed: Pattern {
    if dictionary.lists(listed.digits()) { listed.size <= dictionary.depth }
  } by {
    trie.word_is_short(dictionary, listed.digits())
  }
}

// No album, even a forged one, lists a pattern that occurs in a piece that it gives.
pub fn piece_avoids_patterns(album: Album, name: Str) -> (Bits?, List<Pattern>) fails Refusal {
  claim if succeeds and result.0 is some(bits) {
    every listed in result.1 { is_absent(listed.digits(), bits.digits()) }
  }

  proof every_listed_is_absent()
  (album.piece(name), album.absent_patterns())
}

// No listed pattern is longer than the latest limit, or occurs in any piece, old or new.
pub fn album_lists_absent_patterns(
  pieces: [Piece],
  made: Size,
  limits: [PatternSize],
  max_bits: Size,
) -> List<Pattern> fails BadName | Refusal {
  require made <= pieces.size < limits.size
  claim succeeds == (has_good_names(pieces) and total_bits(pieces) <= max_bits)
  claim if succeeds {
    every listed in result {
      listed.size <= limits[pieces.size]
        and every piece in pieces { is_absent(listed.digits(), piece.bits.digits()) }
    }
  }

  proof every_listed_is_absent()
  albums.open(grown(pieces, made, limits), max_bits).absent_patterns()
}

// An album is never much longer than its pieces' bytes and names.
pub fn album_is_never_much_longer(pieces: [Piece], made: Size, limits: [PatternSize]) -> List<u8>
    fails BadName | Refusal {
  require made <= pieces.size < limits.size
  claim if succeeds {
    result.size <= pieces.sum(piece => piece.bits.bytes.size + piece.name.size + 24) + 40
  }

  stored = grown(pieces, made, limits)
  proof albums.album_is_small(stored, pieces)
  stored
}

fn is_refused_as_album(stored: [u8], max_bits: Size) -> Bool {
  _ = albums.open(stored, max_bits) catch _ { return true }
  false
}

// An album is refused if any of its end is missing, or if there's anything after it.
pub fn refuses_resized_album(
  pieces: [Piece],
  limit: PatternSize,
  max_bits: Size,
  size: Size,
  more: [u8],
) -> Bool fails BadName {
  claim if succeeds { result }

  stored = albums.make(pieces, limit)
  (size >= stored.size or is_refused_as_album(stored[..size], max_bits))
    and (more.is_empty() or is_refused_as_album(stored + more, max_bits))
}

// An album is refused if any one of its bytes has changed.
pub fn refuses_changed_album(
  pieces: [Piece],
  limit: PatternSize,
  max_bits: Size,
  at: Size,
  byte: u8,
) -> Bool fails BadName {
  claim if succeeds { result }

  var stored = albums.make(pieces, limit)
  if at >= stored.size or stored[at] == byte { return true }
  proof envelope.changed_byte_is_noticed(stored, at, byte, :album)
  stored[at] = byte
  is_refused_as_album(stored, max_bits)
}

// No bytes are accepted both as a stream and as an album.
pub fn kinds_are_apart(bytes: [u8], stream_limit: Size, album_limit: Size) -> Bool {
  claim result

  is_refused(bytes, stream_limit) or is_refused_as_album(bytes, album_limit)
}

// Instructions read back the same, and only an unknown character is refused.
pub fn instructions_come_back(instructions: Str) -> Text fails UnknownCharacter | UnfinishedMove {
  claim succeeds == are_letters(instructions.bytes)
  claim if succeeds { result == instructions }

  input = notation.to_bits(instructions)
  proof codes.letters_read_back(instructions.bytes)
  notation.to_text(input)
}

// So do any bits that `to_text` accepts.
pub fn bits_come_back(input: Bits) -> Bits? fails UnknownCharacter {
  claim succeeds and if result is some(again) { again == input }

  instructions = notation.to_text(input) catch _ { return none }
  proof codes.bits_read_back(input.digits())
  again = notation.to_bits(instructions)
  proof bit_string.equal_by_digits(again, input)
  again
}
