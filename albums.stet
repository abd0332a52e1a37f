// Compresses many named pieces under one antidictionary, so that each can be taken out by itself.
//
//     stored = albums.make([albums.Piece { name: "edging", bits }])
//     album = albums.open(stored, max_bits: 80_000_000)
//     edging = album.piece("edging") else panic("it was just put there")
//
// An album is an envelope (coder/envelope.stet) around this body:
//
//   the entries   each piece's name, size and kept bits, in the maker's order (coder/entries.stet)
//   the trie      the patterns (coder/trie.stet), padded with zeros to a whole byte
//
// Each piece is coded from the automaton's start, so none depends on another. The patterns have to
// pay their way, so the trie never takes more bytes than a bare root and all the pieces' bits
// would.

pub module

part proofs/albums

import parallel
import ./coder/automaton { Automaton }
import ./coder/codebook { Codebook }
import ./coder/entries { Entry, Named, Outline }
import ./coder/envelope
import ./coder/format
import ./coder/model
import ./coder/pruning
import ./coder/search
import ./coder/survey { Survey }
import ./coder/trie { Trie }
import ./lace { Bits, Pattern, PatternSize, Refusal }

pub data Piece { name: Text, bits: Bits }

// The most bytes that a name can have.
pub const longest_name = entries.max_name_size

// The pieces' total has to fit in a Size. No memory could hold this many bits, so only a forged
// album can state more.
internal const max_total_bits = Size.largest()

pub type NameFault = empty | too_long | repeated

// `position` is that of the first piece at fault, from 0.
pub data BadName { fault: NameFault, position: Size }

pub BadName is Shown {
  fn text(self) -> Text {
    match @fault {
      :empty => "the name of piece {@position} is empty"
      :too_long => "the name of piece {@position} has more than {longest_name} bytes"
      :repeated => "the name of piece {@position} is already that of an earlier piece"
    }
  }
}

// Returns an album that `open` can take each piece out of. A lower `max_pattern_size` is quicker,
// and usually saves less.
pub fn make(pieces: [Piece], max_pattern_size: PatternSize = lace.longest_pattern) -> List<u8>
    fails BadName {
  claim succeeds == has_good_names(pieces)
  claim if fails BadName(bad) { bad.is_first_in(pieces) }
  claim if succeeds {
    result.size <= pieces.sum(piece => piece.bits.bytes.size + piece.name.size + 24) + 40
  }

  claim if succeeds { is_album_of(result, pieces, max_pattern_size) }

  check_names(pieces)
  total = pieces.sum(piece => piece.bits.size)
  candidates = search.find_absent_from_all(
    pieces.map(piece => piece.bits),
    max_pattern_size,
    pruning.min_forced_bits(total),
  )

  book = Codebook.choose(candidates, max_pattern_size)
  kept = parallel.map(pieces, piece => book.encode(Survey.of(piece.bits, max_pattern_size)))
  book.check_cost(kept.sum(bits => bits.size), total)

  dictionary = book.dictionary
  var listed = List<Named>()
  spec all_kept = kept
  for at, bits in take kept {
    // The prover can do without this, but only after a long search.
    invariant listed.size == at
      and every done in 0..at { is_entry_of(listed[done], dictionary, pieces[done]) }

    listed.push((pieces[at].name, Entry { size: pieces[at].bits.size, kept: bits.bytes }))
  }

  stored = seal(listed, dictionary)
  proof {
    prove pays(dictionary, pieces) by { kept_sizes_add_up(dictionary, pieces, all_kept) }
    entries.overhead_is_small(listed, dictionary.stored.bytes)
    padding_is_small(dictionary, pieces, listed)

    // These are the dictionary and the entries that the claim says there are.
    prove stands_for(stored, dictionary, listed, pieces)
  }

  stored
}

fn seal(listed: [Named], dictionary: Trie) -> List<u8> {
  envelope.seal(entries.write(listed, dictionary.stored.bytes), :album)
}

fn check_names(pieces: [Piece]) fails BadName {
  claim succeeds == has_good_names(pieces)
  claim if fails BadName(bad) { bad.is_first_in(pieces) }

  var earlier = Set<Str>()
  for position, piece in pieces {
    invariant every name in earlier {
      any at in 0..position { pieces[at].name == name }
    }

    check_name(piece.name, position, is_repeated: not earlier.add(piece.name))
  }
}

fn check_name(name: Str, position: Size, is_repeated: Bool) fails BadName {
  if name.is_empty() { fail BadName { fault: :empty, position } }
  if name.size > longest_name { fail BadName { fault: :too_long, position } }
  if is_repeated { fail BadName { fault: :repeated, position } }
}

// An open album. It has its own copy of what it needs, and nothing that reads it can change it.
// `total` is how many bits its pieces have in all.
pub type Album { book: Codebook, pieces: Map<Text, Entry>, total: Size }

// Opens an album without decoding any piece. `max_bits` limits all the pieces together, and so the
// memory for the patterns' tables, as it does in `lace.decompress`. For bytes that you don't trust,
// always pass a low one.
pub fn open(stored: [u8], max_bits: Size = lace.default_max_bits) -> Album fails Refusal {
  claim if not envelope.is_intact(stored, :album) { fails }
  claim if succeeds { result.pieces.values().sum(entry => entry.size) <= max_bits }
  claim never panics
  claim terminates

  // As in `lace.decompress`, the caller's limit covers the trie, give or take the root and padding.
  claim before Automaton.of(found) { found.stored.size <= max_bits + 9 }

  claim every dictionary: Trie, listed: [Named], pieces: [Piece] {
    if stands_for(stored, dictionary, listed, pieces) {
      if total_bits(pieces) <= max_bits {
        succeeds
          and result.book.dictionary == dictionary
          and result.holds(pieces)
          and result.total == total_bits(pieces)
      } else {
        fails :too_large(total) and total == total_bits(pieces)
      }
    }
  }

  // Nothing is copied until the outline has shown that it's within the limit.
  body = envelope.open(stored, :album)
  Outline { total, is_swollen, rest: trie_bytes } = entries.outline(body) else fail :malformed
  if total > max_bits { fail :too_large(total) }

  // Without these, an album of a few bits could fill the memory with its kept bits or its tables.
  if is_swollen or not codebook.is_within_budget(trie_bytes, total) { fail :malformed }

  dictionary = codebook.read_trie(trie_bytes)
  if dictionary.stored.bytes != trie_bytes { fail :malformed }
  book = Codebook.of(dictionary) else fail :malformed

  pieces = entries.read(body) else fail :malformed
  if pieces.has("") { fail :malformed }
  Album { book, pieces, total }
}

// A piece's name, and its length in bits.
pub data Listing { name: Text, size: Size }

// Lists the pieces, in the order that `make` and then `add` were given them.
pub fn Album.contents(self) -> List<Listing> {
  claim never panics
  claim terminates
  claim every pieces: [Piece] {
    if @holds(pieces) {
      result.size == pieces.size and every at in 0..pieces.size {
        result[at].name == pieces[at].name and result[at].size == pieces[at].bits.size
      }
    }
  }

  @pieces.map((name, entry) => Listing { name, size: entry.size })
}

// Returns the patterns that the album lists as absent from every piece, shortest first.
pub fn Album.absent_patterns(self) -> List<Pattern> {
  claim never panics
  claim terminates
  claim every listed in result { @book.dictionary.lists(listed.digits()) }
  claim every word: [Bool] {
    if @book.dictionary.lists(word) {
      any listed in result { listed.digits() == word }
    }
  }

  @book.dictionary.patterns()
}

// Decodes one piece. Returns none if no piece has this name, and fails if the piece is malformed.
pub fn Album.piece(self, name: Str) -> Bits? fails Refusal {
  claim if fails { fails :malformed }
  claim (succeeds and result is none) == not @pieces.has(name)
  claim if succeeds and result is some(bits) { @has(name, bits) }
  claim every bits: Bits {
    if @has(name, bits) { succeeds and result == some(bits) }
  }

  claim never panics
  claim terminates

  @decode(try @pieces.get(name))
}

fn Album.decode(self, entry: Entry) -> Bits fails Refusal {
  @book.restore(entry.kept, 0, entry.size) else fail :malformed
}

// Returns an album of the old pieces and then this one. `max_bits` limits all the pieces together,
// including the new one. For bytes that you don't trust, always pass a low one, since adding can
// take some 100 bytes for each bit that's allowed.
//
// If the album has patterns, and none of them occurs in the piece or is longer than
// `max_pattern_size`, they all stay and no old piece is decoded. Otherwise the album is made afresh
// under that limit, which takes the time and memory that `make` does.
pub fn add(
  stored: [u8],
  piece: Piece,
  max_bits: Size = lace.default_max_bits,
  max_pattern_size: PatternSize = lace.longest_pattern,
) -> List<u8> fails Refusal | BadName {
  spec size = piece.bits.size
  claim if not envelope.is_intact(stored, :album) { fails Refusal(_) }

  // The result is an album of its pieces as one from `make` is, so this holds for the next call
  // too.
  claim every pieces: [Piece] {
    if is_album_of(stored, pieces, lace.longest_pattern) {
      if total_bits(pieces) > max_bits {
        fails Refusal(:too_large(total)) and total == total_bits(pieces)
      } else if not has_good_names(pieces + [piece]) {
        fails BadName(bad) and bad.is_first_in(pieces + [piece])
      } else if total_bits(pieces) + size > max_total_bits {
        fails Refusal(:malformed)
      } else if total_bits(pieces) + size > max_bits {
        fails Refusal(:too_large(total)) and total == total_bits(pieces) + size
      } else {
        succeeds and is_album_of(result, pieces + [piece], max_pattern_size)
      }
    }
  }

  // Either all the patterns stay, or the result is just what `make` gives. A trie whose depth is 0
  // has none to keep.
  claim every dictionary: Trie, listed: [Named], pieces: [Piece], all: [Piece] {
    if stands_for(stored, dictionary, listed, pieces)
        and pays(dictionary, pieces)
        and all == pieces + [piece]
        and succeeds {
      (0 < dictionary.depth <= max_pattern_size and has_patterns(result, dictionary, all))
        or result == make(all, max_pattern_size)
    }
  }

  album = open(stored, max_bits)
  check_name(piece.name, album.pieces.size, is_repeated: album.pieces.has(piece.name))
  total = Size.of(album.total + piece.bits.size) else fail Refusal.malformed
  if total > max_bits { fail Refusal.too_large(total) }

  if album.book.dictionary.lists_any()
      and album.book.dictionary.depth <= max_pattern_size
      and album.book.try_encode(Survey.of(piece.bits, max_pattern_size)) is some(kept) {
    return album.followed_by((piece.name, Entry { size: piece.bits.size, kept: kept.bytes }))
  }

  var pieces = album.unpack()
  pieces.push(piece)
  make(pieces, max_pattern_size)
}

// Returns the stored form of the album as it is, with one more entry.
fn Album.followed_by(take self, take added: Named) -> List<u8> {
  claim every pieces: [Piece], piece: Piece {
    if @holds(pieces)
        and is_entry_of(added, @book.dictionary, piece)
        and has_good_names(pieces + [piece])
        and pays(@book.dictionary, pieces)
        and total_bits(pieces + [piece]) <= max_total_bits {
      is_album_of(result, pieces + [piece], @book.dictionary.depth)
        and has_patterns(result, @book.dictionary, pieces + [piece])
    }
  }

  var listed = (take @pieces).into_list()
  listed.push(added)
  seal(listed, @book.dictionary)
}

// This takes the album, so that its tables are freed before those of the next one are built.
fn Album.unpack(take self) -> List<Piece> fails Refusal {
  claim every held: [Piece] {
    if @holds(held) { succeeds and result == held }
  }

  @pieces.map((name, entry) => Piece { name, bits: @decode(entry) })
}
