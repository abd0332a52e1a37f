// Compresses many named pieces under one antidictionary, so that each can be taken out by itself.
//
//     stored = albums.make([albums.Piece { name: "edging", bits }])
//     album = albums.open(stored, max_bits: 80_000_000)
//     edging = album.piece("edging") else panic("it was just put there")
//
// An album is an envelope (coder/envelope.stet) around this body:
//
//   the entries   each piece's name, size and kept bits, in the maker's order (coder/entries.stet)
//   the trie      the patterns (coder/trie.stet), padded with zeros to a whole byte
//
// Each piece is coded from the automaton's start, so none depends on another. The patterns have to
// pay their way, so the trie never takes more bytes than a bare root and all the pieces' bits
// would.

pub module

import parallel
import ./coder/automaton { Automaton }
import ./coder/encoder
import ./coder/entries { Entry }
import ./coder/envelope
import ./coder/pruning
import ./coder/search
import ./coder/survey { Survey }
import ./coder/trie { Trie }
import ./lace { Bits, Pattern, PatternSize, Refusal }

pub data Piece { name: Text, bits: Bits }

// The most bytes that a name can have.
pub const longest_name = entries.max_name_size

pub type NameFault = empty | too_long | repeated

// `position` is that of the first piece at fault, from 0.
pub data BadName { fault: NameFault, position: Size }

pub BadName is Shown {
  fn text(self) -> Text {
    match @fault {
      :empty => "the name of piece {@position} is empty"
      :too_long => "the name of piece {@position} has more than {longest_name} bytes"
      :repeated => "the name of piece {@position} is already that of an earlier piece"
    }
  }
}

// Returns an album that `open` can take each piece out of. A lower `max_pattern_size` is quicker,
// and usually saves less.
pub fn make(pieces: [Piece], max_pattern_size: PatternSize = lace.longest_pattern) -> List<u8>
    fails BadName {
  check_names(pieces)
  total = pieces.sum(piece => piece.bits.size)
  candidates = search.find_absent_from_all(
    pieces.map(piece => piece.bits),
    max_pattern_size,
    pruning.min_forced_bits(total),
  )

  dictionary = Trie.of(pruning.prune(candidates))
  if dictionary.depth > max_pattern_size { panic("the search found a pattern that's too long") }
  coder = Automaton.of(dictionary) else panic("the search found patterns that conflict")
  kept = parallel.map(pieces, piece => kept_bits(coder, piece.bits, max_pattern_size))
  if dictionary.stored.size + kept.sum(bits => bits.size) > trie.bits_per_node + total {
    panic("the patterns cost more than they save")
  }

  var listed = List<Entry>()
  for at, piece in pieces {
    listed.push(Entry { name: piece.name, size: piece.bits.size, kept: kept[at].bytes })
  }

  envelope.seal(entries.write(listed, dictionary.stored.bytes), :album)
}

fn check_names(pieces: [Piece]) fails BadName {
  var earlier = Set<Text>()
  for position, piece in pieces {
    if piece.name.is_empty() { fail BadName { fault: :empty, position } }
    if piece.name.size > longest_name { fail BadName { fault: :too_long, position } }
    if not earlier.add(piece.name) { fail BadName { fault: :repeated, position } }
  }
}

fn kept_bits(coder: Automaton, input: Bits, width: PatternSize) -> Bits {
  encoder.drop_forced(coder, Survey.of(input, width))
    else panic("the search found a pattern that occurs")
}

// An open album. It has its own copy of what it needs, and nothing that reads it can change it.
pub type Album { dictionary: Trie, coder: Automaton, pieces: Map<Text, Coded> }

type Coded { size: Size, kept: List<u8> }

// Opens an album without decoding any piece. `max_bits` limits all the pieces together, and so the
// memory for the patterns' tables, as it does in `lace.decompress`.
pub fn open(stored: [u8], max_bits: Size = lace.default_max_bits) -> Album fails Refusal {
  (listed, trie_bytes) = entries.read(envelope.open(stored, :album)) else fail :malformed
  total = total_size(listed) else fail :malformed
  if total > max_bits { fail :too_large(total) }

  // Without these, an album of a few bits could fill the memory with its kept bits or its tables.
  if listed.any(entry => entry.kept.size > entry.size.ceil_div(8)) { fail :malformed }
  if trie_bytes.size > (trie.bits_per_node + total).ceil_div(8) { fail :malformed }

  dictionary = lace.read_trie(trie_bytes)
  if dictionary.stored.bytes != trie_bytes { fail :malformed }
  coder = Automaton.of(dictionary) else fail :malformed

  // A repeated name would leave the map with fewer pieces than were listed.
  pieces = Map.of(listed, entry => (Text(entry.name), Coded { size: entry.size, kept: entry.kept }))
  if pieces.size < listed.size or pieces.has("") { fail :malformed }
  Album { dictionary, coder, pieces }
}

// Returns none if the total is too large to be a size.
fn total_size(listed: [Entry]) -> Size? {
  var total: Size = 0
  for entry in listed { total = try Size.of(total + entry.size) }
  total
}

// A piece's name, and its length in bits.
pub data Listing { name: Text, size: Size }

// Lists the pieces, in the order that `make` was given them.
pub fn Album.contents(self) -> List<Listing> {
  @pieces.map((name, coded) => Listing { name, size: coded.size })
}

// Returns the patterns that the album lists as absent from every piece, shortest first.
pub fn Album.absent_patterns(self) -> List<Pattern> { @dictionary.patterns() }

// Decodes one piece. Returns none if no piece has this name, and fails if the piece is malformed.
pub fn Album.piece(self, name: Str) -> Bits? fails Refusal {
  coded = try @pieces.get(name)
  bits = lace.restore(@coder, coded.kept, 0, coded.size) else fail :malformed
  bits
}
