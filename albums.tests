import ./coder/samples { bits_of }
import ./notation

fn pieces_of(pairs: [(Text, Text)]) -> List<Piece> {
  pairs.map(((name, digits)) => Piece { name, bits: bits_of(digits) })
}

fn words_of(patterns: [Pattern]) -> List<Text> { patterns.map(absent => "{absent}") }

// Expects every piece to be listed and to come back, and returns the album's patterns.
fn round_trip(pieces: [Piece], limit: PatternSize = 56) -> List<Text> {
  album = open(make(pieces, limit))
  expect album.contents()
    == pieces.map(piece => Listing { name: piece.name, size: piece.bits.size })
  for piece in pieces { expect album.piece(piece.name) == piece.bits }
  words_of(album.absent_patterns())
}

test "a pattern may pay in two pieces where it wouldn't in either" {
  expect round_trip(pieces_of([("a", "00"), ("b", "00")])) == ["1"]
  expect lace.absent_patterns(lace.compress(bits_of("00"))).is_empty()
}

test "bits that run from one piece into the next are no occurrence" {
  pieces = pieces_of([("a", "0101010101"), ("b", "1010101010")])
  expect round_trip(pieces) == ["00", "11"]
  expect round_trip(pieces.reversed()) == ["00", "11"]
}

test "a pattern that occurs in any piece isn't listed" {
  pieces = pieces_of([("a", "0101010101"), ("b", "1010101010"), ("c", "11")])
  expect round_trip(pieces) == ["00", "011"]
  expect round_trip(pieces, 2) == ["00"]
  expect round_trip(pieces, 1).is_empty()
}

fn sampler() -> List<Piece> {
  edging = "CTC> CTC> CTC> TTP\nCTC< CTC< CTC< TTP\n".repeat(100)
  [
    Piece { name: "edging", bits: notation.to_bits(edging) },
    Piece { name: "blank", bits: bits_of("") },
    Piece { name: "rosé", bits: notation.to_bits("CTPCT> CTPCT\n") },
  ]
}

test "pieces are taken by name, in any order and more than once" {
  pieces = sampler()
  album = open(make(pieces))
  expect album.contents().map(listing => "{listing.name} {listing.size}")
    == ["edging 9800", "blank 0", "rosé 32"]
  for at in [2, 0, 1, 2] { expect album.piece(pieces[at].name) == pieces[at].bits }

  // The last of these is an e and then a combining accent.
  expect album.piece(each("Edging", "rose", "", "rose\u{301}")) is none
}

test "the pieces together may hold as many bits as the caller allows, and no more" {
  stored = make(sampler())
  expect open(stored, max_bits: 9832).contents().size == 3
  expect open(stored, max_bits: 9831) fails :too_large(9832)
}

fn named(names: [Text]) -> List<Piece> { names.map(name => Piece { name, bits: bits_of("1") }) }

test "the first bad name is refused, with its fault and position" {
  expect make(named(["a", "b", "a", ""])) fails BadName { fault: :repeated, position: 2 }
  expect make(named(["a", ""])) fails BadName { fault: :empty, position: 1 }
  expect make(named(["é".repeat(128)])) fails BadName { fault: :too_long, position: 0 }
  expect "{BadName { fault: :empty, position: 1 }}" == "the name of piece 1 is empty"
}

test "a name may have 255 bytes, and names are compared byte for byte" {
  expect round_trip(named(["x".repeat(255), "a", "A", "a ", "\u{0}", "é", "e\u{301}"])) == ["0"]
}

test "an album may have no pieces" {
  stored = make([])
  album = open(stored, max_bits: 0)
  expect stored.size <= 40 and album.contents().is_empty() and album.absent_patterns().is_empty()
  expect album.piece(each("", "a")) is none
}
