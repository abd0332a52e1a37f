// The helpers come first, and then the tests of making, opening and adding.

import codec
import random
import sim
import ./bench/pieces as lace_pieces
import ./coder/samples {
  all_digits, bits_of, cut_up, full_trie, noise_digits, repeating_digits, wordy_digits,
}
import ./notation
import ./plain { plain_added, plain_album }

// ---- Pieces and albums to test with

fn piece_of(name: Str, digits: Str) -> Piece { Piece { name, bits: bits_of(digits) } }

// Returns a piece for each string of digits, named by its position.
fn numbered(texts: [Text]) -> List<Piece> {
  List.filled_by(texts.size, at => piece_of("{at}", texts[at]))
}

fn alternating() -> List<Piece> { [piece_of("a", "0101010101"), piece_of("b", "1010101010")] }

fn sampler() -> List<Piece> {
  edging = "CTC> CTC> CTC> TTP\nCTC< CTC< CTC< TTP\n".repeat(100)
  [
    Piece { name: "edging", bits: notation.to_bits(edging) },
    piece_of("blank", ""),
    Piece { name: "rosé", bits: notation.to_bits("CTPCT> CTPCT\n") },
  ]
}

// Returns an album with a good checksum. Each piece has a name, a size and its kept digits.
fn forged(pieces: [(Text, Size, Text)], trie_digits: Str) -> List<u8> {
  listed = pieces.map(((name, size, kept)) => (name, Entry { size, kept: bits_of(kept).bytes }))
  envelope.seal(entries.write(listed, bits_of(trie_digits.replace(" ", "")).bytes), :album)
}

// Returns the bytes of an album of numbered pieces, as the plain version has coded them.
fn stored_plainly(texts: [Text], coded: (Text, List<Text>)) -> List<u8> {
  (trie_digits, kept) = coded
  listed = List.filled_by(texts.size, at => (Text("{at}"), Size(texts[at].size), kept[at]))
  forged(listed, trie_digits)
}

// The checksum stops random damage before it reaches the reader, so this seals it in.
fn tampered(seed: u32, flips: [u16]) -> List<u8> {
  var body = copy envelope.open(make(numbered(cut_up(wordy_digits(seed, 600), seed))), :album)
  for flip in flips.first_items(3) { body[flip / 8 % body.size] ^= u8(1) << (flip % 8) }
  envelope.seal(body, :album)
}

// Returns the bytes cut short, with a byte added and with a bit changed, and then an empty body
// under the right size and checksum.
fn damaged(bytes: [u8], kind: envelope.Kind) -> List<List<u8>> {
  (most, last) = (bytes[..bytes.size - 1], bytes[bytes.size - 1])
  [most.list(), bytes + [u8(0)], most + [last ^ 1], envelope.seal("", kind)]
}

// ---- Reading and checking albums

fn words_of(patterns: [Pattern]) -> List<Text> { patterns.map(absent => "{absent}") }

fn take_all(stored: [u8], max_bits: Size) -> List<Piece> {
  album = open(stored, max_bits)
  album.contents().map(listing => {
    Piece { name: listing.name, bits: album.piece(listing.name) else panic("it's listed") }
  })
}

// Returns the words that a call's failure prints as.
fn refusal_of<T>(call: fn() -> T fails Refusal | BadName) -> Text {
  _ = call() catch failure { return "{failure}" }
  "no refusal"
}

// Expects every piece to be listed and to come back, and returns the album's patterns.
fn read_back(stored: [u8], pieces: [Piece]) -> List<Text> {
  album = open(stored)
  expect album.contents()
    == pieces.map(piece => Listing { name: piece.name, size: piece.bits.size })
  for piece in pieces { expect album.piece(piece.name) == piece.bits }
  words_of(album.absent_patterns())
}

fn round_trip(pieces: [Piece], limit: PatternSize = 56) -> List<Text> {
  read_back(make(pieces, limit), pieces)
}

// The patterns and the size in bytes of an album that has been added to.
data Grown { words: List<Text>, size: Size }

// Adds a piece to an album of the others, and expects them all back.
fn after_adding(pieces: [Piece], piece: Piece, limit: PatternSize = 56) -> Grown {
  stored = add(make(pieces), piece, max_pattern_size: limit)
  Grown { words: read_back(stored, pieces + [piece]), size: stored.size }
}

// Expects the album to be refused if it's cut anywhere, has a byte after it or has any byte
// changed.
fn expect_damage_refused(stored: [u8]) {
  for size in 0..stored.size { expect open(stored[..size]) fails :truncated }
  for byte in 0..256 { expect open(stored + [u8(byte)]) fails :trailing_bytes }
  for at in 0..stored.size {
    for change in 1..256 {
      var damaged = copy stored
      damaged[at] ^= u8(change)
      if at < 12 { expect open(damaged) fails _ } else { expect open(damaged) fails :bad_checksum }
    }
  }
}

fn expect_as_plain(texts: [Text], limit: PatternSize) {
  expect make(numbered(texts), limit) == stored_plainly(texts, plain_album(texts, limit))
  _ = round_trip(numbered(texts), limit)
}

// Makes an album of the first `made` texts, and adds the others one by one.
fn expect_added_as_plain(texts: [Text], made: Size, limit: PatternSize, adding: PatternSize = 56) {
  pieces = numbered(texts)
  var stored = make(pieces[..made], limit), words = read_back(stored, pieces[..made])
  for count in made + 1..=texts.size {
    stored = add(stored, pieces[count - 1], max_pattern_size: adding)
    expect stored == stored_plainly(texts[..count], plain_added(texts[..count], words, adding))
    words = read_back(stored, pieces[..count])
  }
}

// Expects `add` to refuse the album as `open` does, or for a piece that can't be taken. Otherwise
// it has to keep the patterns or make the album afresh, and change no old piece.
fn expect_safe_to_add(stored: [u8], piece: Piece, limit: PatternSize) {
  before = open(stored, max_bits: 20_000) catch reason {
    expect add(stored, piece, 20_000, limit) fails Refusal(refusal) and refusal == reason
    return
  }

  grown = add(stored, piece, max_pattern_size: limit) catch :malformed {
    expect take_all(stored, 20_000) fails :malformed
    return
  }

  after = open(grown)
  expect after.contents()
    == before.contents() + [Listing { name: piece.name, size: piece.bits.size }]
  expect after.piece(piece.name) == piece.bits
  words = words_of(before.absent_patterns())
  if words.is_empty() or words.any(word => "{piece.bits}".contains(word) or word.size > limit) {
    expect grown == make(take_all(stored, 20_000) + [piece], limit)
  } else {
    expect words_of(after.absent_patterns()) == words
  }

  for listing in before.contents() {
    bits = before.piece(listing.name) catch :malformed {
      expect after.piece(listing.name) fails :malformed
      continue
    }

    expect after.piece(listing.name) == bits
  }
}

// ---- Making an album

test "the body, worked by hand" {
  // Only each piece's first bit is kept.
  expect make(alternating()) == forged([("a", 10, "0"), ("b", 10, "1")], "11 10 01 00 00")
}

test "a pattern may pay in two pieces where it wouldn't in either" {
  expect round_trip([piece_of("a", "00"), piece_of("b", "00")]) == ["1"]
  expect lace.absent_patterns(lace.compress(bits_of("00"))).is_empty()
}

test "bits that run from one piece into the next are no occurrence" {
  pieces = alternating()
  expect round_trip(pieces) == ["00", "11"]
  expect round_trip(pieces.reversed()) == ["00", "11"]
}

test "a pattern that occurs in any piece isn't listed" {
  pieces = alternating() + [piece_of("c", "11")]
  expect round_trip(pieces) == ["00", "011"]
  expect round_trip(pieces, 2) == ["00"]
  expect round_trip(pieces, 1).is_empty()
}

test "the first bad name is refused, with its fault and position" {
  (a, b, nameless) = (piece_of("a", "1"), piece_of("b", "1"), piece_of("", "1"))
  expect make([a, b, a, nameless]) fails BadName { fault: :repeated, position: 2 }
  expect make([a, nameless]) fails BadName { fault: :empty, position: 1 }
  expect make([piece_of("é".repeat(128), "1")]) fails BadName { fault: :too_long, position: 0 }
}

test "a bad name's failure prints its fault and position" {
  (a, b) = (piece_of("a", "1"), piece_of("b", "1"))
  expect refusal_of(() => make([a, piece_of("", "1")])) == "the name of piece 1 is empty"
  expect refusal_of(() => make([a, b, a]))
    == "the name of piece 2 is already that of an earlier piece"
  expect refusal_of(() => make([piece_of("x".repeat(256), "1")]))
    == "the name of piece 0 has more than 255 bytes"
}

test "a name may have 255 bytes, and names are compared byte for byte" {
  names: List<Text> = ["x".repeat(255), "a", "A", "a ", "\u{0}", "é", "e\u{301}"]
  expect round_trip(names.map(name => piece_of(name, "1"))) == ["0"]
}

test "an album may have no pieces" {
  stored = make([])
  album = open(stored, max_bits: 0)
  expect stored.size <= 40 and album.contents().is_empty() and album.absent_patterns().is_empty()
  expect album.piece(each("", "a")) is none
}

test "short pieces give the plain version's album" (seed: u32, size: u16, limit: PatternSize) {
  expect_as_plain(cut_up(wordy_digits(seed, size % 1000), seed), limit)
}

test "pieces that repeat, among others, give the plain version's album" {
  seed = u32(each(0..6))
  digits = repeating_digits(seed)
  expect_as_plain([digits[..30], digits, "", digits[7..1500], wordy_digits(seed, 90)], each(9, 56))
}

test "motifs and a strip give the plain version's album" {
  set_time_limit(120s)
  var rng = random.new(1)
  texts = [2, 12, 300, 1, 12].map(rows => {
    "{notation.to_bits(lace_pieces.rows(edit rng, rows, is_mixed: false))}"
  })

  expect_as_plain(texts, 56)
}

test "the pieces' order never changes the patterns" (seed: u32, limit: PatternSize) {
  var rng = random.new(seed), pieces = numbered(cut_up(wordy_digits(seed, 3000), seed))
  words = round_trip(pieces, limit)
  rng.shuffle(edit pieces)
  expect round_trip(pieces, limit) == words
}

test "an album of one piece lists what its stream does" (seed: u32, size: u16, limit: PatternSize) {
  digits = each(wordy_digits(seed, size % 8), wordy_digits(seed, size), repeating_digits(seed))
  expect round_trip(numbered([digits]), limit)
    == words_of(lace.absent_patterns(lace.compress(bits_of(digits), limit)))
}

test "any pieces come back, avoid the patterns and fit the bound" (
  contents: List<(List<u8>, u8)>,
  limit: PatternSize,
) {
  texts =
    contents.map(((bytes, spare)) => { "{Bits.first(bytes, max(8 * bytes.size - spare % 8, 0))}" })

  pieces = numbered(texts)
  for word in round_trip(pieces, limit) { expect texts.all(digits => not digits.contains(word)) }
  expect make(pieces, limit).size
    <= pieces.sum(piece => piece.bits.bytes.size + piece.name.size + 24) + 40
}

// ---- Opening an album, and taking its pieces

test "pieces are taken by name, in any order and more than once" {
  pieces = sampler()
  album = open(make(pieces))
  expect album.contents().map(listing => "{listing.name} {listing.size}")
    == ["edging 9800", "blank 0", "rosé 32"]
  for at in [2, 0, 1, 2] { expect album.piece(pieces[at].name) == pieces[at].bits }

  // The last of these is an e and then a combining accent.
  expect album.piece(each("Edging", "rose", "", "x".repeat(256), "rose\u{301}")) is none
}

test "the pieces together may hold as many bits as the caller allows, and no more" {
  stored = make(sampler())
  expect open(stored, max_bits: 9832).contents().size == 3
  expect open(stored, max_bits: 9831) fails :too_large(9832)
}

test "taking a piece takes no more memory when there are many others" {
  allocated = [2, 2000].map(count => {
    album = open(make(numbered(List.filled(count, "0010111".repeat(40)))))
    sim.bytes_allocated(() => { _ = album.piece("1") })
  })

  expect allocated[0] == allocated[1]
}

// ---- Damaged and forged albums

test "an album that's cut short, added to or changed in any byte is refused" {
  expect_damage_refused(make(sampler()))
}

test "an album isn't a stream, and a stream isn't an album" {
  pieces = sampler()
  expect lace.decompress(make(pieces)) fails :not_a_stream
  expect lace.absent_patterns(make(pieces)) fails :not_a_stream
  expect open(lace.compress(pieces[0].bits)) fails :not_an_album
}

test "the shortest bytes are cut short, unless they already start wrongly" {
  (bytes, as_stream, as_album): (Str, Refusal, Refusal) = each(
    ("", :truncated, :truncated),
    ("L", :truncated, :not_an_album),
    ("A", :not_a_stream, :truncated),
  )

  expect refusal_of(() => lace.decompress(bytes)) == "{as_stream}"
  expect refusal_of(() => lace.absent_patterns(bytes)) == "{as_stream}"
  expect refusal_of(() => open(bytes)) == "{as_album}"
  expect refusal_of(() => add(bytes, piece_of("c", "01"))) == "{as_album}"
}

test "albums and streams are refused in the same words" {
  words: List<Text> = [
    "the data is cut short",
    "the data has extra bytes after its end",
    "the data fails its checksum",
    "the data passes its checksum, but its contents are malformed",
  ]

  (stored, stream) = (make(alternating()), lace.compress(bits_of("01".repeat(13))))
  piece = piece_of("c", "010101")
  expect damaged(stored, :album).map(bytes => refusal_of(() => open(bytes))) == words
  expect damaged(stored, :album).map(bytes => refusal_of(() => add(bytes, piece, 26))) == words
  expect damaged(stream, :stream).map(bytes => refusal_of(() => lace.decompress(bytes))) == words

  too_large = "the total is 26 bits, which is more than max_bits allows"
  expect refusal_of(() => add(stored, piece, 25)) == too_large
  expect refusal_of(() => lace.decompress(stream, 25)) == too_large
  expect refusal_of(() => add(stream, piece, 26)) == "this isn't a lace album"
  expect refusal_of(() => lace.decompress(stored)) == "this isn't a compressed lace stream"
}

test "a good checksum doesn't excuse a bad name or a bad trie" {
  expect open(forged([("a", 20, "0"), ("b", 0, "")], "01 00")).contents().size == 2

  expect open(forged([("a", 20, "0"), ("a", 0, "")], "01 00")) fails :malformed
  expect open(forged([("a", 20, "0"), ("", 0, "")], "01 00")) fails :malformed
  expect open(envelope.seal([1, 1, 0xff, 0, 0, 0], :album)) fails :malformed  // It isn't UTF-8.
  expect open(envelope.seal("", :album)) fails :malformed

  // The trie is missing, is cut short, forbids both bits, or has a bit or a byte after it.
  trie_digits = each("", "11 11 11 11", "11 00 00", "01 00 1", "01 00 0000 00000000")
  expect open(forged([("a", 20, "0")], trie_digits)) fails :malformed
}

test "a piece whose kept bits don't fit its size is refused when it's taken" {
  // A piece keeps just its first bit. These run out, leave a bit over, and leave a byte over.
  kept = each("", "11", "100000000")
  album = open(forged([("bad", 10, kept), ("good", 4, "1")], "11 10 01 00 00"))
  expect album.piece("bad") fails :malformed
  expect album.piece("good") == bits_of("1010")
}

test "opening tests the total before it looks at the names, the kept bits or the trie" {
  (name, kept, trie_digits) =
    each(("a", "", "00"), ("", "", "00"), ("b", "0".repeat(9), "00"), ("b", "", ""))
  stored = forged([("a", 20, "0"), (name, 6, kept)], trie_digits)
  expect open(stored, max_bits: 25) fails :too_large(26)
  expect open(stored, max_bits: 26) fails :malformed
}

test "a few bytes can't fill the memory of a caller who gave no limit" {
  half = lace.default_max_bits / 2
  expect open(forged([("a", half, ""), ("b", half, "")], "01 00")).contents().size == 2
  expect open(forged([("a", half, ""), ("b", half + 1, "")], "01 00")) fails :too_large(_)
  expect open(forged([("a", 1 << 56, ""), ("b", 1, "")], "01 00"), 1 << 56) fails :malformed
}

test "a piece may take as many bytes as it has, and the trie as many as they all do" {
  expect open(forged([("a", 9, "000000000")], "00")).piece("a") == bits_of("000000000")
  expect open(forged([("a", 8, "000000000")], "00")) fails :malformed
  expect open(forged([("a", 4, ""), ("b", 3, "")], "11 10 01 00 00")).contents().size == 2
  expect open(forged([("a", 3, ""), ("b", 3, "")], "11 10 01 00 00")) fails :malformed
}

test "a forged album is refused, or its pieces avoid its patterns" (seed: u32, flips: List<u16>) {
  album = open(tampered(seed, flips), max_bits: 20_000) catch e {
    expect e is :malformed | :too_large(_)
    return
  }

  words = words_of(album.absent_patterns())
  for listing in album.contents() {
    found = album.piece(listing.name) catch :malformed { continue }
    expect found is some(bits)
      and bits.size == listing.size
      and words.all(word => not "{bits}".contains(word))
  }
}

// Each of these parts of an album may be far larger than the others.
test "max_bits limits the memory that any album takes, but for its names" (
  seed: u32,
  size: u16,
  context_size: u8,
) {
  stated_size = each(Int(size % 64), Int(size))
  trie_digits = each("00", "01 01 00", full_trie(context_size % 14))
  kept = noise_digits(seed, each(0, stated_size / 2, stated_size, 50_000))
  blanks = List.filled_by(each(0, 100), at => (Text("{at}"), Size(0), Text("")))
  stored = forged(blanks + [("a", stated_size, kept)], trie_digits)
  for max_bits in [0, stated_size] {
    allocated = sim.bytes_allocated(() => {
      _ = take_all(stored, max_bits) catch _ {}
    })

    expect allocated <= 4096 + 64 * max_bits + 400 * blanks.size
  }
}

// ---- Adding a piece

test "an added piece is coded with the album's patterns" {
  expect after_adding(alternating(), piece_of("c", "010101")).words == ["00", "11"]
  expect add(make(alternating()), piece_of("c", "010101"))
    == forged([("a", 10, "0"), ("b", 10, "1"), ("c", 6, "0")], "11 10 01 00 00")
}

test "adding looks for no new patterns if the album's own suit the piece" {
  (first, second) = (piece_of("a", "0101010101"), piece_of("b", "01".repeat(10)))
  expect after_adding([first], second).words == ["00"]
  expect round_trip([first, second]) == ["00", "11"]
}

test "adding makes an album afresh if it lists no pattern" {
  (first, second) = (piece_of("a", "00"), piece_of("b", "00"))
  expect round_trip([first]).is_empty()
  expect after_adding([first], second) == Grown { words: ["1"], size: 26 }
}

test "adding makes an album afresh if one of its patterns occurs in the new piece" {
  (first, second) = (piece_of("a", "0".repeat(40)), piece_of("b", "1"))
  expect round_trip([first]) == ["1"]
  expect after_adding([first], second) == Grown { words: ["01"], size: 28 }
}

test "an album is made afresh under the limit that's given for adding" {
  (pieces, piece) = ([piece_of("a", "0".repeat(40))], piece_of("b", "1"))
  expect after_adding(pieces, piece, limit: 2) == Grown { words: ["01"], size: 28 }
  expect after_adding(pieces, piece, limit: 1) == Grown { words: [], size: 32 }
}

test "an album's patterns only stay if they're within the limit that's given for adding" {
  (pieces, piece) = (alternating(), piece_of("c", "010101"))
  expect after_adding(pieces, piece, limit: 2) == Grown { words: ["00", "11"], size: 34 }
  expect after_adding(pieces, piece, limit: 1) == Grown { words: [], size: 35 }
}

test "an album doesn't record the limit that it was made with" {
  (pieces, blank) = (alternating() + [piece_of("c", "11")], piece_of("d", ""))
  (making, before, adding, after, size): (Int, List<Text>, Int, List<Text>, Size) = each(
    (1, [], 56, ["00", "011"], 38),
    (56, ["00", "011"], 2, ["00"], 37),
    (2, ["00"], 56, ["00"], 37),
  )

  stored = make(pieces, making)
  expect read_back(stored, pieces) == before
  grown = add(stored, blank, max_pattern_size: adding)
  expect read_back(grown, pieces + [blank]) == after and grown.size == size
}

test "an album that was added to knows no other name, and is refused if it's cut or changed" {
  stored = add(make(alternating() + [piece_of("c", "11")], 1), piece_of("d", ""))
  expect stored.size == 38
  for name in ["e", "D", ""] { expect open(stored).piece(name) is none }
  expect_damage_refused(stored)
}

test "by default, adding keeps or finds a pattern of the greatest size" {
  (digits, longest) = (("0".repeat(55) + "1").repeat(200), "0".repeat(56))
  (piece, blank) = (piece_of("a", digits), piece_of("b", ""))
  expect read_back(add(make([piece]), blank), [piece, blank]).has(longest)
  expect read_back(add(make([]), piece), [piece]).has(longest)
  expect not after_adding([piece], blank, limit: 55).words.has(longest)
}

test "an album of no pieces can be added to, and so can the result" {
  pieces = sampler()[1..].list()
  expect read_back(add(add(make([]), pieces[0]), pieces[1]), pieces).is_empty()
}

test "no pattern that occurs in the new piece is still listed" {
  expect after_adding(alternating(), piece_of("c", "11")).words == ["00", "011"]
  expect after_adding(alternating(), piece_of("c", "010100")).words == ["11"]
  expect after_adding(alternating(), piece_of("c", "0011")).words == ["100", "1011"]
}

test "adding gives the plain version's album when a pattern that shared a node occurs" {
  // Here 101 only pays by sharing a node with 11. It forces five bits, and by itself it costs six.
  first = "001".repeat(6)
  expect round_trip(numbered([first])) == ["11", "101"]
  expect_added_as_plain([first, each("11", "1100", "1100100")], 1, 56)
}

test "adding short pieces gives the plain version's album" (
  seed: u32,
  other_seed: u32,
  size: u8,
  limit: PatternSize,
  other_limit: PatternSize,
) {
  alike = cut_up(wordy_digits(seed, 1000), seed)
  others = [wordy_digits(other_seed, size % 12), wordy_digits(other_seed, size)]
  expect_added_as_plain(alike + others, alike.size - 2, limit, each(56, limit, other_limit))
}

test "adding lace, with or without a stray move, gives the plain version's album" {
  set_time_limit(120s)
  var rng = random.new(1)
  rows = [60, 12, 200].map(count => lace_pieces.rows(edit rng, count, is_mixed: false))
  half = each(rows[1], rows[1].repeat(5), rows[2])
  texts = [rows[0].repeat(2), "{half}{each("", "PP")}{half}"]
  expect_added_as_plain(texts.map(text => "{notation.to_bits(text)}"), 1, 56)
}

test "an added piece is coded the same under any limit that the patterns are within" (
  seed: u32,
  limit: PatternSize,
) {
  digits = each(wordy_digits(seed, 34_000), repeating_digits(seed))
  (stored, piece) = (make([piece_of("a", digits)], limit), piece_of("b", digits))
  words = words_of(open(stored).absent_patterns())
  if words.is_empty() { return }
  expect add(stored, piece, max_pattern_size: words[words.size - 1].size) == add(stored, piece)
}

test "adding a piece that has none of the patterns unpacks no other" {
  stored = forged([("a", 1 << 30, "")], "01 00")
  expect sim.bytes_allocated(() => { _ = add(stored, piece_of("b", "000")) }) <= 4096
}

// ---- What adding refuses, and adding to forged albums

test "an added piece's name is checked as in making an album" {
  stored = make(alternating())
  expect add(stored, piece_of("a", "01")) fails BadName { fault: :repeated, position: 2 }
  expect add(stored, piece_of("", "01")) fails BadName { fault: :empty, position: 2 }
  expect add(stored, piece_of("é".repeat(128), "01")) fails BadName {
    fault: :too_long,
    position: 2,
  }

  expect after_adding(alternating(), piece_of(each("A", "x".repeat(255)), "01")).words
    == ["00", "11"]
}

test "adding tests the old pieces' total, then the name, and then the new total" {
  (stored, piece) = (make(alternating()), piece_of("c", each("010101", "001100")))
  expect add(stored, piece, max_bits: 26) == add(stored, piece)
  expect add(stored, piece, max_bits: 25) fails :too_large(26)
  expect add(stored, Piece { ..piece, name: each("c", "a") }, max_bits: 19) fails :too_large(20)
  expect add(stored, Piece { ..piece, name: "a" }, max_bits: 25) fails BadName {
    fault: :repeated,
    position: 2,
  }
}

test "adding has the usual limit by default, and no total overflows" {
  full = forged([("a", lace.default_max_bits, "")], "01 00")
  expect open(add(full, piece_of("b", ""))).contents().size == 2
  expect add(full, piece_of("b", "0")) fails :too_large(2_147_483_649)
  expect add(forged([("a", 1 << 56, "")], "01 00"), piece_of("b", "0"), 1 << 56) fails :malformed
}

test "adding refuses a damaged album, or a stream, before it looks at the name" {
  (stored, piece) = (make(alternating()), piece_of(each("c", ""), "010101"))
  (most, last) = (stored[..stored.size - 1], stored[stored.size - 1])
  expect add(most, piece) fails :truncated
  expect add(stored + [u8(0)], piece) fails :trailing_bytes
  expect add(most + [last ^ 1], piece) fails :bad_checksum
  expect add(lace.compress(piece.bits), piece) fails :not_an_album
}

test "adding carries a forged piece over, unless it has to be decoded" {
  kept = each("", "11", "100000000")
  stored = forged([("bad", 10, kept), ("good", 4, "1")], "11 10 01 00 00")
  expect add(stored, piece_of("c", "01"))
    == forged([("bad", 10, kept), ("good", 4, "1"), ("c", 2, "0")], "11 10 01 00 00")
  expect add(stored, piece_of("c", "11")) fails :malformed
}

test "a low limit alone makes adding decode the old pieces" {
  body = codec.from_hex("02036261640a01c004676f6f64040180e400") else panic("it's hex")
  (stored, piece) = (envelope.seal(body, :album), piece_of("c", "01"))
  grown = add(stored, piece, max_pattern_size: 2)
  album = open(grown)
  expect grown.size == 39 and words_of(album.absent_patterns()) == ["00", "11"]
  expect album.piece("good") == bits_of("1010") and album.piece("c") == bits_of("01")
  expect album.piece("bad") fails :malformed
  expect add(stored, piece, max_pattern_size: 1) fails :malformed
}

test "adding to a forged album is refused, or changes no old piece" (
  seed: u32,
  flips: List<u16>,
  size: u8,
  limit: PatternSize,
) {
  digits = each(wordy_digits(seed, size), noise_digits(seed, size % 16))
  expect_safe_to_add(tampered(seed, flips), piece_of("added", digits), each(56, limit))
}

// These patterns needn't be the shortest, force any bit or pay their way.
test "adding to an album with any small trie is refused, or changes no old piece" {
  (kept, limit) = (each("", "1"), each(2, 56))
  for trie_digits in all_digits(12) {
    stored = forged([("a", 9, kept)], trie_digits)
    for digits in ["", "0", "11", "0100"] {
      expect_safe_to_add(stored, piece_of("b", digits), limit)
    }
  }
}

test "max_bits limits the memory that adding takes" (seed: u32, context_size: u8) {
  // Only the first context is kept, and a 0 after it is one of the patterns.
  (context, trie_digits) = (context_size % 14, full_trie(context_size % 14))
  stored = forged([("a", trie_digits.size, noise_digits(seed, context))], trie_digits)
  piece = piece_of("b", noise_digits(seed, context) + each("1", "0"))
  max_bits = trie_digits.size + piece.bits.size
  expect sim.bytes_allocated(() => { _ = add(stored, piece, max_bits) }) <= 8192 + 128 * max_bits
}
