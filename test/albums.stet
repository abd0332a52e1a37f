// Makes albums of many short pieces and of a few long ones with the built package, adds to them,
// and prints the times. Each `check_` function panics if what it requires doesn't hold.

import lace { Bits }
import random
import lace/albums { Album, Listing, Piece }
import lace/notation
import ../bench/pieces { Kind }

fn numbered(inputs: [Bits]) -> List<Piece> {
  List.filled_by(inputs.size, at => Piece { name: "{at}", bits: inputs[at] })
}

// Requires the album to list just these pieces, and to give each back, in shuffled order.
fn check_pieces(title: Str, album: Album, all: [Piece]) {
  if album.contents() != all.map(each => Listing { name: each.name, size: each.bits.size }) {
    panic("{title}: the contents are wrong")
  }

  var rng = random.new(1), order = List.filled_by(all.size, at => at)
  rng.shuffle(edit order)
  for at in order {
    if album.piece(all[at].name) != all[at].bits {
      panic("{title}: {all[at].name} didn't come back the same")
    }
  }
}

// Requires the pieces to come back from an album that's within the bound on its size.
fn check_round_trip(title: Str, inputs: [Bits]) {
  named = numbered(inputs)
  start = Clock.monotonic()
  stored = albums.make(named)
  made = Clock.monotonic()
  album = albums.open(stored)
  opened = Clock.monotonic()
  check_pieces(title, album, named)
  end = Clock.monotonic()

  size = inputs.sum(input => input.bytes.size)
  Console.print(
    "{title}: {size} bytes to {stored.size}, with {album.absent_patterns().size} patterns"
  )
  Console.print(
    "  {(made - start).ms()} ms to make, {(opened - made).ms()} ms to open, {(end - opened).ms()} ms to list and take all"
  )

  names_size = named.sum(piece => piece.name.size)
  if stored.size > size + names_size + 24 * inputs.size + 40 { panic("{title}: it's too long") }
}

fn check_album_beats_streams(motifs: [Bits]) {
  named = numbered(motifs)
  together = albums.make(named).size - named.sum(piece => piece.name.size)
  apart = motifs.sum(motif => lace.compress(motif).size)
  Console.print("  {together} bytes without the names, and {apart} as separate streams")
  if 3 * together > apart {
    panic("an album of motifs should take a third of their streams")
  }
}

// Returns the album with the piece added, and the best time of three, as the machine may be busy.
fn timed_add(stored: [u8], piece: Piece) -> (Album, Duration) {
  var grown = List<u8>(), best = 1h
  for _ in 0..3 {
    start = Clock.monotonic()
    grown = albums.add(stored, piece)
    best = min(best, Clock.monotonic() - start)
  }

  (albums.open(grown), best)
}

// Requires the patterns to stay when the first piece is added again. If `must_be_quick`, that may
// take at most a fifth of the time that making the album did.
fn check_adding_again(title: Str, inputs: [Bits], must_be_quick: Bool = false) {
  (named, again) = (numbered(inputs), Piece { name: "again", bits: inputs[0] })
  start = Clock.monotonic()
  stored = albums.make(named)
  making = Clock.monotonic() - start
  (grown, adding) = timed_add(stored, again)
  Console.print("{title}: {making.ms()} ms to make, {adding.ms()} ms to add the first again")

  check_pieces(title, grown, named + [again])
  if grown.absent_patterns() != albums.open(stored).absent_patterns() {
    panic("{title}: adding changed the patterns")
  }

  if must_be_quick and adding * 5 > making {
    panic("{title}: adding should take at most a fifth of the time that making the album did")
  }
}

// Some of the album's patterns occur in the noise, so it has to be made afresh.
fn check_adding_noise(title: Str, inputs: [Bits]) {
  var rng = random.new(1)
  (named, noise) = (numbered(inputs), Piece { name: "noise", bits: Bits.of_bytes(rng.bytes(4)) })
  stored = albums.make(named)
  (grown, adding) = timed_add(stored, noise)
  patterns = grown.absent_patterns()
  Console.print("{title}: {adding.ms()} ms to add noise, which gives {patterns.size} patterns")

  check_pieces(title, grown, named + [noise])
  if patterns == albums.open(stored).absent_patterns() {
    panic("{title}: the noise should have changed the patterns")
  }

  if patterns.any(listed => "{noise.bits}".contains("{listed}")) {
    panic("{title}: a listed pattern occurs in the noise")
  }

  if patterns != albums.open(albums.make(named + [noise])).absent_patterns() {
    panic("{title}: the patterns should be those of the album made afresh")
  }
}

fn check_size(title: Str, grown: [u8], all: [Piece], size: Size, pattern_count: Size) {
  album = albums.open(grown)
  check_pieces(title, album, all)
  found = album.absent_patterns().size
  Console.print("{title}: {grown.size} bytes, with {found} patterns")
  if grown.size != size or found != pattern_count { panic("{title}: the size is wrong") }
}

// The scrap has moves that no edging has, so some of the album's patterns occur in it.
fn check_adding_a_scrap(edgings: [Bits]) {
  named = numbered(edgings)
  scrap = Piece { name: "new", bits: notation.to_bits("CTC>  CTC\n\nTTC< TCTC PP\n") }
  (grown, all) = (albums.add(albums.make(named), scrap), named + [scrap])
  check_size("edgings and a scrap", grown, all, size: 2_453_518, pattern_count: 238)
  if grown != albums.make(all) { panic("edgings and a scrap: it should be as if made afresh") }
}

fn check_adding_one_by_one(motifs: [Bits]) {
  named = numbered(motifs[..500])
  var grown = albums.make([])
  for at, piece in named {
    grown = albums.add(grown, piece)
    check_pieces("motifs one by one", albums.open(grown), named[..at + 1])
  }

  check_size("motifs one by one", grown, named, size: 13_359, pattern_count: 212)
}

// This is what a caller would do without `add`.
fn made_afresh(stored: [u8], piece: Piece) -> List<u8> {
  album = albums.open(stored)
  var all = album.contents().map(listing => {
    Piece { name: listing.name, bits: album.piece(listing.name) else panic("it's listed") }
  })

  all.push(piece)
  albums.make(all)
}

// Requires adding to take at most twice as long as `made_afresh`, and to give the same bytes if
// `must_be_afresh`. Each way gets its best time of three, or of up to eight if adding seems slow,
// as other scripts run beside this one.
fn check_adding_keeps_up(title: Str, inputs: [Bits], bytes: [u8], must_be_afresh: Bool = false) {
  (named, piece) = (numbered(inputs), Piece { name: "new", bits: Bits.of_bytes(bytes) })
  stored = albums.make(named)
  var grown = List<u8>(), afresh = List<u8>(), adding = 1h, remaking = 1h
  for round in 0..8 {
    if round >= 3 and adding <= remaking * 2 { break }
    start = Clock.monotonic()
    grown = albums.add(stored, piece)
    added = Clock.monotonic()
    afresh = made_afresh(stored, piece)
    (adding, remaking) = (min(adding, added - start), min(remaking, Clock.monotonic() - added))
  }

  check_pieces(title, albums.open(grown), named + [piece])
  Console.print("{title}: {adding.ms()} ms to add, {remaking.ms()} ms to take all and make afresh")
  if adding > remaking * 2 { panic("{title}: adding should take at most twice as long") }
  if must_be_afresh and grown != afresh { panic("{title}: it should be as if made afresh") }
}

// Whatever the album and the piece are like, adding is never much slower than starting again.
fn check_hard_additions(motifs: [Bits]) {
  var rng = random.new(1)
  (block, zeros) = (rng.bytes(100_000), List.filled(8, u8(0)))
  repeated = Bits.of_bytes(block.repeat(320))
  check_adding_keeps_up("repeated noise", [repeated], zeros, must_be_afresh: true)

  olds: List<(Str, List<Bits>)> = [
    ("many patterns", [Bits.of_bytes(block[..30_000].repeat(40))]),
    ("no patterns", [Bits.of_bytes(block)]),
    ("a mixed strip", [notation.to_bits(pieces.make(:strip, seed: 1, is_mixed: true))]),
    ("many pieces", motifs.list()),
  ]

  for (title, inputs) in olds {
    check_adding_keeps_up("{title}, and zeros", inputs, zeros)
    check_adding_keeps_up("{title}, and noise", inputs, rng.bytes(500_000))

    // This is coded almost to its end before a pattern turns up.
    late_surprise = concat([inputs[0].bytes, zeros])
    check_adding_keeps_up("{title}, and a late surprise", inputs, late_surprise)
  }
}

fn made_up(kind: Kind, count: Size) -> List<Bits> {
  List.filled_by(count, seed => notation.to_bits(pieces.make(kind, seed)))
}

fn main() {
  motifs = made_up(:motif, Kind.motif.count)
  check_round_trip("20,000 motifs", motifs)
  check_album_beats_streams(motifs)
  check_adding_again("20,000 motifs", motifs)
  check_adding_noise("20,000 motifs", motifs)
  check_adding_one_by_one(motifs)
  check_round_trip("100,000 motifs", made_up(:motif, 100_000))

  edgings = made_up(:edging, Kind.edging.count)
  check_round_trip("2,000 edgings", edgings)
  check_adding_a_scrap(edgings)
  check_adding_again("2,000 edgings", edgings, must_be_quick: true)
  check_adding_noise("2,000 edgings", edgings)

  strips = made_up(:strip, Kind.strip.count)
  check_round_trip("10 long strips", strips)
  check_adding_again("10 long strips", strips)
  check_adding_noise("10 long strips", strips)

  // None of these is long enough to end a whole window.
  var rng = random.new(1)
  check_round_trip(
    "100,000 scraps of noise",
    List.filled_by(100_000, _ => Bits.first(rng.bytes(7), 55)),
  )

  check_hard_additions(motifs)
}
