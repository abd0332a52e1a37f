// Makes albums of many short pieces and of a few long ones with the built package, adds to them,
// and prints the times.

import lace { Bits }
import random
import lace/albums { Album, Listing, Piece }
import lace/notation
import ../bench/pieces { Kind }

fn numbered(inputs: [Bits]) -> List<Piece> {
  List.filled_by(inputs.size, at => Piece { name: "{at}", bits: inputs[at] })
}

// Takes out every piece in shuffled order. Returns the album's size, less that of the names.
fn round_trip(title: Str, inputs: [Bits]) -> Int {
  named = numbered(inputs)
  var rng = random.new(1), order = List.filled_by(inputs.size, at => at)
  rng.shuffle(edit order)

  start = Clock.monotonic()
  stored = albums.make(named)
  made = Clock.monotonic()
  album = albums.open(stored)
  opened = Clock.monotonic()
  for at in order {
    if album.piece(named[at].name) != inputs[at] {
      panic("{title}: {at} didn't come back the same")
    }
  }

  end = Clock.monotonic()
  size = inputs.sum(input => input.bytes.size)
  Console.print(
    "{title}: {size} bytes to {stored.size}, with {album.absent_patterns().size} patterns"
  )
  Console.print(
    "  {(made - start).ms()} ms to make, {(opened - made).ms()} ms to open, {(end - opened).ms()} ms to take all"
  )

  names_size = named.sum(piece => piece.name.size)
  if stored.size > size + names_size + 24 * inputs.size + 40 { panic("{title}: it's too long") }
  stored.size - names_size
}

// Opens an album that's been added to, and checks that it has just these pieces.
fn read_back(title: Str, grown: [u8], all: [Piece]) -> Album {
  album = albums.open(grown)
  if album.contents() != all.map(each => Listing { name: each.name, size: each.bits.size }) {
    panic("{title}: the contents are wrong after adding")
  }

  for each in all {
    if album.piece(each.name) != each.bits { panic("{title}: adding changed {each.name}") }
  }

  album
}

// Returns the album with the piece added, and the best time of three, as the machine may be busy.
fn timed_add(title: Str, stored: [u8], named: [Piece], piece: Piece) -> (Album, Duration) {
  var grown = List<u8>(), best = 1h
  for _ in 0..3 {
    start = Clock.monotonic()
    grown = albums.add(stored, piece)
    best = min(best, Clock.monotonic() - start)
  }

  (read_back(title, grown, named + [piece]), best)
}

// Adds the first piece again, and then some noise, which has patterns that the album lists.
// Returns whether the first took at most a fifth of the time that making the album did.
fn adds_quickly(title: Str, inputs: [Bits]) -> Bool {
  named = numbered(inputs)
  start = Clock.monotonic()
  stored = albums.make(named)
  making = Clock.monotonic() - start
  patterns = albums.open(stored).absent_patterns()

  (same, adding) = timed_add(title, stored, named, Piece { name: "again", bits: inputs[0] })
  if same.absent_patterns() != patterns { panic("{title}: adding changed the patterns") }

  var rng = random.new(1)
  noise = Piece { name: "noise", bits: Bits.of_bytes(rng.bytes(4)) }
  (remade, recoding) = timed_add(title, stored, named, noise)
  left = remade.absent_patterns()
  if left == patterns or left.any(listed => "{noise.bits}".contains("{listed}")) {
    panic("{title}: the patterns in the noise should have been dropped")
  }

  if left != albums.open(albums.make(named + [noise])).absent_patterns() {
    panic("{title}: the patterns should be those of the album made afresh")
  }

  Console.print("{title}: {making.ms()} ms to make, {adding.ms()} ms to add the first again")
  Console.print("  {recoding.ms()} ms to add noise, which leaves {left.size} patterns")
  adding * 5 <= making
}

fn check_size(title: Str, grown: [u8], all: [Piece], size: Size, pattern_count: Size) {
  found = read_back(title, grown, all).absent_patterns().size
  Console.print("{title}: {grown.size} bytes, with {found} patterns")
  if grown.size != size or found != pattern_count { panic("{title}: the size is wrong") }
}

// The scrap has moves that no edging has, so some of the album's patterns occur in it.
fn check_adding_a_scrap(edgings: [Bits]) {
  named = numbered(edgings)
  scrap = Piece { name: "new", bits: notation.to_bits("CTC>  CTC\n\nTTC< TCTC PP\n") }
  (grown, all) = (albums.add(albums.make(named), scrap), named + [scrap])
  check_size("edgings and a scrap", grown, all, size: 2_453_518, pattern_count: 238)
  if grown != albums.make(all) { panic("edgings and a scrap: it should be as if made afresh") }
}

fn check_adding_one_by_one(motifs: [Bits]) {
  named = numbered(motifs[..500])
  var grown = albums.make([])
  for at, piece in named {
    grown = albums.add(grown, piece)
    _ = read_back("motifs one by one", grown, named[..at + 1])
  }

  check_size("motifs one by one", grown, named, size: 13_359, pattern_count: 212)
}

// This is what a caller would do without `add`.
fn made_afresh(stored: [u8], piece: Piece) -> List<u8> {
  album = albums.open(stored)
  var all = album.contents().map(listing => {
    Piece { name: listing.name, bits: album.piece(listing.name) else panic("it's listed") }
  })

  all.push(piece)
  albums.make(all)
}

// Each way gets its best time of three, or of up to eight if adding seems slow, as other scripts
// run beside this one. Returns whether they gave the same album.
fn check_adding_keeps_up(title: Str, inputs: [Bits], bytes: [u8]) -> Bool {
  (named, piece) = (numbered(inputs), Piece { name: "new", bits: Bits.of_bytes(bytes) })
  stored = albums.make(named)
  var grown = List<u8>(), afresh = List<u8>(), adding = 1h, remaking = 1h
  for round in 0..8 {
    if round >= 3 and adding <= remaking * 2 { break }
    start = Clock.monotonic()
    grown = albums.add(stored, piece)
    added = Clock.monotonic()
    afresh = made_afresh(stored, piece)
    (adding, remaking) = (min(adding, added - start), min(remaking, Clock.monotonic() - added))
  }

  _ = read_back(title, grown, named + [piece])
  Console.print("{title}: {adding.ms()} ms to add, {remaking.ms()} ms to take all and make afresh")
  if adding > remaking * 2 { panic("{title}: adding should take at most twice as long") }
  grown == afresh
}

// Whatever the album and the piece are like, adding is never much slower than starting again.
fn check_hard_additions(motifs: [Bits]) {
  var rng = random.new(1)
  (block, zeros) = (rng.bytes(100_000), List.filled(8, u8(0)))
  if not check_adding_keeps_up("repeated noise", [Bits.of_bytes(block.repeat(320))], zeros) {
    panic("repeated noise: it should be as if made afresh")
  }

  olds: List<(Str, List<Bits>)> = [
    ("many patterns", [Bits.of_bytes(block[..30_000].repeat(40))]),
    ("no patterns", [Bits.of_bytes(block)]),
    ("a mixed strip", [notation.to_bits(pieces.make(:strip, seed: 1, is_mixed: true))]),
    ("many pieces", motifs.list()),
  ]

  for (title, inputs) in olds {
    _ = check_adding_keeps_up("{title}, and zeros", inputs, zeros)
    _ = check_adding_keeps_up("{title}, and noise", inputs, rng.bytes(500_000))

    // This is coded almost to its end before a pattern turns up.
    _ = check_adding_keeps_up("{title}, and a late surprise", inputs, concat([
      inputs[0].bytes,
      zeros,
    ]))
  }
}

fn made_up(kind: Kind, count: Size) -> List<Bits> {
  List.filled_by(count, seed => notation.to_bits(pieces.make(kind, seed)))
}

fn main() {
  motifs = made_up(:motif, Kind.motif.count)
  (together, apart) = (round_trip("20,000 motifs", motifs), motifs.sum(m => lace.compress(m).size))
  Console.print("  {together} bytes without the names, and {apart} as separate streams")
  if 3 * together > apart {
    panic("an album of motifs should take a third of their streams")
  }

  _ = adds_quickly("20,000 motifs", motifs)
  check_adding_one_by_one(motifs)
  _ = round_trip("100,000 motifs", made_up(:motif, 100_000))

  edgings = made_up(:edging, Kind.edging.count)
  _ = round_trip("2,000 edgings", edgings)
  check_adding_a_scrap(edgings)
  if not adds_quickly("2,000 edgings", edgings) {
    panic("adding an edging should take at most a fifth of the time that making the album did")
  }

  strips = made_up(:strip, Kind.strip.count)
  _ = round_trip("10 long strips", strips)
  _ = adds_quickly("10 long strips", strips)

  // None of these is long enough to end a whole window.
  var rng = random.new(1)
  _ = round_trip(
    "100,000 scraps of noise",
    List.filled_by(100_000, _ => Bits.first(rng.bytes(7), 55)),
  )

  check_hard_additions(motifs)
}
