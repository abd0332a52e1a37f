// Makes albums of many short pieces and of a few long ones with the built package, and prints the
// times.

import lace { Bits }
import random
import lace/albums { Piece }
import lace/notation
import ../bench/pieces { Kind }

// Takes out every piece in shuffled order. Returns the album's size, less that of the names.
fn round_trip(title: Str, inputs: [Bits]) -> Int {
  named = List.filled_by(inputs.size, at => Piece { name: "{at}", bits: inputs[at] })
  var rng = random.new(1), order = List.filled_by(inputs.size, at => at)
  rng.shuffle(edit order)

  start = Clock.monotonic()
  stored = albums.make(named)
  made = Clock.monotonic()
  album = albums.open(stored)
  opened = Clock.monotonic()
  for at in order {
    if album.piece(named[at].name) != inputs[at] {
      panic("{title}: {at} didn't come back the same")
    }
  }

  end = Clock.monotonic()
  size = inputs.sum(input => input.bytes.size)
  Console.print(
    "{title}: {size} bytes to {stored.size}, with {album.absent_patterns().size} patterns"
  )
  Console.print(
    "  {(made - start).ms()} ms to make, {(opened - made).ms()} ms to open, {(end - opened).ms()} ms to take all"
  )

  names_size = named.sum(piece => piece.name.size)
  if stored.size > size + names_size + 24 * inputs.size + 40 { panic("{title}: it's too long") }
  stored.size - names_size
}

fn made_up(kind: Kind, count: Size) -> List<Bits> {
  List.filled_by(count, seed => notation.to_bits(pieces.make(kind, seed)))
}

fn main() {
  motifs = made_up(:motif, Kind.motif.count)
  (together, apart) = (round_trip("20,000 motifs", motifs), motifs.sum(m => lace.compress(m).size))
  Console.print("  {together} bytes without the names, and {apart} as separate streams")
  if 3 * together > apart {
    panic("an album of motifs should take a third of their streams")
  }

  _ = round_trip("100,000 motifs", made_up(:motif, 100_000))
  _ = round_trip("2,000 edgings", made_up(:edging, Kind.edging.count))
  _ = round_trip("10 long strips", made_up(:strip, Kind.strip.count))

  // None of these is long enough to end a whole window.
  var rng = random.new(1)
  _ = round_trip(
    "100,000 scraps of noise",
    List.filled_by(100_000, _ => Bits.first(rng.bytes(7), 55)),
  )
}
