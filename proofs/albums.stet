// Says which pieces an album stands for, in the format at the top of albums.stet.

part of albums

// Whether the name at this position has 1 to 255 bytes, and isn't that of an earlier piece.
internal spec fn has_good_name(pieces: [Piece], at: Int) -> Bool {
  0 <= at < pieces.size
    and 1 <= pieces[at].name.size <= 255
    and every earlier in 0..at { pieces[earlier].name != pieces[at].name }
}

internal spec fn has_good_names(pieces: [Piece]) -> Bool {
  every at in 0..pieces.size { has_good_name(pieces, at) }
}

// Whether this is the first piece with a bad name, and what's wrong with it.
spec fn BadName.is_first_in(self, pieces: [Piece]) -> Bool {
  @position < pieces.size
    and not has_good_name(pieces, @position)
    and (every at in 0..@position { has_good_name(pieces, at) })
    and (@fault == :empty) == (pieces[@position].name.size == 0)
    and (@fault == :too_long) == (pieces[@position].name.size > 255)
}

internal spec fn total_bits(pieces: [Piece]) -> Int { pieces.sum(piece => piece.bits.size) }

spec fn is_entry_of(named: Named, dictionary: Trie, piece: Piece) -> Bool {
  (name, entry) = named
  name == piece.name
    and entry.size == piece.bits.size
    and format.codes(entry.kept, 0, dictionary, piece.bits)
}

internal spec fn stands_for(
  stored: [u8],
  dictionary: Trie,
  listed: [Named],
  pieces: [Piece],
) -> Bool {
  envelope.is_intact(stored, :album)
    and envelope.body_of(stored) == entries.written(listed, dictionary.stored.bytes)
    and model.is_sound(dictionary)
    and total_bits(pieces) <= max_total_bits
    and dictionary.stored.size <= 2 + total_bits(pieces)
    and has_good_names(pieces)
    and listed.size == pieces.size
    and every at in 0..pieces.size { is_entry_of(listed[at], dictionary, pieces[at]) }
}

spec fn kept_size(dictionary: Trie, bits: Bits) -> Int {
  model.encoded(dictionary, bits.digits()).size
}

// Whether the trie and the kept bits take no more room than a bare root and all the bits would.
spec fn pays(dictionary: Trie, pieces: [Piece]) -> Bool {
  dictionary.stored.size + pieces.sum(piece => kept_size(dictionary, piece.bits))
    <= 2 + total_bits(pieces)
}

// Whether the bytes are an album of just these pieces, in this order, with any patterns that pay
// and are within the limit.
internal spec fn is_album_of(stored: [u8], pieces: [Piece], limit: Int) -> Bool {
  any dictionary: Trie, listed: [Named] {
    stands_for(stored, dictionary, listed, pieces)
      and pays(dictionary, pieces)
      and dictionary.depth <= limit
  }
}

// Whether they're an album of these pieces with just these patterns.
internal spec fn has_patterns(stored: [u8], dictionary: Trie, pieces: [Piece]) -> Bool {
  any listed: [Named] { stands_for(stored, dictionary, listed, pieces) }
}

// Whether an open album has a piece with this name and these bits.
internal spec fn Album.has(self, name: Str, bits: Bits) -> Bool {
  @pieces.get(name) is some(entry)
    and entry.size == bits.size
    and format.codes(entry.kept, 0, @book.dictionary, bits)
}

// Whether it has just these pieces, in this order.
internal spec fn Album.holds(self, pieces: [Piece]) -> Bool {
  @pieces.size == pieces.size and every at in 0..pieces.size {
    @pieces.key_at(at) == pieces[at].name and @has(pieces[at].name, pieces[at].bits)
  }
}

proof fn kept_sizes_add_up(dictionary: Trie, pieces: [Piece], kept: [Bits]) {
  require kept.size == pieces.size
  require every at in 0..pieces.size { kept[at].size == kept_size(dictionary, pieces[at].bits) }
  decreases pieces.size
  claim kept.sum(bits => bits.size) == pieces.sum(piece => kept_size(dictionary, piece.bits))

  last = pieces.size - 1
  if last >= 0 { kept_sizes_add_up(dictionary, pieces[..last], kept[..last]) }
}

// Each piece's kept bits are padded by less than a byte.
proof fn padding_is_small(dictionary: Trie, pieces: [Piece], listed: [Named]) {
  require listed.size == pieces.size
  require every at in 0..pieces.size { is_entry_of(listed[at], dictionary, pieces[at]) }
  decreases pieces.size
  claim 8 * listed.sum(((name, entry)) => name.size + entry.kept.size + 19)
      - pieces.sum(piece => kept_size(dictionary, piece.bits))
    <= 8 * pieces.sum(piece => piece.bits.bytes.size + piece.name.size + 24) - total_bits(pieces)

  last = pieces.size - 1
  if last >= 0 { padding_is_small(dictionary, pieces[..last], listed[..last]) }
}

internal proof fn album_is_small(stored: [u8], pieces: [Piece]) {
  require is_album_of(stored, pieces, lace.longest_pattern), pieces.size <= Size.largest()
  claim stored.size <= pieces.sum(piece => piece.bits.bytes.size + piece.name.size + 24) + 40

  prove every dictionary: Trie, listed: [Named] {
    if stands_for(stored, dictionary, listed, pieces) and pays(dictionary, pieces) {
      stored.size <= pieces.sum(piece => piece.bits.bytes.size + piece.name.size + 24) + 40
    }
  } by {
    entries.overhead_is_small(listed, dictionary.stored.bytes)
    padding_is_small(dictionary, pieces, listed)
  }
}
