// The stored form of an album's pieces. It's a varint that counts them, and then for each:
//
//   a byte     how many bytes its name has
//   the name   in UTF-8
//   a varint   how many bits the piece has
//   a varint   how many bytes its kept bits fill
//   those      its bits that aren't forced, padded with zeros to a whole byte

part proofs/entries

import leb128

pub const max_name_size = 255

// A piece as an album keeps it, under its name. `size` is how many bits it has.
pub data Entry { size: Size, kept: List<u8> }

// This is a pair, as that's how a Map gives up its entries without copying them.
pub type Named = (Text, Entry)

pub spec fn have_short_names(entries: [Named]) -> Bool {
  every named in entries { named.0.size <= max_name_size }
}

pub spec fn stored(named: Named) -> [u8] {
  (name, entry) = named
  [u8.wrap(name.size)]
    + name.bytes
    + leb128.encoding(entry.size)
    + leb128.encoding(entry.kept.size)
    + entry.kept
}

pub spec fn written(entries: [Named], rest: [u8]) -> [u8] {
  leb128.encoding(entries.size) + entries.flat_map(named => stored(named)) + rest
}

// Returns the entries' stored form, followed by `rest`.
pub fn write(entries: [Named], rest: [u8]) -> List<u8> {
  claim result == written(entries, rest)

  var bytes = List<u8>()
  leb128.put(edit bytes, u64(entries.size))
  for named in entries { put_entry(edit bytes, named) }
  bytes.extend(rest)
  bytes
}

fn put_entry(edit bytes: List<u8>, named: Named) {
  claim bytes == old bytes + stored(named)

  (name, entry) = named
  bytes.push(u8(name.size))
  bytes.extend(name)
  leb128.put(edit bytes, u64(entry.size))
  leb128.put(edit bytes, u64(entry.kept.size))
  bytes.extend(entry.kept)
}

// What the entries add up to, and the bytes after them. `is_swollen` says that some piece is stored
// in more bytes than it has.
pub data Outline { total: Size, is_swollen: Bool, rest: [u8] }

// Looks over the entries without copying any, so that a caller can see what they'd take. Returns
// none if the bytes run out, if a name isn't text, or if a number or the total is too large to be a
// size.
pub fn outline(bytes: [u8]) -> Outline? {
  claim if result is some(seen) { seen.total == stated_total(bytes) }
  claim every listed: [Named], tail: [u8] {
    if have_short_names(listed) and bytes == written(listed, tail) {
      if result is some(seen) {
        seen.describes(listed) and seen.rest == tail
      } else {
        total_size(listed) > Size.largest()
      }
    }
  }

  (count, after_count) = try read_size(bytes)
  var seen = Outline { total: 0, is_swollen: false, rest: after_count }
  for at in 0..count {
    invariant seen.total + total_of_next(seen.rest, count - at) == stated_total(bytes)
    invariant every listed: [Named], tail: [u8] {
      if have_short_names(listed) and bytes == written(listed, tail) {
        count == listed.size
          and seen.describes(listed[..at])
          and seen.rest == listed[at..].flat_map(named => stored(named)) + tail
      }
    }

    (_, size, kept, rest) = try read_entry(seen.rest)
    total = try Size.of(seen.total + size)
    seen = Outline { total, is_swollen: seen.is_swollen or kept.size > size.ceil_div(8), rest }
  }

  seen
}

// Copies the entries that the bytes start with. Returns none if one can't be read, or if a name is
// repeated.
pub fn read(bytes: [u8]) -> Map<Text, Entry>? {
  claim if result is some(found) {
    found.values().sum(entry => entry.size) == stated_total(bytes)
  }

  claim every listed: [Named], tail: [u8] {
    if have_short_names(listed) and bytes == written(listed, tail) {
      if result is some(found) {
        are_in(listed, found)
      } else {
        not listed.all_distinct(named => named.0)
      }
    }
  }

  (count, after_count) = try read_size(bytes)
  var found = Map<Text, Entry>(), rest = after_count

  // The count may be false, but no entry takes fewer than three bytes.
  found.reserve(min(count, rest.size / 3))
  for at in 0..count {
    invariant found.values().sum(entry => entry.size) + total_of_next(rest, count - at)
      == stated_total(bytes)
    invariant every listed: [Named], tail: [u8] {
      if have_short_names(listed) and bytes == written(listed, tail) {
        count == listed.size
          and are_in(listed[..at], found)
          and rest == listed[at..].flat_map(named => stored(named)) + tail
      }
    }

    (name, size, kept, after) = try read_entry(rest)
    if found.put(name, Entry { size, kept }) is not none { return none }
    rest = after
  }

  found
}

// Returns an entry's name, size and kept bits, and the bytes after it.
inline fn read_entry(bytes: [u8]) -> (Str, Size, [u8], [u8])? {
  claim every named: Named {
    if named.0.size <= max_name_size and stored(named).is_prefix_of(bytes) {
      result is some((name, size, kept, after))
        and name == named.0
        and size == named.1.size
        and kept == named.1.kept
        and after == bytes[stored(named).size..]
    }
  }

  name_end = 1 + Int(try bytes.first())
  name = try (try bytes.slice(1, name_end)).utf8()
  (size, after_size) = try read_size(bytes[name_end..])
  (kept_size, rest) = try read_size(after_size)
  if kept_size > rest.size { return none }
  (name, size, rest[..kept_size], rest[kept_size..])
}

fn read_size(bytes: [u8]) -> (Size, [u8])? {
  claim every number: Size {
    if leb128.encoding(number).is_prefix_of(bytes) {
      result is some((found, after))
        and found == number
        and after == bytes[leb128.encoding(number).size..]
    }
  }

  prove every number: Size {
    if leb128.encoding(number).is_prefix_of(bytes) {
      leb128.end(bytes, 0) == leb128.encoding(number).size and leb128.first(bytes) == number
    }
  } by {
    leb128.reads_back(bytes, u64(number))
  }

  var at = 0
  size = try Size.of(try leb128.read(bytes, edit at))
  (size, bytes[at..])
}
