// The stored form of an album's pieces. It's a varint that counts them, and then for each:
//
//   a byte     how many bytes its name has
//   the name   in UTF-8
//   a varint   how many bits the piece has
//   a varint   how many bytes its kept bits fill
//   those      its bits that aren't forced, padded with zeros to a whole byte

import leb128

pub const max_name_size = 255

pub data Entry { name: Str, size: Size, kept: [u8] } where name.size <= max_name_size

pub spec fn Entry.stored(self) -> [u8] {
  [u8(@name.size)] + @name.bytes + leb128.encoding(@size) + leb128.encoding(@kept.size) + @kept
}

pub spec fn written(entries: [Entry], rest: [u8]) -> [u8] {
  leb128.encoding(entries.size) + entries.flat_map(entry => entry.stored()) + rest
}

// No number here takes more than nine bytes.
pub proof fn overhead_is_small(entries: [Entry], rest: [u8]) {
  require entries.size <= Size.largest()
  claim written(entries, rest).size
    <= 9 + entries.sum(entry => entry.name.size + entry.kept.size + 19) + rest.size

  size_is_short(entries.size)
  entries_are_short(entries)
}

proof fn entries_are_short(entries: [Entry]) {
  decreases entries.size
  claim entries.flat_map(entry => entry.stored()).size
    <= entries.sum(entry => entry.name.size + entry.kept.size + 19)

  if entries.last() is some(last) {
    size_is_short(last.size)
    entries_are_short(entries[..entries.size - 1])
  }
}

proof fn size_is_short(size: Int) {
  require 0 <= size <= Size.largest()
  claim leb128.encoding(size).size <= 9
}

// Returns the entries' stored form, followed by `rest`.
pub fn write(entries: [Entry], rest: [u8]) -> List<u8> {
  claim result == written(entries, rest)

  var bytes = List<u8>()
  leb128.put(edit bytes, u64(entries.size))
  for entry in entries { put_entry(edit bytes, entry) }
  bytes.extend(rest)
  bytes
}

fn put_entry(edit bytes: List<u8>, entry: Entry) {
  claim bytes == old bytes + entry.stored()

  bytes.push(u8(entry.name.size))
  bytes.extend(entry.name)
  leb128.put(edit bytes, u64(entry.size))
  leb128.put(edit bytes, u64(entry.kept.size))
  bytes.extend(entry.kept)
}

// Returns the entries that the bytes start with, and the bytes after them. Returns none if the
// bytes run out, if a name isn't text, or if a number is too large to be a size.
pub fn read(bytes: [u8]) -> (List<Entry>, [u8])? {
  claim every listed: [Entry], tail: [u8] {
    if bytes == written(listed, tail) {
      result is some((found, after)) and found == listed and after == tail
    }
  }

  (count, after_count) = try read_size(bytes)

  // The count may be false, so no room is made ahead.
  var entries = List<Entry>(), rest = after_count
  for at in 0..count {
    invariant every listed: [Entry], tail: [u8] {
      if bytes == written(listed, tail) {
        count == listed.size
          and entries == listed[..at]
          and rest == listed[at..].flat_map(entry => entry.stored()) + tail
      }
    }

    (entry, after) = try read_entry(rest)
    entries.push(entry)
    rest = after
  }

  (entries, rest)
}

fn read_entry(bytes: [u8]) -> (Entry, [u8])? {
  claim every entry: Entry {
    if entry.stored().is_prefix_of(bytes) {
      result is some((found, after)) and found == entry and after == bytes[entry.stored().size..]
    }
  }

  name_end = 1 + Int(try bytes.first())
  name = try (try bytes.slice(1, name_end)).utf8()
  (size, after_size) = try read_size(bytes[name_end..])
  (kept_size, rest) = try read_size(after_size)
  if kept_size > rest.size { return none }
  (Entry { name, size, kept: rest[..kept_size] }, rest[kept_size..])
}

fn read_size(bytes: [u8]) -> (Size, [u8])? {
  claim every number: Size {
    if leb128.encoding(number).is_prefix_of(bytes) {
      result is some((found, after))
        and found == number
        and after == bytes[leb128.encoding(number).size..]
    }
  }

  prove every number: Size {
    if leb128.encoding(number).is_prefix_of(bytes) {
      leb128.end(bytes, 0) == leb128.encoding(number).size and leb128.first(bytes) == number
    }
  } by {
    leb128.reads_back(bytes, u64(number))
  }

  var at = 0
  size = try Size.of(try leb128.read(bytes, edit at))
  (size, bytes[at..])
}
