// The stored form of an album's pieces. It's a varint that counts them, and then for each:
//
//   a byte     how many bytes its name has
//   the name   in UTF-8
//   a varint   how many bits the piece has
//   a varint   how many bytes its kept bits fill
//   those      its bits that aren't forced, padded with zeros to a whole byte

import leb128

pub const max_name_size = 255

pub data Entry { name: Str, size: Size, kept: [u8] }

// Returns the entries' stored form, followed by `rest`.
pub fn write(entries: [Entry], rest: [u8]) -> List<u8> {
  var bytes = List<u8>()
  leb128.put(edit bytes, u64(entries.size))
  for entry in entries { put_entry(edit bytes, entry) }
  bytes.extend(rest)
  bytes
}

fn put_entry(edit bytes: List<u8>, entry: Entry) {
  require entry.name.size <= max_name_size

  bytes.push(u8(entry.name.size))
  bytes.extend(entry.name)
  leb128.put(edit bytes, u64(entry.size))
  leb128.put(edit bytes, u64(entry.kept.size))
  bytes.extend(entry.kept)
}

// Returns the entries that the bytes start with, and the bytes after them. Returns none if the
// bytes run out, if a name isn't text, or if a number is too large to be a size.
pub fn read(bytes: [u8]) -> (List<Entry>, [u8])? {
  (count, after_count) = try read_size(bytes)

  // The count may be false, so no room is made ahead.
  var entries = List<Entry>(), rest = after_count
  for _ in 0..count {
    (entry, after) = try read_entry(rest)
    entries.push(entry)
    rest = after
  }

  (entries, rest)
}

fn read_entry(bytes: [u8]) -> (Entry, [u8])? {
  name_end = 1 + Int(try bytes.first())
  name = try (try bytes.slice(1, name_end)).utf8()
  (size, after_size) = try read_size(bytes[name_end..])
  (kept_size, rest) = try read_size(after_size)
  if kept_size > rest.size { return none }
  (Entry { name, size, kept: rest[..kept_size] }, rest[kept_size..])
}

fn read_size(bytes: [u8]) -> (Size, [u8])? {
  var at = 0
  size = try Size.of(try leb128.read(bytes, edit at))
  (size, bytes[at..])
}
