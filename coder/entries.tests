import codec

fn bytes_of(hex: Str) -> List<u8> {
  codec.from_hex(hex.replace(" ", "")) else panic("a test has a bad digit")
}

test "the layout, worked by hand" {
  entries: List<Entry> = [
    Entry { name: "é", size: 300, kept: "xyz" },
    Entry { name: "b", size: 0, kept: "" },
  ]

  expect write(entries, "!") == bytes_of("02  02 c3a9 ac02 03 78797a  01 62 00 00  21")
  expect write([], "") == bytes_of("00")
}

test "reading undoes writing" (parts: List<(Text, Size, List<u8>)>, rest: List<u8>) {
  var entries = List<Entry>()
  for (name, size, kept) in parts {
    entries.push(Entry { name: name.first_bytes(max_name_size), size, kept })
  }

  bytes = write(entries, rest)
  expect read(bytes) is some((found, after)) and found == entries and after == rest
}

test "entries that are cut short aren't read" {
  bytes = bytes_of("02  02 c3a9 ac02 03 78797a  01 62 00 00")
  for size in 0..bytes.size { expect read(bytes[..size]) is none }
}

test "nor is a name that isn't text, or a number that's too large" {
  expect read(bytes_of("01  01 61 808080808080808001 00")) is not none
  expect read(bytes_of("01  01 61 818080808080808001 00")) is none
  expect read(bytes_of("01  01 c3 00 00")) is none
  expect read(bytes_of("01  01 61 00 ffffffffffffffffff01")) is none
  expect read(bytes_of("ffffffffffffff7f  01 61 00 00")) is none
}
