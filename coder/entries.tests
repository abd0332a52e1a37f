import codec

fn bytes_of(hex: Str) -> List<u8> {
  codec.from_hex(hex.replace(" ", "")) else panic("a test has a bad digit")
}

test "the layout, worked by hand" {
  entries: List<Named> = [
    ("é", Entry { size: 300, kept: ['x', 'y', 'z'] }),
    ("b", Entry { size: 0, kept: [] }),
  ]

  expect write(entries, "!") == bytes_of("02  02 c3a9 ac02 03 78797a  01 62 00 00  21")
  expect write([], "") == bytes_of("00")
}

test "reading undoes writing, unless a name is repeated" (
  parts: List<(Text, Size, List<u8>)>,
  rest: List<u8>,
) {
  is_numbered = each(false, true)
  var entries = List<Named>()
  for at, (text, size, kept) in parts {
    name = if is_numbered { "{at} {text}" } else { text }
    entries.push((name.first_bytes(max_name_size), Entry { size, kept }))
  }

  bytes = write(entries, rest)
  if Set.of(entries.map(named => named.0)).size == entries.size {
    expect read(bytes) is some(found) and found.into_list() == entries
  } else {
    expect read(bytes) is none
  }

  total = entries.sum(named => i128(named.1.size))
  is_swollen = entries.any(((_, entry)) => 8 * entry.kept.size >= entry.size + 8)
  expect outline(bytes)
    == if total > 1 << 56 { none } else { Outline { total: Size(total), is_swollen, rest } }
}

fn is_refused(bytes: [u8]) -> Bool { outline(bytes) is none and read(bytes) is none }

test "entries that are cut short aren't read" {
  bytes = bytes_of("02  02 c3a9 ac02 03 78797a  01 62 00 00")
  for size in 0..bytes.size { expect is_refused(bytes[..size]) }
}

test "nor is a name that isn't text, or a number that's too large" {
  largest = bytes_of("01  01 61 808080808080808001 00")
  expect outline(largest) is not none and read(largest) is not none
  expect is_refused(bytes_of("01  01 61 818080808080808001 00"))
  expect is_refused(bytes_of("01  01 c3 00 00"))
  expect is_refused(bytes_of("01  01 61 00 ffffffffffffffffff01"))
  expect is_refused(bytes_of("ffffffffffffff7f  01 61 00 00"))
}
