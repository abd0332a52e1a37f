test "nothing is lost when keys lose their slots" (keys: List<u8>) {
  var counter = Counter<u8>.new(2, 0), totals = [0; 256], expected = [0; 256]
  for at, key in keys + keys {
    number = counter.add(key, key, 1 + at)
    expect counter.entries[number].key == key
    expected[key] += 1 + at
  }

  for entry in counter.entries { totals[entry.key] += entry.count }
  expect totals == expected
}
