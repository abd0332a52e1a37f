test "nothing is lost when keys are evicted" (keys: List<u8>) {
  var counter = Counter<u8>.new(2, 0), totals = [0; 256], expected = [0; 256]
  for at, key in keys + keys {
    counter.add(key, key, 1 + at, evicted => { totals[evicted.key] += evicted.count })
    expected[key] += 1 + at
  }

  counter.each_left(left => { totals[left.key] += left.count })
  expect totals == expected
}
