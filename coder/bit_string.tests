test "the first bit is the highest bit of the first byte" {
  expect "{Bits.of_bytes([0b1000_0001, 0b0110_0000])}" == "1000000101100000"
  expect Bits.parse("101")?.bytes == [0b1010_0000]
}

test "bits past the end don't count" {
  expect Bits.first([0xff, 0xff], 3) == Bits.first([0xe0], 3)
  expect Bits.first([0xff], 0) == Bits.of_bytes([])
  expect Bits.first([0], 3) != Bits.first([0], 4)
}

test "digits read back the same" (flags: List<Bool>) {
  digits = flags.map(flag => if flag { "1" } else { "0" }).join("")
  parsed = Bits.parse(digits) else panic("these are digits")
  expect "{parsed}" == digits
}

test "only 0 and 1 are digits" { expect Bits.parse(each("2", "01 ", "0b1")) is none }
