import ./samples { bits_of, noise_digits, repeating_digits }

fn period_of(digits: Str) -> Size? { find(bits_of(digits).bytes, digits.size) }

test "a repeat is found, wherever the last one is cut" {
  size = each(64, 65, 319, 320, 321, 1024, 1499)
  expect period_of(noise_digits(1, size).repeat(50)[..3000 + each(0..9)]) == size
}

test "a short repeat is found as a multiple" {
  expect period_of("0".repeat(3000)) == 64 and period_of("0010111".repeat(400)) == 70
}

test "one bit that's out of place is noticed" {
  digits = noise_digits(1, 701).repeat(3)
  for at in 0..digits.size {
    var bytes = copy bits_of(digits).bytes
    bytes[at / 8] ^= u8(0x80) >> (at % 8)
    expect find(bytes, digits.size) is none
  }
}

test "whatever is found is a period" (seed: u32) {
  digits = repeating_digits(seed)
  if period_of(digits) is some(period) {
    expect 2 * period <= digits.size and digits[period..] == digits[..digits.size - period]
  }
}

test "a text's repeat is found, unless a letter is out of place" {
  text = noise_digits(1, 300).repeat(9)[..2500]
  expect find_in_bytes(text) == 300 and find_in_bytes("{text}?") is none
  expect find_in_bytes("C".repeat(2000)) == 64 and find_in_bytes("{"C".repeat(2000)}T") is none
}
