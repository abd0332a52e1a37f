import random
import sim
import ./samples { bits_of, digits_of, noise_digits }

test "puts follow one another, and the writer grows to fit" (puts: List<(u64, u8)>, room: u8) {
  var writer = Writer.new(room), digits = ""
  for (word, size) in puts {
    count = size % 65
    writer.put_wide(if count == 64 { word } else { top_bits(word, count) }, count)
    digits.add(word.to_radix(2, 64)[..count])
  }

  expect writer.finish() == bits_of(digits)
}

test "a long writer grows in small steps, but isn't copied at each of them" {
  var writer = Writer.new(0)
  allocated = sim.bytes_allocated(() => {
    while writer.size < 8 * 40 * max_spare { writer.put(0, max_put) }
  })

  expect writer.bytes.size <= 42 * max_spare and allocated <= 5 * writer.bytes.size
}

test "any run of bits can be appended at any place" {
  var rng = random.new(1)
  source = Bits.of_bytes(rng.bytes(100))
  digits = "{source}"
  (used, from) = (each(0..9), each(0..9))
  for count in [0, 1, 7, 8, 9, 16, 17, 64, 300, source.size - from] {
    var writer = Writer.new(0)
    writer.put(top_bits(u64.max_value(), used), used)
    writer.append(source.bytes, from, count)
    writer.put(1 << 62, 2)
    expect writer.finish() == bits_of("{"1".repeat(used)}{digits[from..from + count]}01")
  }
}

test "joining keeps the parts in order" (parts: List<List<Bool>>) {
  expect join(parts.map(flags => bits_of(digits_of(flags)))) == bits_of(digits_of(parts.flatten()))
}

test "the last bits can be repeated for any count" (seed: u32, size: u8, back: u8, count: u16) {
  var digits = noise_digits(seed, 1 + Int(size)), writer = Writer.new(0)
  period = 1 + back % each(digits.size, min(digits.size, 10))
  writer.append(bits_of(digits).bytes, 0, digits.size)
  writer.repeat(period, count % 2000)
  writer.put(1 << 62, 2)
  for _ in 0..count % 2000 { digits.push(digits[digits.size - period]) }
  expect writer.finish() == bits_of("{digits}01")
}

test "a clip of any size can be put at any place" {
  digits = noise_digits(1, 300)
  var source = Writer.new(0)
  source.append(bits_of(digits).bytes, 0, digits.size)
  used = each(0..9)
  for count in 0..=max_clip {
    var writer = Writer.new(0)
    writer.put(top_bits(u64.max_value(), used), used)
    writer.put_clip(source.clip(u8(count)), u8(count))
    writer.put(1 << 62, 2)
    expect writer.finish() == bits_of("{"1".repeat(used)}{digits.last_bytes(count)}01")
  }
}
