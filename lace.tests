import codec
import random
import sim
import ./bench/pieces
import ./coder/samples {
  all_digits, bits_of, full_trie, noise_digits, patterns_of, repeating_digits, wordy_digits,
}
import ./notation
import ./plain { plain_body }

// Returns a stream with a good checksum, whose body has this size and these digits.
fn forged(input_size: u64, digits: Str) -> List<u8> {
  var body = List<u8>()
  leb128.put(edit body, input_size)
  envelope.seal(body + bits_of(digits.replace(" ", "")).bytes, :stream)
}

fn listed(stream: [u8]) -> List<Text> { absent_patterns(stream).map(absent => "{absent}") }

test "the body, worked by hand" {
  // 11 forces five zeros, and costs two nodes besides the root. 00 would only force four ones.
  stream = compress(bits_of("1010101010"))
  expect stream == forged(10, "01 01 00  11111")
  expect listed(stream) == ["11"]
}

test "nothing comes back as nothing" {
  stream = compress(bits_of(""))
  expect stream == forged(0, "00") and decompress(stream) == bits_of("")
}

test "every short input comes back" {
  for digits in all_digits(10) {
    expect decompress(compress(bits_of(digits))) == bits_of(digits)
  }
}

test "any bytes come back" (bytes: List<u8>, limit: PatternSize) {
  expect decompress(compress(Bits.of_bytes(bytes), limit)).bytes == bytes
}

test "repetitive inputs come back" (seed: u32, size: u16, limit: PatternSize) {
  input = bits_of(wordy_digits(seed, size % 4096))
  expect decompress(compress(input, limit)) == input
}

test "an input that ends in forced bits keeps its exact length" {
  for size in 300..400 {
    input = bits_of("0010111".repeat(60)[..size])
    stream = compress(input)
    expect stream.size <= 25 and decompress(stream) == input
  }
}

test "listed patterns are absent, short and minimal" (seed: u32, size: u16, limit: PatternSize) {
  digits = wordy_digits(seed, size % 4096)
  for word in listed(compress(bits_of(digits), limit)) {
    expect not digits.contains(word) and word.size <= limit
    expect digits.contains(word[1..]) and digits.contains(word[..word.size - 1])
  }
}

test "patterns never make a stream longer" (seed: u32, size: u16, limit: PatternSize) {
  digits = wordy_digits(seed, size % 4096)
  without_patterns = forged(u64(digits.size), "00{digits}")
  expect compress(bits_of(digits), limit).size <= without_patterns.size
}

test "noise is stored as it is" {
  var rng = random.new(1)
  stream = compress(Bits.of_bytes(rng.bytes(4000)))
  expect listed(stream).is_empty() and stream.size == 4000 + 20
}

test "a stream that's cut short or has any bit flipped is refused" {
  stream = compress(bits_of(wordy_digits(3, 2000)))
  expect not listed(stream).is_empty()
  for size in 0..stream.size {
    expect decompress(stream[..size]) fails :truncated
    expect absent_patterns(stream[..size]) fails :truncated
  }

  for at in 0..8 * stream.size {
    var damaged = copy stream
    damaged[at / 8] ^= u8(1) << (at % 8)
    expect decompress(damaged) fails _
  }
}

test "a stream may hold as many bits as the caller allows, and no more" {
  stream = compress(bits_of("0".repeat(1000)))
  expect decompress(stream, max_bits: 1000).size == 1000
  expect decompress(stream, max_bits: 999) fails :too_large(1000)
  expect decompress(forged(1 << 50, "01 00"), max_bits: 1 << 20) fails :too_large(_)
}

test "a few bytes can't fill the memory of a caller who gave no limit" {
  expect forged(1 << 40, "01 00").size == 23
  size = each(default_max_bits + 1, 1 << 40, 1 << 56)
  expect decompress(forged(u64(size), "01 00")) fails :too_large(_)
}

test "a few bits can't bring a large trie past the caller's limit" {
  stream = forged(8, full_trie(14) + "00000000")
  expect decompress(stream, max_bits: 1000) fails :malformed
  expect absent_patterns(stream) fails :malformed
}

test "a stream may be as long as one with no patterns, and no longer" {
  // The pattern 11 costs four bits, and saves none of these.
  expect decompress(forged(10, "01 01 00  0000000000")) == bits_of("0000000000")
  expect decompress(forged(14, "01 01 00  00000000000000")) fails :malformed
  expect decompress(forged(15, "01 01 00  000000000000000")) == bits_of("000000000000000")
}

test "a good checksum doesn't excuse a malformed body" {
  expect decompress(forged(4, "00 1011")) == bits_of("1011")

  // There's no size, or no trie.
  expect decompress(envelope.seal(each("", "a"), :stream)) fails :malformed

  expect decompress(forged(~u64(0), "00")) fails :malformed
  expect decompress(forged(1, "11 00 00")) fails :malformed             // Both bits are forbidden.
  expect decompress(forged(3, "00 1011")) fails :malformed              // A bit is left over.
  expect decompress(forged(4, "00 1011 00 00000000")) fails :malformed  // So is a byte.

  // A byte is left over, though the stream is shorter than one with no patterns.
  expect decompress(forged(100, "01 00 0000 00000000")) fails :malformed

  // The bits run out.
  expect decompress(forged(1 << 50, "00 1011"), max_bits: 1 << 50) fails :malformed
}

test "a stream with a kept bit left over is refused, but its patterns can still be listed" {
  stream = codec.from_hex("4c41433103000000000000000a53f0ab5ffeb3") else panic("it's hex")
  expect decompress(stream) fails :malformed
  expect listed(stream) == ["11"]
}

fn expect_refused_or_sound(stream: [u8]) {
  words = listed(stream) catch :malformed { return }
  output = decompress(stream, max_bits: 20_000) catch e {
    expect e is :malformed | :too_large(_)
    return
  }

  digits = "{output}"
  expect words.all(word => not digits.contains(word))
}

// The checksum stops random damage before it reaches the decoder, so these tests seal it in.
test "a forged stream is refused, or avoids its patterns" (seed: u32, flips: List<u16>) {
  var body = copy envelope.open(compress(bits_of(wordy_digits(seed, 1000))), :stream)
  for flip in flips.first_items(3) { body[flip / 8 % body.size] ^= u8(1) << (flip % 8) }
  expect_refused_or_sound(envelope.seal(body, :stream))
}

test "so is every forged stream with two bytes of trie and kept bits" {
  for rest in 0..1 << 16 {
    expect_refused_or_sound(envelope.seal([9, u8(rest / 256), u8(rest % 256)], :stream))
  }
}

// Returns a stream whose trie has these patterns, and whose kept bits are any digits at all.
fn forged_with(words: [Text], kept: Str, input_size: Int) -> List<u8> {
  forged(u64(input_size), "{Trie.of(patterns_of(words.sorted())).stored}{kept}")
}

// The plain version keeps no state. It returns `size` digits, and how many kept digits they took.
fn plainly_restored(words: [Text], kept: Str, size: Size) -> (Text, Size) {
  var digits = "", used: Size = 0
  while digits.size < size {
    if words.first_where(word => digits.ends_with(word[..word.size - 1])) is some(word) {
      digits.add(if word.ends_with("0") { "1" } else { "0" })
    } else {
      digits.add(if used < kept.size { kept[used..used + 1] } else { "0" })
      used += 1
    }
  }

  (digits, used)
}

// Whole bytes are only decoded at once if there are over a thousand of them, and repeats are only
// skipped if the kept bits repeat.
test "a long forged stream is accepted just when its size fits its kept bits" {
  set_time_limit(120s)
  choices: List<List<Text>> = [[], ["11"], ["000", "10101", "11"], ["101", "1001", "10001", "11"]]
  words = choices[each(0..4)]
  kept = if each(false, true) { noise_digits(1, 20_000) } else { noise_digits(2, 100).repeat(200) }
  (digits, used) = plainly_restored(words, kept, 19_000)
  expect decompress(forged_with(words, kept[..used], 19_000)) == bits_of(digits)

  expect decompress(forged_with(words, kept[..used - 8], 19_000)) fails :malformed
  expect decompress(forged_with(words, kept[..used] + "1", 19_000)) fails :malformed
  expect decompress(
    forged_with(words, kept, each(0, 9000, 20_100, default_max_bits))
  ) fails :malformed
}

test "a long stream's trie can be anything" (trie_start: [u8; 3], seed: u32, size: u16) {
  kept = if seed % 2 == 0 { noise_digits(seed, 12_000) } else { repeating_digits(seed) }
  trie_digits = "{Bits.of_bytes(trie_start.list())}"[..seed % 24]
  expect_refused_or_sound(forged(size % 20_000, "{trie_digits}{"0".repeat(seed % 40)}{kept}"))
}

// Each of these parts of a stream may be far larger than the others.
test "max_bits limits the memory that any stream takes" (seed: u32, size: u16, context_size: u8) {
  stated_size = each(Int(size % 64), Int(size))
  trie_digits = each("00", "01 00", "01 01 00", full_trie(context_size % 14))
  kept = noise_digits(seed, each(0, stated_size / 2, stated_size, 50_000))
  stream = forged(u64(stated_size), trie_digits + kept)
  for max_bits in [0, stated_size] {
    allocated = sim.bytes_allocated(() => {
      _ = decompress(stream, max_bits) catch _ {}
    })

    expect allocated <= 4096 + 64 * max_bits
  }
}

test "long inputs come back, under any limit" (seed: u32, limit: PatternSize) {
  input = bits_of(wordy_digits(seed, 17_000) + wordy_digits(seed ^ 1, 17_000))
  expect decompress(compress(input, limit)) == input
}

fn expect_as_plain(digits: Str, limit: PatternSize) {
  stream = forged(u64(digits.size), plain_body(digits, limit))
  expect compress(bits_of(digits), limit) == stream and decompress(stream) == bits_of(digits)
}

test "short inputs give the plain version's stream" (seed: u32, size: u16, limit: PatternSize) {
  expect_as_plain(wordy_digits(seed, size % 1000), limit)
}

test "so do inputs that repeat" {
  expect_as_plain(repeating_digits(u32(each(0..12))), each(9, 56))
}

test "so do a motif, an edging and a strip" {
  set_time_limit(120s)
  var rng = random.new(1)
  (rows, repeats) = each((12, 1), (9, 6), (300, 1))
  instructions = pieces.rows(edit rng, rows, is_mixed: each(false, true)).repeat(repeats)
  expect_as_plain("{notation.to_bits(instructions)}", longest_pattern)
}
