// Why reading a byte at a time gives the same letters as reading a bit at a time.

part of notation

spec fn is_carry(carry: Int) -> Bool { 0 <= carry < 48 and carry % 8 == 0 }

// What the plain reader has gathered when there's this carry.
spec fn gathered(carry: Int) -> Int { carried_bits.get(carry / 8) else 1 }

// Whether some bits lead from one carry to another, and finish these letters.
spec fn reads(from: Int, bits: [Bool], letters: [u8], to: Int) -> Bool {
  is_carry(to)
    and left_after(gathered(from), bits) == gathered(to)
    and unpacked(gathered(from), bits) == letters
}

// The same, for just the number of letters.
spec fn counts(from: Int, bits: [Bool], count: Int, to: Int) -> Bool {
  is_carry(to)
    and left_after(gathered(from), bits) == gathered(to)
    and unpacked(gathered(from), bits).size == count
}

proof fn letter_is_right(code: Int) {
  require 2 <= code < 2 << max_code_size
  claim (letter_of_code[code] is none) == (codes.letter_of(code) is none)
  claim if letter_of_code[code] is some(letter) { codes.letter_of(code) == some(u8(letter)) }
}

spec fn Reading.next(self, k: Int) -> Int { Int((@carries >> (8 * k.clamp(0, 7))) % 256) }

// Whether a reading has what a byte does after the `k`th carry.
spec fn Reading.suits(self, byte: Int, k: Int) -> Bool {
  0 <= k < 6 and 0 <= byte < 256 and is_right(byte, 8 * k, @finished[k], @next(k))
}

spec fn is_right(byte: Int, from: Int, finished: Finished, to: Int) -> Bool {
  opaque

  claim if result { is_carry(to) }

  0 <= byte < 256 and reads(from, low(u64(byte), 8), finished.letters[..Int(finished.count)], to)
}

// Whether a word has what counting needs of a reading, for the `k`th carry.
spec fn Reading.is_counted(self, word: u64, k: Int) -> Bool {
  0 <= k < 6 and (word >> (10 * k)) % 1024 == 64 * @finished[k].count + 10 * (@next(k) / 8)
}

proof fn Tables.are_right(self, byte: Int, k: Int) {
  require 0 <= byte < 256, 0 <= k < 6
  claim @readings[byte].suits(byte, k) and @readings[byte].is_counted(@countings[byte], k)
}

// The bits of the first `end` bytes.
spec fn bits_to(bytes: [u8], end: Int) -> [Bool] { stretch(bytes, 0, 8 * end) }

proof fn one_more_byte(bytes: [u8], at: Int, first: Int, carry: Int) {
  require 0 <= at < bytes.size, is_carry(carry)
  require left_after(gathered(first), bits_to(bytes, at)) == gathered(carry)

  spec finished = tables.readings[bytes[at]].finished[carry / 8]
  claim reads(
    first,
    bits_to(bytes, at + 1),
    unpacked(gathered(first), bits_to(bytes, at)) + finished.letters[..Int(finished.count)],
    tables.readings[bytes[at]].next(carry / 8),
  )

  tables.are_right(bytes[at], carry / 8)
  digits.byte_of(bytes, at)
  codes.readings_join(gathered(first), bits_to(bytes, at), low(u64(bytes[at]), 8))
}

proof fn letters_grow(bytes: [u8], first: Int, end: Int) {
  require 0 <= end <= bytes.size
  claim unpacked(gathered(first), bits_to(bytes, end)).size
    <= unpacked(gathered(first), bits_to(bytes, bytes.size)).size

  codes.readings_join(gathered(first), bits_to(bytes, end), stretch(bytes, 8 * end, 8 * bytes.size))
}

// Reading some of the bytes carries on from reading those before them.
proof fn one_more_part(bytes: [u8], start: Int, end: Int) {
  require 0 <= start <= end <= bytes.size

  spec middle = left_after(1, bits_to(bytes, start))
  spec own = bits_to(bytes[start..end], end - start)
  claim left_after(1, bits_to(bytes, end)) == left_after(middle, own)
  claim unpacked(1, bits_to(bytes, end))
    == unpacked(1, bits_to(bytes, start)) + unpacked(middle, own)

  digits.bytes_agree(bytes[start..end], 0, bytes, start, end - start)
  codes.readings_join(1, bits_to(bytes, start), own)
}

// Bits that repeat are the same after any number of repeats.
proof fn later_repeat(bits: [Bool], length: Int, count: Int, size: Int) {
  require digits.repeats(bits, length),
    length > 0,
    count >= 0,
    size >= 0,
    count * length + size <= bits.size
  claim bits[..count * length + size] == bits[..count * length] + bits[..size]

  prove every at in 0..size { bits[count * length + at] == bits[at] } by {
    digits.repeats_first(bits, length, count * length + at)
  }
}
