// A string of bits whose length needn't be a whole number of bytes.

import cursor/bits
import ./digits { is_set, stretch }

// The first bit is the highest bit of the first byte. The last byte is padded with zeros, so two
// strings are equal exactly when they have the same bits.
pub type Bits { pub readonly bytes: List<u8>, pub readonly size: Size }
  where bytes.size == (size + 7) / 8
  claim every at in @size..8 * @bytes.size { not is_set(@bytes, at) }

pub spec fn Bits.digits(self) -> [Bool] { stretch(@bytes, 0, @size) }

pub proof fn equal_by_digits(a: Bits, b: Bits) {
  claim (a == b) == (a.digits() == b.digits())

  if a.digits() == b.digits() { digits.same_bytes(a.bytes, b.bytes) }
}

pub Bits is Equal

pub Bits is Shown {
  fn text(self) -> Text {
    var digits = ""
    for at in 0..@size {
      digits.push(if @bit(at) == 1 { '1' } else { '0' })
    }

    digits
  }
}

pub type Bit = Int where 0 <= it <= 1

// Returns every bit of the bytes.
pub fn Bits.of_bytes(take bytes: List<u8>) -> Bits { Bits { size: 8 * bytes.size, bytes } }

// Returns the first `size` bits of the bytes.
pub fn Bits.first(take bytes: List<u8>, size: Size) -> Bits {
  require size <= 8 * bytes.size
  claim result.size == size and result.digits() == stretch(bytes, 0, size)

  proof digits.bits_of_bytes(bytes)
  bytes.truncate((size + 7) / 8)
  if size % 8 != 0 { bytes[size / 8] &= ~(u8(0xff) >> (size % 8)) }
  proof digits.bits_of_bytes(bytes)
  Bits { bytes, size }
}

// Reads digits such as "0110". Returns none if there's any other character.
pub fn Bits.parse(digits: Str) -> Bits? {
  var writer = bits.Writer.new()
  for digit in digits.bytes { writer.put(try digit.to_digit(2), 1) }
  Bits.first(writer.finish(), digits.size)
}

pub fn Bits.bit(self, at: Size) -> Bit {
  require at < @size
  claim (result == 1) == @digits()[at]

  Int((@bytes[at / 8] >> (7 - at % 8)) & 1)
}
