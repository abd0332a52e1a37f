// A short run of bits, as listed in an antidictionary.

import ./bit_string { Bit }
import ./digits

// The search keeps this many bits and a count in one 64-bit word.
pub const max_size = 56

// A limit on the size of patterns.
pub type PatternSize = Int where 1 <= it <= max_size

// The pattern's last bit is the lowest bit of `value`, so 0110 has the value 6 and the size 4.
pub data Pattern { value: u64, size: Int where 0 <= it <= max_size }

pub Pattern is Shown {
  fn text(self) -> Text {
    if @size == 0 { "" } else { @value.to_radix(2, @size) }
  }
}

pub spec fn Pattern.digits(self) -> [Bool] { digits.low(@value, @size) }

// Whether `value` has no bits besides the pattern's.
internal spec fn Pattern.fits(self) -> Bool { @value >> @size == 0 }

internal const empty = Pattern { value: 0, size: 0 }

pub fn Pattern.bit(self, at: Int) -> Bit {
  require 0 <= at < @size

  Int((@value >> (@size - 1 - at)) & 1)
}

internal fn Pattern.followed_by(self, bit: Bit) -> Pattern {
  require @size < max_size
  claim if @fits() { result.fits() }
  claim result.digits() == @digits() + [bit == 1]

  Pattern { value: (@value << 1) | u64(bit), size: @size + 1 }
}

internal fn Pattern.preceded_by(self, bit: Bit) -> Pattern {
  require @size < max_size

  Pattern { value: (u64(bit) << @size) | @value, size: @size + 1 }
}

// Returns a key that sorts patterns alphabetically, as long as none is the start of another.
internal fn Pattern.sort_key(self) -> Int { Int(@value << (max_size - @size)) }

// Returns how many bits two patterns start with in common, as long as neither starts the other.
internal fn Pattern.shared_size(self, other: Pattern) -> Int {
  max_size - u64(@sort_key() ^ other.sort_key()).bit_width()
}
