// Finds out how an input repeats itself, which saves work for both the search and the encoder.

import ./bit_string { Bits }
import ./digits { repeats }
import ./pattern { PatternSize }
import ./period
import ./phrases { Part }

// An input of up to this many bits is quicker to work on as it is.
pub const max_short = 1 << 15

pub type Layout =
  | short
  | repeating(Size)  // It has this period.
  | phrased(List<Part>)

// `width` is the most bits that a pattern may have.
pub data Survey { input: read Bits, width: PatternSize, layout: Layout }

// Whether the input really is as the layout says. The search and the encoder both trust that.
pub spec fn Survey.is_true(self) -> Bool {
  match @layout {
    :short => true
    :repeating(length) =>
      @input.size >= 1024 and 0 < length <= @input.size / 2 and repeats(@input.digits(), length)
    :phrased(parts) => phrases.cover(parts, @input, @width)
  }
}

pub fn Survey.of(input: Bits, width: PatternSize) -> Survey {
  claim result.is_true() and result.input == input and result.width == width

  layout: Layout = if period.find(input.bytes, input.size) is some(length) {
    :repeating(length)
  } else if input.size <= max_short {
    :short
  } else {
    :phrased(phrases.cut(input, width))
  }

  Survey { input, width, layout }
}
