// Finds out how an input repeats itself, which saves work for both the search and the encoder.

import ./bit_string { Bits }
import ./pattern { Width }
import ./period
import ./phrases { Part }

// An input of up to this many bits is quicker to work on as it is.
pub const max_short = 1 << 15

pub type Layout =
  | short
  | repeating(Size)  // It has this period.
  | phrased(List<Part>)

// `width` is the most bits that a pattern may have.
pub data Survey { input: read Bits, width: Width, layout: Layout }

pub fn Survey.of(input: Bits, width: Width) -> Survey {
  layout: Layout = if period.find(input.bytes, input.size) is some(length) {
    :repeating(length)
  } else if input.size <= max_short {
    :short
  } else {
    :phrased(phrases.cut(input, width))
  }

  Survey { input, width, layout }
}
