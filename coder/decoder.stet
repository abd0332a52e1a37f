// Follows the automaton by the kept bits, and puts the forced bits back.

import cursor/bits
import ./automaton { Automaton, State, Step, kept_bits, max_run }
import ./bit_string { Bits }
import ./bit_writer { Writer }

// Where the decoder is in the automaton and in the kept bits.
type Cursor { state: State, at: Size }

// Returns `size` bits, and where the kept bits ended. Those start at the bit `start` of `kept`.
// Returns none if there are too few of them.
pub fn restore_forced(coder: Automaton, kept: [u8], start: Size, size: Size) -> (Bits, Size)? {
  tested claim if result is some((restored, _)) { restored.size == size }

  // The size may be false, so this makes no more room than a step for each kept bit could fill.
  var output = Writer.new(min(size, max_run * 8 * kept.size) + max_run)
  cursor = Cursor { state: coder.start, at: start }
  end = follow(coder.steps, kept, cursor, 8 * kept.size, size, edit output).at
  if output.size < size { return none }

  // The input may have ended partway through a run.
  (output.finish_at(size), end)
}

// Takes steps until the output has at least `size` bits, or the kept bit at `end` is needed.
simd fn follow(
  steps: [Step],
  kept: [u8],
  from: Cursor,
  end: Size,
  size: Size,
  edit output: Writer,
) -> Cursor {
  var state = from.state, at = from.at
  loop {
    var ahead = bits.peek_at(kept, at)
    stop = min(at + 56, end)
    while output.size < size {
      step = steps[state | Int(ahead >> 63)]
      if kept_bits(state) == 1 {
        if at >= stop { break }
        (at, ahead) = (at + 1, ahead <<% 1)
      }

      output.put(step.run(), step.run_size())
      state = step.next
    }

    if output.size >= size or at >= end { return Cursor { state, at } }
  }
}
