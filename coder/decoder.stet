// Follows the automaton by the kept bits, and puts the forced bits back.

import cursor/bits
import ./automaton { Automaton, State, Step, kept_bits, max_run }
import ./bit_string { Bits }
import ./bit_writer { Writer }
import ./period

// Where the decoder is in the automaton and in the kept bits.
type Cursor { state: State, at: Size }

// Returns `size` bits, and where the kept bits ended. Those start at the bit `start` of `kept`.
// Returns none if there are too few of them.
pub fn restore_forced(coder: Automaton, kept: [u8], start: Size, size: Size) -> (Bits, Size)? {
  tested claim if result is some((restored, _)) { restored.size == size }

  // The size may be false, so this makes no more room than a step for each kept bit could fill.
  var output = Writer.new(min(size, max_run * 8 * kept.size) + max_run)
  var cursor = Cursor { state: coder.start, at: start }
  cursor = skip_repeats(coder.steps, kept, cursor, size, edit output)
  end = follow(coder.steps, kept, cursor, 8 * kept.size, size, edit output).at
  if output.size < size { return none }

  // The input may have ended partway through a run.
  (output.finish_at(size), end)
}

// If the kept bits repeat, this follows their first repeat. If that ends in the state that it began
// in, the others would take just the same steps, so their output is copied.
fn skip_repeats(
  steps: [Step],
  kept: [u8],
  start: Cursor,
  size: Size,
  edit output: Writer,
) -> Cursor {
  // The first bits were kept before the automaton had a full memory, and the last byte is padded.
  skipped = (start.at + automaton.memory).ceil_div(8)
  middle = kept.slice(skipped, kept.size - 1) else return start
  length = period.find(middle, 8 * middle.size) else return start

  first = follow(steps, kept, start, 8 * skipped, size, edit output)
  restored_before = output.size
  second = follow(steps, kept, first, first.at + length, size, edit output)
  if second.state != first.state or output.size >= size { return second }

  restored_each = output.size - restored_before
  repeats = min(8 * middle.size / length - 1, (size - output.size) / restored_each)
  output.repeat(restored_each, repeats * restored_each)
  Cursor { state: second.state, at: second.at + repeats * length }
}

// Takes steps until the output has at least `size` bits, or the kept bit at `end` is needed.
simd fn follow(
  steps: [Step],
  kept: [u8],
  from: Cursor,
  end: Size,
  size: Size,
  edit output: Writer,
) -> Cursor {
  var state = from.state, at = from.at
  loop {
    var ahead = bits.peek_at(kept, at)
    stop = min(at + 56, end)
    while output.size < size {
      step = steps[state | Int(ahead >> 63)]
      if kept_bits(state) == 1 {
        if at >= stop { break }
        (at, ahead) = (at + 1, ahead <<% 1)
      }

      output.put(step.run(), step.run_size())
      state = step.next
    }

    if output.size >= size or at >= end { return Cursor { state, at } }
  }
}
