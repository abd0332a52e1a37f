// Follows the automaton through the input, and drops the forced bits.

import cursor/bits
import ./automaton { Automaton, State, Step, kept_bits }
import ./bit_string { Bits }
import ./bit_writer { Writer, max_put }
import ./period

// Where the encoder is in the automaton and in the input.
type Cursor { state: State, at: Size }

// Returns the bits of the input that aren't forced. Returns none if a pattern occurs in the input,
// which then couldn't be restored.
pub fn drop_forced(coder: Automaton, input: Bits) -> Bits? {
  var kept = Writer.new(input.size / 4), cursor = Cursor { state: coder.start, at: 0 }
  if period.find(input.bytes, input.size) is some(length) {
    cursor = try skip_repeats(coder.steps, input, cursor, length, edit kept)
  }

  _ = try follow(coder.steps, input, cursor, input.size, edit kept)
  kept.finish()
}

// Follows the first repeat of an input whose period is `length`. If that ends in the state that it
// began in, the others would take just the same steps, so their kept bits are copied.
fn skip_repeats(
  steps: [Step],
  input: Bits,
  start: Cursor,
  length: Size,
  edit kept: Writer,
) -> Cursor? {
  first = try follow(steps, input, start, automaton.memory, edit kept)
  kept_before = kept.size
  second = try follow(steps, input, first, first.at + length, edit kept)
  if second != (Cursor { state: first.state, at: first.at + length }) { return second }

  repeats = (input.size - second.at) / length
  kept_each = kept.size - kept_before
  kept.repeat(kept_each, repeats * kept_each)
  Cursor { state: second.state, at: second.at + repeats * length }
}

// Takes each step that starts before `end`, and returns where the last of them leads.
simd fn follow(steps: [Step], input: Bits, from: Cursor, end: Size, edit kept: Writer) -> Cursor? {
  bytes = input.bytes[..]
  var state = from.state, at = from.at, bit = bits.peek_at(bytes, at) >> 63
  while at < end {
    // The kept bits are gathered behind a 1, which shows how many there are.
    var gathered: u64 = 1
    while at < end and gathered < 1 << max_put {
      ahead = bits.peek_at(bytes, at)
      step = steps[state | Int(bit)]
      matched = (ahead ^ step.run()).leading_zeros()

      // The input may end partway through a run.
      if matched < step.run_size() and at + matched < input.size { return none }
      if kept_bits(state) == 1 { gathered = 2 * gathered + bit }

      // Taking the next bit from this word means that the next lookup needn't wait for a load.
      bit = (ahead <<% step.run_size()) >> 63
      at += step.run_size()
      state = step.next
    }

    count = gathered.bit_width() - 1
    kept.put((gathered <<% (63 - count)) <<% 1, count)
  }

  Cursor { state, at }
}
