// Follows the automaton through the input, and drops the forced bits.

import parallel
import cursor/bits
import ./automaton { Automaton, State, Step, kept_bits }
import ./bit_string { Bits }
import ./bit_writer { Writer, max_put }
import ./pattern { Width }
import ./phrases { Part, Phrase }
import ./survey { Survey }

// Where the encoder is in the automaton and in the input.
type Cursor { state: State, at: Size }

// Returns the bits of the input that aren't forced. Returns none if a pattern occurs in the input,
// which then couldn't be restored.
pub fn drop_forced(coder: Automaton, surveyed: Survey) -> Bits? {
  input = surveyed.input
  if surveyed.layout is :phrased(parts) {
    return drop_by_phrases(coder, input, surveyed.width, parts)
  }

  var kept = Writer.new(input.size / 4), cursor = Cursor { state: coder.start, at: 0 }
  if surveyed.layout is :repeating(length) {
    cursor = try skip_repeats(coder.steps, input, cursor, length, edit kept)
  }

  _ = try follow(coder.steps, input.bytes, input.size, cursor, input.size, edit kept)
  kept.finish()
}

fn drop_by_phrases(coder: Automaton, input: Bits, width: Width, parts: [Part]) -> Bits? {
  var kept = Writer.new(width)
  start = Cursor { state: coder.start, at: 0 }
  _ = try follow(coder.steps, input.bytes, input.size, start, min(width - 1, input.size), edit kept)

  var pieces: List<Bits> = [kept.finish()]
  for piece in take parallel.map(parts, part => drop_in_part(coder, input, width, part)) {
    pieces.push(try piece)
  }

  bit_writer.join(pieces)
}

fn drop_in_part(coder: Automaton, input: Bits, width: Width, part: Part) -> Bits? {
  if 3 * part.phrases.entries.size < part.sequence.size {
    return drop_in_phrases(coder, width, part)
  }

  // The phrases seldom repeat, so it's quicker to follow the part from end to end.
  var kept = Writer.new((part.end - part.start) / 4)
  _ = try follow_stretch(coder, input.bytes, part.start, part.end, width, edit kept)
  kept.finish()
}

// Follows each different phrase once, and then strings their kept bits together.
simd fn drop_in_phrases(coder: Automaton, width: Width, part: Part) -> Bits? {
  // Each of these has a phrase's kept bits from the highest down, and their count in the lowest
  // byte.
  var codes = List<u64>(), total: Size = 0, scratch = Writer.new(128)
  for entry in part.phrases.entries {
    codes.push(try drop_in_phrase(coder, width, entry.key, edit scratch))
    total += scratch.size * entry.count
  }

  var kept = Writer.new(total)
  for number in part.sequence { kept.put(codes[number] & ~0xff, Int(codes[number] % 256)) }
  kept.finish()
}

inline fn drop_in_phrase(
  coder: Automaton,
  width: Width,
  phrase: Phrase,
  edit kept: Writer,
) -> u64? {
  kept.clear()
  if phrase.size() == 0 { return 0 }
  var bytes = [u8(0); 24]
  bytes.store_be64(0, phrase.before)
  bytes.store_be64(8, phrase.marked)
  _ = try follow_stretch(coder, bytes, 64, 64 + phrase.size(), width, edit kept)
  kept.first_word() | u64(kept.size)
}

// Leaves `kept` with just the bits that are kept from `start` up to `end`. The bits before `start`
// bring the automaton to the state that it would have had there.
inline fn follow_stretch(
  coder: Automaton,
  bytes: [u8],
  start: Size,
  end: Size,
  width: Width,
  edit kept: Writer,
) -> Cursor? {
  before = Cursor { state: coder.start, at: start - (width - 1) }
  first = try follow(coder.steps, bytes, end, before, start, edit kept)
  kept.clear()
  follow(coder.steps, bytes, end, first, end, edit kept)
}

// Follows the first repeat of an input whose period is `length`. If that ends in the state that it
// began in, the others would take just the same steps, so their kept bits are copied.
fn skip_repeats(
  steps: [Step],
  input: Bits,
  start: Cursor,
  length: Size,
  edit kept: Writer,
) -> Cursor? {
  first = try follow(steps, input.bytes, input.size, start, automaton.memory, edit kept)
  kept_before = kept.size
  second = try follow(steps, input.bytes, input.size, first, first.at + length, edit kept)
  if second != (Cursor { state: first.state, at: first.at + length }) { return second }

  repeats = (input.size - second.at) / length
  kept_each = kept.size - kept_before
  kept.repeat(kept_each, repeats * kept_each)
  Cursor { state: second.state, at: second.at + repeats * length }
}

// Takes each step that starts before `end`, in an input of `size` bits, and returns where the last
// of them leads.
simd fn follow(
  steps: [Step],
  bytes: [u8],
  size: Size,
  from: Cursor,
  end: Size,
  edit kept: Writer,
) -> Cursor? {
  var state = from.state, at: Int = from.at, bit = bits.peek_at(bytes, at) >> 63
  while at < end {
    // The kept bits are gathered behind a 1, which shows how many there are.
    var gathered: u64 = 1
    while at < end and gathered < 1 << max_put {
      ahead = bits.peek_at(bytes, at)
      step = steps[state | Int(bit)]
      matched = (ahead ^ step.run()).leading_zeros()

      // The input may end partway through a run.
      if matched < step.run_size() and at + matched < size { return none }
      if kept_bits(state) == 1 { gathered = 2 * gathered + bit }

      // Taking the next bit from this word means that the next lookup needn't wait for a load.
      bit = (ahead <<% step.run_size()) >> 63
      at += step.run_size()
      state = step.next
    }

    count = gathered.bit_width() - 1
    kept.put((gathered <<% (63 - count)) <<% 1, count)
  }

  Cursor { state, at }
}
