// Follows the automaton through the input, and drops the forced bits.

part proofs/encoder

import parallel
import ./automaton { Automaton, State, Step, kept_count, max_run }
import ./bit_string { Bits }
import ./bit_writer { Writer, max_put }
import ./digits { is_clean, is_set, low, peek, repeats, stretch, top }
import ./model { is_state }
import ./pattern { PatternSize }
import ./phrases { Part, Phrase }
import ./survey { Survey }
import ./trie { Trie }

must only panic explicitly

// Where the encoder is in the automaton and in the input, and where it started.
type Cursor { state: State, at: Size, origin: ProofOnly<Size> }

inline fn Cursor.new(coder: Automaton, at: Size) -> Cursor {
  Cursor { state: coder.start, at, origin: proof_only(at) }
}

// Returns the bits of the input that aren't forced. Returns none if a pattern occurs in the input,
// which then couldn't be restored.
pub fn drop_forced(coder: Automaton, surveyed: Survey) -> Bits? {
  proved require surveyed.is_true() and coder.dictionary.depth <= surveyed.width

  // Whatever the layout, it gives the plain encoder's answer.
  spec text = surveyed.input.digits()
  claim if result is some(kept) {
    model.accepts(coder.dictionary, text) and kept.digits() == model.encoded(coder.dictionary, text)
  }

  input = surveyed.input
  if surveyed.layout is :phrased(parts) {
    return drop_by_phrases(coder, input, surveyed.width, parts)
  }

  var kept = Writer.new(input.size / 4), cursor = Cursor.new(coder, 0)
  if surveyed.layout is :repeating(length) {
    cursor = try skip_repeats(coder, input, cursor, length, edit kept)
  }

  last = try follow(coder, input.bytes, input.size, cursor, input.size, edit kept)
  proof has_ended(coder.dictionary, input.bytes, input.size, last)
  kept.finish()
}

fn drop_by_phrases(coder: Automaton, input: Bits, width: PatternSize, parts: [Part]) -> Bits? {
  proved require phrases.cover(parts, input, width) and coder.dictionary.depth <= width
  claim if result is some(kept) {
    model.accepts(coder.dictionary, input.digits())
      and kept.digits() == model.encoded(coder.dictionary, input.digits())
  }

  var kept = Writer.new(width)
  (start, end) = (Cursor.new(coder, 0), min(width - 1, input.size))
  last = try follow(coder, input.bytes, end, start, end, edit kept)
  proof has_ended(coder.dictionary, input.bytes, end, last)

  spec (context, head) = (stretch(input.bytes, 0, end), kept.written())
  prove head == model.encoded(coder.dictionary, context)
  var outputs: List<Bits> = [kept.finish()]
  spec var rest: [Bool] = []
  for at, output in take parallel.map(parts, part => drop_in_part(coder, input, width, part)) {
    invariant outputs.flat_map(each => each.digits()) == head + rest
    invariant if at == 0 {
      rest == []
    } else {
      keeps_between(coder.dictionary, input.bytes, width, width - 1, parts[at - 1].end, rest)
    }

    more = try output
    proof {
      // These kept bits are this part's, and they carry on from those before them.
      prove keeps_between(
        coder.dictionary,
        input.bytes,
        width,
        parts[at].start,
        parts[at].end,
        more.digits(),
      )
      if at == 0 { prove rest + more.digits() == more.digits() }
      if at > 0 {
        kept_stretches_join(
          coder.dictionary,
          input.bytes,
          width,
          width - 1,
          parts[at].start,
          parts[at].end,
          rest,
          more.digits(),
        )
      }
    }

    spec rest = rest + more.digits()
    outputs.push(more)
  }

  // The first part's context is all the input before it, so the outputs make up the whole.
  proof if parts.size > 0 {
    unfold keeps(coder.dictionary, context, stretch(input.bytes, width - 1, input.size), rest)
    digits.stretches_join(input.bytes, 0, width - 1, input.size)
  }

  bit_writer.join(outputs)
}

fn drop_in_part(coder: Automaton, input: Bits, width: PatternSize, part: Part) -> Bits? {
  require width - 1 <= part.start < part.end <= input.size
  proved require part.is_spelled(input.bytes, width) and coder.dictionary.depth <= width
  claim if result is some(kept) {
    keeps_between(coder.dictionary, input.bytes, width, part.start, part.end, kept.digits())
  }

  if 3 * part.phrases.entries.size < part.sequence.size {
    return drop_in_phrases(coder, input.bytes, width, part)
  }

  // The phrases seldom repeat, so it's quicker to follow the part from end to end.
  var kept = Writer.new((part.end - part.start) / 4)
  _ = try follow_stretch(coder, input.bytes, part.start, part.end, width, edit kept)
  kept.finish()
}

// Follows each different phrase once, and then strings their kept bits together.
simd fn drop_in_phrases(coder: Automaton, bytes: [u8], width: PatternSize, part: Part) -> Bits? {
  require width - 1 <= part.start < part.end
  proved require part.is_spelled(bytes, width) and coder.dictionary.depth <= width
  claim if result is some(kept) {
    keeps_between(coder.dictionary, bytes, width, part.start, part.end, kept.digits())
  }

  var codes = List<u64>(), total: Size = 0, scratch = Writer.new(128)
  for at, entry in part.phrases.entries {
    invariant codes.size == at
    invariant every i in 0..at {
      is_code(coder.dictionary, width, part.phrases.entries[i].key, codes[i])
    }

    codes.push(try drop_in_phrase(coder, width, entry.key, edit scratch))
    total = add_copies(total, scratch.size, entry.count) else panic("a part's counts are in range")
  }

  var kept = Writer.new(total)
  proof { unfold part.is_spelled(bytes, width) }
  for at, number in part.sequence {
    invariant if at == 0 {
      kept.size == 0
    } else {
      keeps_between(coder.dictionary, bytes, width, part.start, part.cuts[at], kept.written())
    }

    (word, count) = (codes[number] & ~0xff, Int(codes[number] % 256))
    proof {
      (phrase, start, end) = (part.phrases.entries[number].key, part.cuts[at], part.cuts[at + 1])
      prove phrase.spans(bytes, width, start, end)
        and is_code(coder.dictionary, width, phrase, codes[number])
      if at > 0 {
        kept_stretches_join(
          coder.dictionary,
          bytes,
          width,
          part.start,
          start,
          end,
          kept.written(),
          top(word, count),
        )
      }
    }

    kept.put(word, count)
  }

  kept.finish()
}

inline fn add_copies(total: Size, size: Size, count: Int) -> Size? {
  Size.of(try total.checked_add(try size.checked_mul(count)))
}

inline fn drop_in_phrase(
  coder: Automaton,
  width: PatternSize,
  phrase: Phrase,
  edit kept: Writer,
) -> u64? {
  claim if result is some(code) { is_code(coder.dictionary, width, phrase, code) }

  kept.clear()
  if phrase.size() == 0 { return 0 }
  var bytes = [u8(0); 24]
  bytes.store_be64(0, phrase.before)
  bytes.store_be64(8, phrase.marked)
  proof {
    digits.bits_of_word(bytes, 0)
    digits.bits_of_word(bytes, 8)
    prove stretch(bytes, 64 - (width - 1), 64) == low(phrase.before, width - 1)
    prove stretch(bytes, 64, 64 + phrase.size()) == top(phrase.marked, phrase.size())
  }

  _ = try follow_stretch(coder, bytes, 64, 64 + phrase.size(), width, edit kept)
  word = kept.first_word()
  proof {
    if kept.size <= max_put { count_fits_below(word, kept.size) }
  }

  word | u64(kept.size)
}

// Leaves `kept` with just the bits that are kept from `start` up to `end`. The bits before `start`
// bring the automaton to the state that it would have had there.
inline fn follow_stretch(
  coder: Automaton,
  bytes: [u8],
  start: Size,
  end: Size,
  width: PatternSize,
  edit kept: Writer,
) -> Cursor? {
  require width - 1 <= start <= end <= 8 * bytes.size
  claim if result is not none {
    keeps_between(coder.dictionary, bytes, width, start, end, kept.written())
      and kept.size <= end - start
  }

  before = Cursor.new(coder, start - (width - 1))
  first = try follow(coder, bytes, end, before, start, edit kept)
  kept.clear()
  last = try follow(coder, bytes, end, first, end, edit kept)
  proof {
    (context, text) = (stretch(bytes, before.at, start), stretch(bytes, start, end))
    model.join_runs(coder.dictionary, coder.start, context, text)
  }

  last
}

// Follows the first repeat of an input whose period is `length`. If that ends in the state that it
// began in, the others would take just the same steps, so their kept bits are copied.
fn skip_repeats(
  coder: Automaton,
  input: Bits,
  start: Cursor,
  length: Size,
  edit kept: Writer,
) -> Cursor? {
  require start.at == 0, length > 0, automaton.memory + max_run + length <= input.size
  proved require start.is_reached(coder.dictionary, input.bytes, input.size)
    and repeats(input.digits(), length)
  claim if result is some(last) {
    advances(
      coder.dictionary,
      input.bytes,
      input.size,
      start,
      (old kept).written(),
      last,
      kept.written(),
    )
  }

  spec before = kept.written()
  first = try follow(coder, input.bytes, input.size, start, automaton.memory, edit kept)
  kept_before = kept.size
  spec lead_in = kept.written()
  second = try follow(coder, input.bytes, input.size, first, first.at + length, edit kept)
  spec once = kept.written()
  prove once[before.size..] == lead_in[before.size..] + once[lead_in.size..]
  if second.state != first.state or second.at != first.at + length { return second }

  count = (input.size - second.at) / length
  kept_each = kept.size - kept_before
  proof keeps_no_more(coder.dictionary, input.bytes, input.size, first, lead_in, second, once)
  prove 0 <= count * kept_each <= count * length <= input.size
  kept.repeat(kept_each, count * kept_each)
  last = Cursor { ..second, at: second.at + count * length }
  proof {
    repeats_advance(
      coder.dictionary,
      input.bytes,
      input.size,
      first,
      lead_in,
      second,
      once,
      last,
      kept.written(),
      count,
    )
    prove kept.written()[before.size..] == lead_in[before.size..] + kept.written()[lead_in.size..]
  }

  last
}

// Takes each step that starts before `end`, in an input of `size` bits, and returns where the last
// of them leads.
simd fn follow(
  coder: Automaton,
  bytes: [u8],
  size: Size,
  from: Cursor,
  end: Size,
  edit kept: Writer,
) -> Cursor? {
  require end <= size <= 8 * bytes.size
  proved require from.is_reached(coder.dictionary, bytes, size)
  claim terminates
  claim if result is some(to) {
    advances(coder.dictionary, bytes, size, from, (old kept).written(), to, kept.written())
      and end <= to.at <= max(from.at, end + max_run)
  }

  // The last step only passes `end` by forced bits.
  claim if result is some(to) and from.at <= end {
    to.coded(coder.dictionary, bytes, size)
      == model.encoded(coder.dictionary, stretch(bytes, from.origin, end))
  }

  spec (before, coded) = (kept.written(), from.coded(coder.dictionary, bytes, size))
  spec var added: [Bool] = []
  var here = from, bit = first_bit(peek(bytes, from.at))
  while here.at < end {
    invariant is_on_course(coder.dictionary, bytes, size, from, end, here, bit)

    // What's been written is just what the plain encoder would have kept so far.
    invariant kept.written() == before + added
      and here.coded(coder.dictionary, bytes, size) == coded + added
    decreases end + max_run - here.at

    // The kept bits are gathered behind a 1, which shows how many there are.
    var gathered: u64 = 1
    spec began = here.at
    prove behind_one(gathered) == []
    while here.at < end and gathered < 1 << max_put {
      invariant is_on_course(coder.dictionary, bytes, size, from, end, here, bit)
      invariant 1 <= gathered < 2 << max_put
        and (here.at > began or (here.at == began and gathered == 1))
      invariant here.coded(coder.dictionary, bytes, size) == coded + added + behind_one(gathered)
      decreases end + max_run - here.at

      ahead = peek(bytes, here.at)
      step = coder.step(here.state, Int(bit))
      matched = (ahead ^ step.run()).leading_zeros()

      // The input may end partway through a run.
      if matched < step.run_size() and here.at + matched < size { return none }
      next = Cursor { ..here, state: step.next, at: here.at + step.run_size() }
      proof {
        wanted = min(next.at, size) - here.at
        same_top(ahead, step.run(), wanted)
        prove top(ahead, wanted) == stretch(bytes, here.at, here.at + wanted)
        takes_step(coder.dictionary, bytes, size, end, here, step, next)
        one_more_behind(gathered, bit)
        digits.shifted_left(ahead, step.run_size())
      }

      if kept_count(here.state) == 1 { gathered = 2 * gathered + bit }

      // Taking the next bit from this word means that the next lookup needn't wait for a load.
      bit = first_bit(ahead <<% step.run_size())
      here = next
    }

    put_gathered(edit kept, gathered)
    spec added = added + behind_one(gathered)
  }

  here
}

inline fn first_bit(word: u64) -> u64 {
  claim result <= 1 and (result == 1) == has_bit(word, 63)

  word >> 63
}

inline fn put_gathered(edit kept: Writer, gathered: u64) {
  require 1 <= gathered < 2 << max_put
  claim kept.written() == (old kept).written() + behind_one(gathered)

  count = gathered.bit_width() - 1
  word = (gathered <<% (63 - count)) <<% 1
  prove every k in 0..64 { has_bit(word, 63 - k) == has_bit(gathered, count - 1 - k) }
  kept.put(word, count)
}
