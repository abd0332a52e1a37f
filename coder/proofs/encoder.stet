// What the encoder's cursors and kept bits stand for, in the plain encoder's terms.

part of encoder

// Whether the automaton gets to this cursor, if it starts at the cursor's origin. The last step may
// run past the input's `size` bits.
spec fn Cursor.is_reached(self, dictionary: Trie, bytes: [u8], size: Int) -> Bool {
  opaque

  claim if result { @origin <= min(@at, size) and is_state(dictionary, @state) }

  text = stretch(bytes, @origin, min(@at, size))
  @origin <= min(@at, size)
    and is_state(dictionary, @state)
    and model.accepts(dictionary, text)
    and (@at > size or @state == model.after(dictionary, model.start(dictionary), text))
}

spec fn Cursor.coded(self, dictionary: Trie, bytes: [u8], size: Int) -> [Bool] {
  model.encoded(dictionary, stretch(bytes, @origin, min(@at, size)))
}

// Whether a writer went from `before` to `now` by just the bits that are kept between two cursors.
spec fn advances(
  dictionary: Trie,
  bytes: [u8],
  size: Int,
  from: Cursor,
  before: [Bool],
  to: Cursor,
  now: [Bool],
) -> Bool {
  to.origin == from.origin
    and to.is_reached(dictionary, bytes, size)
    and before.size <= now.size
    and now[..before.size] == before
    and to.coded(dictionary, bytes, size)
      == from.coded(dictionary, bytes, size) + now[before.size..]
}

proof fn has_ended(dictionary: Trie, bytes: [u8], size: Int, cursor: Cursor) {
  require cursor.is_reached(dictionary, bytes, size), cursor.at >= size
  claim model.accepts(dictionary, stretch(bytes, cursor.origin, size))
}

// A step whose run matches the input keeps what the plain encoder does, and nothing after `end`.
proof fn takes_step(
  dictionary: Trie,
  bytes: [u8],
  size: Int,
  end: Int,
  from: Cursor,
  step: Step,
  to: Cursor,
) {
  require from.is_reached(dictionary, bytes, size), from.at < end <= size
  require step.suits(dictionary, from.state, is_set(bytes, from.at))
  require to.origin == from.origin, to.state == step.next, to.at == from.at + step.run_size()
  require step.digits()[..min(to.at, size) - from.at] == stretch(bytes, from.at, min(to.at, size))

  spec added = if from.state % 2 == 0 { [is_set(bytes, from.at)] } else { [] }
  claim to.is_reached(dictionary, bytes, size)
  claim to.coded(dictionary, bytes, size) == from.coded(dictionary, bytes, size) + added
  claim if to.at >= end {
    to.coded(dictionary, bytes, size) == model.encoded(dictionary, stretch(bytes, to.origin, end))
  }

  unfold from.is_reached(dictionary, bytes, size)
  (done, stop) = (stretch(bytes, from.origin, from.at), min(to.at, size))
  digits.stretches_join(bytes, from.origin, from.at, stop)
  model.cut_step(dictionary, from.state, step.digits(), stop - from.at)
  model.join_runs(dictionary, model.start(dictionary), done, stretch(bytes, from.at, stop))
  if to.at >= end {
    digits.stretches_join(bytes, from.origin, from.at, end)
    model.cut_step(dictionary, from.state, step.digits(), end - from.at)
    model.join_runs(dictionary, model.start(dictionary), done, stretch(bytes, from.at, end))
  }
}

// What `follow` knows between steps. `bit` is the input's next.
spec fn is_on_course(
  dictionary: Trie,
  bytes: [u8],
  size: Int,
  from: Cursor,
  end: Int,
  here: Cursor,
  bit: u64,
) -> Bool {
  here.origin == from.origin
    and here.is_reached(dictionary, bytes, size)
    and here.at <= max(from.at, end + max_run)
    and bit <= 1
    and (bit == 1) == is_set(bytes, here.at)
    and if from.at <= end <= here.at {
      here.coded(dictionary, bytes, size)
        == model.encoded(dictionary, stretch(bytes, from.origin, end))
    }
}

// A word's bits after its first 1.
spec fn behind_one(word: u64) -> [Bool] {
  opaque

  low(word, word.bit_width() - 1)
}

proof fn one_more_behind(word: u64, bit: u64) {
  require 1 <= word < 1 << max_put, bit <= 1
  claim behind_one(2 * word + bit) == behind_one(word) + [bit == 1]

  prove every k in 0..63 { has_bit(2 * word + bit, k + 1) == has_bit(word, k) }
}

proof fn same_top(a: u64, b: u64, count: Int) {
  require 0 <= count <= (a ^ b).leading_zeros()
  claim top(a, count) == top(b, count)

  prove every k in 0..count { has_bit(a, 63 - k) == has_bit(b, 63 - k) }
}

proof fn keeps_no_more(
  dictionary: Trie,
  bytes: [u8],
  size: Int,
  from: Cursor,
  before: [Bool],
  to: Cursor,
  now: [Bool],
) {
  require from.is_reached(dictionary, bytes, size), from.at <= to.at <= size
  require advances(dictionary, bytes, size, from, before, to, now)
  claim now.size - before.size <= to.at - from.at

  model.join_runs(
    dictionary,
    model.start(dictionary),
    stretch(bytes, from.origin, from.at),
    stretch(bytes, from.at, to.at),
  )
}

// Input that repeats keeps bits that repeat.
proof fn repeats_advance(
  dictionary: Trie,
  bytes: [u8],
  size: Int,
  first: Cursor,
  before: [Bool],
  second: Cursor,
  once: [Bool],
  last: Cursor,
  now: [Bool],
  count: Int,
) {
  require first.is_reached(dictionary, bytes, size), first.at < second.at
  require advances(dictionary, bytes, size, first, before, second, once)
  require first.state == second.state == last.state, last.origin == first.origin, count >= 0
  require last.at == second.at + count * (second.at - first.at), last.at <= size
  require repeats(stretch(bytes, 0, size), second.at - first.at)
  require now.size == once.size + count * (once.size - before.size), now[..once.size] == once
  require repeats(now[before.size..], once.size - before.size)
  claim advances(dictionary, bytes, size, first, before, last, now)

  (done, part) = (stretch(bytes, first.origin, first.at), stretch(bytes, first.at, second.at))
  (text, kept) = (stretch(bytes, first.at, last.at), now[before.size..])
  digits.stretches_join(bytes, first.origin, first.at, second.at)
  model.join_runs(dictionary, model.start(dictionary), done, part)
  prove text == stretch(bytes, 0, size)[first.at..last.at]
  model.repeat_run(dictionary, first.state, part, once[before.size..], text, kept, count + 1)
  digits.stretches_join(bytes, first.origin, first.at, last.at)
  model.join_runs(dictionary, model.start(dictionary), done, text)
}

// Whether the automaton gets through a context and then a text, and keeps these bits of the text.
spec fn keeps(dictionary: Trie, context: [Bool], text: [Bool], kept: [Bool]) -> Bool {
  opaque

  model.accepts(dictionary, context + text)
    and model.encoded(dictionary, context + text) == model.encoded(dictionary, context) + kept
}

// The same, for the input from `start` up to `end`, with the `width - 1` bits before it.
spec fn keeps_between(
  dictionary: Trie,
  bytes: [u8],
  width: Int,
  start: Int,
  end: Int,
  kept: [Bool],
) -> Bool {
  width - 1 <= start <= end
    and keeps(
      dictionary,
      stretch(bytes, start - (width - 1), start),
      stretch(bytes, start, end),
      kept,
    )
}

// Stretches that are coded apart can be joined, as no pattern is longer than a context and one bit.
proof fn kept_stretches_join(
  dictionary: Trie,
  bytes: [u8],
  width: Int,
  start: Int,
  middle: Int,
  end: Int,
  first: [Bool],
  second: [Bool],
) {
  require model.is_sound(dictionary), dictionary.depth <= width, width >= 1
  require keeps_between(dictionary, bytes, width, start, middle, first)
  require keeps_between(dictionary, bytes, width, middle, end, second)
  claim keeps_between(dictionary, bytes, width, start, end, first + second)

  (origin, root) = (start - (width - 1), model.start(dictionary))
  (context, done) = (stretch(bytes, origin, start), stretch(bytes, origin, middle))
  (recent, text) = (stretch(bytes, middle - (width - 1), middle), stretch(bytes, middle, end))
  unfold keeps(dictionary, context, stretch(bytes, start, middle), first)
  unfold keeps(dictionary, context, stretch(bytes, start, end), first + second)
  model.join_runs(dictionary, root, recent, text)
  model.join_runs(dictionary, root, done, text)
  prove done[middle - start..] == recent
  model.state_has_short_memory(dictionary, done, middle - start)
}

// Whether a word has what a phrase keeps, from the highest bit down, and a count in its lowest
// byte.
spec fn is_code(dictionary: Trie, width: Int, phrase: Phrase, code: u64) -> Bool {
  opaque

  (word, count) = (code & ~0xff, Int(code % 256))
  not (1 <= phrase.size() <= phrases.max_size)
    or (count <= max_put
      and is_clean(word, count)
      and keeps(
        dictionary,
        low(phrase.before, width - 1),
        top(phrase.marked, phrase.size()),
        top(word, count),
      ))
}

proof fn count_fits_below(word: u64, count: Int) {
  require 0 <= count <= max_put, is_clean(word, count)
  claim (word | u64(count)) & ~0xff == word and (word | u64(count)) % 256 == count
}
