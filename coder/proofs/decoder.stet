// What each of the decoder's ways of moving on has to have done.

part of decoder

// Whether the output grew from `before` to `now` by just what the kept bits between two cursors
// stand for. It may run past `size`, but only by forced bits.
spec fn advances(
  dictionary: Trie,
  kept: [u8],
  size: Int,
  from: Cursor,
  before: [Bool],
  to: Cursor,
  now: [Bool],
) -> Bool {
  opaque

  claim if result {
    from.at <= to.at <= 8 * kept.size and is_state(dictionary, to.state) and before.size <= now.size
  }

  used = stretch(kept, from.at, to.at)
  from.at <= to.at <= 8 * kept.size
    and is_state(dictionary, to.state)
    and before.size <= now.size
    and now[..before.size] == before
    and model.leads(dictionary, from.state, now[before.size..], used, to.state)
    and model.kept(dictionary, from.state, now[before.size..size.clamp(before.size, now.size)])
      == used
}

spec fn can_start(dictionary: Trie, kept: [u8], cursor: Cursor) -> Bool {
  is_state(dictionary, cursor.state) and cursor.at <= 8 * kept.size
}

proof fn stays(dictionary: Trie, kept: [u8], size: Int, from: Cursor, before: [Bool]) {
  require can_start(dictionary, kept, from)
  claim advances(dictionary, kept, size, from, before, from, before)
}

proof fn goes_on(
  dictionary: Trie,
  kept: [u8],
  size: Int,
  from: Cursor,
  before: [Bool],
  middle: Cursor,
  between: [Bool],
  to: Cursor,
  now: [Bool],
) {
  require advances(dictionary, kept, size, from, before, middle, between)
  require advances(dictionary, kept, size, middle, between, to, now)
  claim advances(dictionary, kept, size, from, before, to, now)

  (first, end) = (between[before.size..], size.clamp(before.size, now.size))
  model.join_runs(dictionary, from.state, first, now[between.size..])
  if size >= between.size {
    model.join_runs(dictionary, from.state, first, now[between.size..end])
  }
}

// Writing a text is an advance if it fits, or if it's one step that starts inside the output.
proof fn writes(
  dictionary: Trie,
  kept: [u8],
  size: Int,
  from: Cursor,
  before: [Bool],
  to: Cursor,
  text: [Bool],
) {
  require from.at <= to.at, can_start(dictionary, kept, to), from.state >= 0
  require model.leads(dictionary, from.state, text, stretch(kept, from.at, to.at), to.state)
  require before.size + text.size <= size
    or (before.size < size and to.at - from.at == 1 - from.state % 2)
  claim advances(dictionary, kept, size, from, before, to, before + text)

  wanted = min(size - before.size, text.size)
  if wanted < text.size { model.cut_step(dictionary, from.state, text, wanted) }
}

// Kept bits that repeat stand for output that repeats.
proof fn repeats_advance(
  dictionary: Trie,
  kept: [u8],
  size: Int,
  first: Cursor,
  before: [Bool],
  second: Cursor,
  once: [Bool],
  last: Cursor,
  now: [Bool],
  count: Int,
) {
  require advances(dictionary, kept, size, first, before, second, once)
  require first.state == second.state == last.state, count >= 0, now.size <= size
  require last.at == second.at + count * (second.at - first.at), last.at <= 8 * kept.size
  require repeats(stretch(kept, first.at, last.at), second.at - first.at)
  require now.size == once.size + count * (once.size - before.size), now[..once.size] == once
  require repeats(now[before.size..], once.size - before.size)
  claim advances(dictionary, kept, size, first, before, last, now)

  (text, used) = (now[before.size..], stretch(kept, first.at, last.at))
  model.repeat_run(
    dictionary,
    first.state,
    once[before.size..],
    stretch(kept, first.at, second.at),
    text,
    used,
    count + 1,
  )
}

proof fn repeats_inside(kept: [u8], start: Int, end: Int, last: Int, length: Int) {
  require 0 <= start <= end <= kept.size, 8 * start <= last <= 8 * end
  require repeats(stretch(kept[start..end], 0, 8 * (end - start)), length)
  claim repeats(stretch(kept, 8 * start, last), length)
}

// Whether a memory has what a byte does in a state.
spec fn is_right(
  dictionary: Trie,
  state: Int,
  byte: Int,
  clip: Clip,
  size: Int,
  next: Int,
) -> Bool {
  opaque

  0 <= byte < 256
    and size <= max_clip
    and bit_writer.is_clean_clip(clip, size)
    and model.leads(
      dictionary,
      state,
      bit_writer.clip_text(clip, size),
      digits.low(u64(byte), 8),
      next,
    )
}

spec fn Pages.remembers(self, dictionary: Trie, page: Int, byte: Int) -> Bool {
  memory = @memories[page][byte]
  not memory.is_known
    or (memory.clip < @clips.size
      and memory.next_page < @states.size
      and is_right(
        dictionary,
        @states[page],
        byte,
        @clips[memory.clip],
        memory.size,
        @states[memory.next_page],
      ))
}

spec fn Pages.are_right(self, dictionary: Trie) -> Bool {
  @numbers.size == dictionary.stored.size
    and @memories.size == @states.size
    and (every state in @states { is_state(dictionary, state) })
    and (every state in 0..@numbers.size {
      if @numbers[state] is some(page) { page < @states.size and @states[page] == state }
    })
    and every page in 0..@states.size {
      every byte in 0..256 { @remembers(dictionary, page, byte) }
    }
}

// An advance from the start that can go no further has the plain decoder's answer.
proof fn ends_as_plain(
  dictionary: Trie,
  kept: [u8],
  size: Int,
  from: Cursor,
  to: Cursor,
  now: [Bool],
) {
  require size >= 0,
    from.state == model.start(dictionary),
    advances(dictionary, kept, size, from, [], to, now)
  require now.size >= size or (to.at == 8 * kept.size and to.state % 2 == 0)

  spec all = stretch(kept, from.at, 8 * kept.size)
  spec plain = model.restored(dictionary, all, size)
  claim if now.size >= size {
    now[..size] == plain
      and model.accepts(dictionary, plain)
      and model.encoded(dictionary, plain) == stretch(kept, from.at, to.at)
  } else {
    model.encoded(dictionary, plain).size > all.size
  }

  if now.size >= size {
    model.cut_run(dictionary, from.state, now, size)
    model.decoding_undoes_encoding(dictionary, now[..size], all)
  } else {
    model.decoding_undoes_encoding(dictionary, now, all)
    model.more_output_needs_more(dictionary, all, now.size, size)
  }
}
