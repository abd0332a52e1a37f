// Follows the automaton by the kept bits, and puts the forced bits back.

part proofs/decoder

import ./automaton { Automaton, State, kept_count, max_run }
import ./bit_string { Bits }
import ./bit_writer { Clip, Writer, max_clip }
import ./digits { peek, repeats, stretch }
import ./model { is_state }
import ./period
import ./trie { Trie }

must only panic explicitly

// Where the decoder is in the automaton and in the kept bits.
type Cursor { state: State, at: Size }

// Returns `size` bits, and where the kept bits ended. Those start at the bit `start` of `kept`.
// Returns none if there are too few of them.
pub fn restore_forced(coder: Automaton, kept: [u8], start: Size, size: Size) -> (Bits, Size)? {
  require start <= 8 * kept.size

  // Whatever the kept bits are, it gives the plain decoder's answer.
  spec plain = model.restored(coder.dictionary, stretch(kept, start, 8 * kept.size), size)
  spec needed = model.encoded(coder.dictionary, plain)
  claim (result is not none) == (start + needed.size <= 8 * kept.size)
  claim if result is some((restored, end)) {
    restored.size == size
      and restored.digits() == plain
      and model.accepts(coder.dictionary, plain)
      and end == start + needed.size
      and needed == stretch(kept, start, end)
  }

  // The size may be false, so this makes no more room than a step for each kept bit could fill.
  var output = Writer.new(min(size, max_run * 8 * kept.size))
  first = Cursor { state: coder.start, at: start }
  repeated = skip_repeats(coder, kept, first, size, edit output)
  spec after_repeats = output.written()
  replayed = follow_bytes(coder, kept, repeated, size, edit output)
  spec after_bytes = output.written()
  last = follow(coder, kept, replayed, 8 * kept.size, size, edit output)
  proof {
    goes_on(coder.dictionary, kept, size, first, [], repeated, after_repeats, replayed, after_bytes)
    goes_on(coder.dictionary, kept, size, first, [], replayed, after_bytes, last, output.written())
    ends_as_plain(coder.dictionary, kept, size, first, last, output.written())
  }

  if output.size < size { return none }

  // The input may have ended partway through a run.
  (output.finish_at(size), last.at)
}

// If the kept bits repeat, this follows their first repeat. If that ends in the state that it began
// in, the others would take just the same steps, so their output is copied.
fn skip_repeats(
  coder: Automaton,
  kept: [u8],
  start: Cursor,
  size: Size,
  edit output: Writer,
) -> Cursor {
  proved require can_start(coder.dictionary, kept, start)
  claim advances(
    coder.dictionary,
    kept,
    size,
    start,
    (old output).written(),
    result,
    output.written(),
  )

  spec before = output.written()

  // The first bits were kept before the automaton had a full memory, and the last byte is padded.
  skipped = (start.at + automaton.memory).ceil_div(8)
  middle = kept.slice(skipped, kept.size - 1) else return start
  length = period.find(middle, 8 * middle.size) else return start

  first = follow(coder, kept, start, 8 * skipped, size, edit output)
  restored_before = output.size
  spec lead_in = output.written()
  second = follow(coder, kept, first, first.at + length, size, edit output)
  spec once = output.written()
  proof goes_on(coder.dictionary, kept, size, start, before, first, lead_in, second, once)
  if second.state != first.state or output.size >= size { return second }

  restored_each = output.size - restored_before
  count = min(8 * middle.size / length - 1, (size - output.size) / restored_each)
  prove count >= 0
    and (count + 1) * length <= 8 * middle.size
    and count * restored_each <= size - output.size
  output.repeat(restored_each, count * restored_each)
  last = Cursor { state: second.state, at: second.at + count * length }
  proof {
    repeats_inside(kept, skipped, kept.size - 1, last.at, length)
    repeats_advance(
      coder.dictionary,
      kept,
      size,
      first,
      lead_in,
      second,
      once,
      last,
      output.written(),
      count,
    )
    goes_on(coder.dictionary, kept, size, start, before, first, lead_in, last, output.written())
  }

  last
}

// What one byte of kept bits did, the first time that it came in some state.
type Memory {
  clip: u32 = 0,  // The number of the clip that has its output.
  next_page: u16 = 0,
  size: u8 = 0,
  is_known: Bool = false,
}

// Each state that's met gets a page, with a memory for each byte. This many fill 8 MB.
const max_pages = 4096

// Decodes whole bytes of kept bits, if there are enough that each will often come in the same
// state. A byte is followed through the automaton the first time, and after that its output is
// copied.
simd fn follow_bytes(
  coder: Automaton,
  kept: [u8],
  start: Cursor,
  size: Size,
  edit output: Writer,
  page_limit: u16 = max_pages,
) -> Cursor {
  proved require can_start(coder.dictionary, kept, start)
  claim advances(
    coder.dictionary,
    kept,
    size,
    start,
    (old output).written(),
    result,
    output.written(),
  )

  spec origin = output.written()
  if kept.size - start.at / 8 < 1024 + 8 * coder.steps.size { return start }

  first = follow(coder, kept, start, start.at.round_up(8), size, edit output)
  if output.size >= size { return first }

  var pages = Pages { limit: page_limit, numbers: List.filled(coder.steps.size, none) }
  var page = pages.open(first.state, coder.dictionary) else return first
  var at: Size = first.at / 8
  loop {
    // What's remembered of a byte is what following it would give, so copying that is as good.
    invariant pages.are_right(coder.dictionary) and page < pages.states.size and at <= kept.size
    invariant advances(
      coder.dictionary,
      kept,
      size,
      start,
      origin,
      pages.cursor(page, at),
      output.written(),
    )
    decreases kept.size - at

    spec (was, so_far) = (pages.cursor(page, at), output.written())
    (at, page) = replay(pages, kept, at, page, size, edit output, coder.dictionary)
    before = pages.cursor(page, at)
    spec replayed = output.written()
    proof goes_on(coder.dictionary, kept, size, start, origin, was, so_far, before, replayed)
    if at == kept.size { return before }

    from = output.size
    after = follow(coder, kept, before, 8 * at + 8, size, edit output)
    proof goes_on(
      coder.dictionary,
      kept,
      size,
      start,
      origin,
      before,
      replayed,
      after,
      output.written(),
    )
    if output.size >= size { return after }
    next_page = pages.open(after.state, coder.dictionary) else return after
    if output.size - from <= max_clip {
      count = u8(output.size - from)
      clip = output.clip(count)
      proof digits.byte_of(kept, at)

      pages.remember(page, kept[at], clip, count, next_page, coder.dictionary)
    }

    (at, page) = (at + 1, next_page)
  }
}

// Copies the output of each byte from `start` on, until one is new or the output is nearly whole.
// Returns that byte's place and page.
inline fn replay(
  pages: Pages,
  kept: [u8],
  start: Size,
  first_page: u16,
  size: Size,
  edit output: Writer,
  dictionary: ProofOnly<Trie>,
) -> (Size, u16) {
  proved require pages.are_right(dictionary)
    and first_page < pages.states.size
    and start <= kept.size
  spec from = pages.cursor(first_page, start)
  claim start <= result.0 <= kept.size and result.1 < pages.states.size
  claim advances(
    dictionary,
    kept,
    size,
    from,
    (old output).written(),
    pages.cursor(result.1, result.0),
    output.written(),
  )

  spec origin = output.written()
  proof stays(dictionary, kept, size, from, origin)
  var page = first_page
  for at in start..kept.size {
    memory = pages.memories[page][kept[at]]
    if not memory.is_known or output.size + max_clip >= size { return (at, page) }
    prove pages.remembers(dictionary, page, kept[at])
    spec (here, there) = (pages.cursor(page, at), pages.cursor(memory.next_page, at + 1))
    spec (so_far, text) =
      (output.written(), bit_writer.clip_text(pages.clips[memory.clip], memory.size))
    proof {
      digits.byte_of(kept, at)
      goes_on(dictionary, kept, size, from, origin, here, so_far, there, so_far + text)
    }

    output.put_clip(pages.clips[memory.clip], memory.size)
    page = memory.next_page
  }

  (kept.size, page)
}

type Pages {
  limit: u16,
  numbers: List<u16?>,  // Each state's page.
  states: List<State> = [],
  memories: List<[Memory; 256]> = [],
  clips: List<Clip> = [],
}

inline fn Pages.cursor(self, page: u16, at: Size) -> Cursor {
  require page < @states.size, at <= 1 << 48

  Cursor { state: @states[page], at: 8 * at }
}

// Returns a state's page, or none if it has none and there's no room for another.
fn Pages.open(edit self, state: State, dictionary: ProofOnly<Trie>) -> u16? {
  proved require @are_right(dictionary) and is_state(dictionary, state)
  claim @are_right(dictionary) and (old @states).is_prefix_of(@states)
  claim if result is some(page) { page < @states.size and @states[page] == state }

  if @numbers[state] is none and @states.size < @limit {
    @numbers[state] = u16(@states.size)
    @states.push(state)
    @memories.push([Memory {}; 256])
  }

  @numbers[state]
}

inline fn Pages.remember(
  edit self,
  page: u16,
  byte: u8,
  clip: Clip,
  size: u8,
  next_page: u16,
  dictionary: ProofOnly<Trie>,
) {
  proved require @are_right(dictionary) and page < @states.size and next_page < @states.size
  proved require is_right(dictionary, @states[page], byte, clip, size, @states[next_page])
  claim @are_right(dictionary) and @states == old @states

  // Forgetting a byte only costs time.
  number = u32.of(@clips.size) else return
  @memories[page][byte] = Memory { clip: number, next_page, size, is_known: true }
  @clips.push(clip)
}

// Takes steps until the output has at least `size` bits, or the kept bit at `end` is needed.
simd fn follow(
  coder: Automaton,
  kept: [u8],
  from: Cursor,
  end: Size,
  size: Size,
  edit output: Writer,
) -> Cursor {
  require from.at <= end <= 8 * kept.size
  proved require is_state(coder.dictionary, from.state)
  claim terminates
  claim advances(
    coder.dictionary,
    kept,
    size,
    from,
    (old output).written(),
    result,
    output.written(),
  )
  claim result.at <= end and (output.size >= size or (result.at == end and result.state % 2 == 0))

  spec origin = output.written()
  proof stays(coder.dictionary, kept, size, from, origin)
  var state = from.state, at = from.at
  loop {
    invariant at <= end
    invariant advances(
      coder.dictionary,
      kept,
      size,
      from,
      origin,
      Cursor { state, at },
      output.written(),
    )
    decreases end - at

    var ahead = peek(kept, at)
    stop = min(at + 56, end)
    while output.size < size {
      invariant every k in 0..stop - at { has_bit(ahead, 63 - k) == digits.is_set(kept, at + k) }
      decreases size - output.size

      spec (here, so_far) = (Cursor { state, at }, output.written())
      step = coder.step(state, Int(ahead >> 63))
      if kept_count(state) == 1 {
        if at >= stop { break }
        proof digits.shifted_left(ahead, 1)
        (at, ahead) = (at + 1, ahead <<% 1)
      }

      output.put(step.run(), step.run_size())
      state = step.next
      proof {
        writes(coder.dictionary, kept, size, here, so_far, Cursor { state, at }, step.digits())
        goes_on(
          coder.dictionary,
          kept,
          size,
          from,
          origin,
          here,
          so_far,
          Cursor { state, at },
          output.written(),
        )
      }
    }

    if output.size >= size or at >= end { return Cursor { state, at } }
  }
}
