// Follows the automaton by the kept bits, and puts the forced bits back.

import cursor/bits
import ./automaton { Automaton, State, Step, kept_bits, max_run }
import ./bit_string { Bits }
import ./bit_writer { Clip, Writer, max_clip }
import ./period

// Where the decoder is in the automaton and in the kept bits.
type Cursor { state: State, at: Size }

// Returns `size` bits, and where the kept bits ended. Those start at the bit `start` of `kept`.
// Returns none if there are too few of them.
pub fn restore_forced(coder: Automaton, kept: [u8], start: Size, size: Size) -> (Bits, Size)? {
  claim if result is some((restored, _)) { restored.size == size }

  // The size may be false, so this makes no more room than a step for each kept bit could fill.
  var output = Writer.new(min(size, max_run * 8 * kept.size) + max_run)
  var cursor = Cursor { state: coder.start, at: start }
  cursor = skip_repeats(coder.steps, kept, cursor, size, edit output)
  cursor = follow_bytes(coder.steps, kept, cursor, size, edit output)
  end = follow(coder.steps, kept, cursor, 8 * kept.size, size, edit output).at
  if output.size < size { return none }

  // The input may have ended partway through a run.
  (output.finish_at(size), end)
}

// If the kept bits repeat, this follows their first repeat. If that ends in the state that it began
// in, the others would take just the same steps, so their output is copied.
fn skip_repeats(
  steps: [Step],
  kept: [u8],
  start: Cursor,
  size: Size,
  edit output: Writer,
) -> Cursor {
  // The first bits were kept before the automaton had a full memory, and the last byte is padded.
  skipped = (start.at + automaton.memory).ceil_div(8)
  middle = kept.slice(skipped, kept.size - 1) else return start
  length = period.find(middle, 8 * middle.size) else return start

  first = follow(steps, kept, start, 8 * skipped, size, edit output)
  restored_before = output.size
  second = follow(steps, kept, first, first.at + length, size, edit output)
  if second.state != first.state or output.size >= size { return second }

  restored_each = output.size - restored_before
  repeats = min(8 * middle.size / length - 1, (size - output.size) / restored_each)
  output.repeat(restored_each, repeats * restored_each)
  Cursor { state: second.state, at: second.at + repeats * length }
}

// What one byte of kept bits did, the first time that it came in some state.
type Memory {
  clip: u32 = 0,  // The number of the clip that has its output.
  next_page: u16 = 0,
  size: u8 = 0,
  is_known: Bool = false,
}

// Each state that's met gets a page, with a memory for each byte. This many fill 8 MB.
const max_pages = 4096

// Decodes whole bytes of kept bits, if there are enough that each will often come in the same
// state. A byte is followed through the automaton the first time, and after that its output is
// copied.
simd fn follow_bytes(
  steps: [Step],
  kept: [u8],
  start: Cursor,
  size: Size,
  edit output: Writer,
  page_limit: u16 = max_pages,
) -> Cursor {
  if kept.size - start.at / 8 < 1024 + 8 * steps.size { return start }

  first = follow(steps, kept, start, start.at.round_up(8), size, edit output)
  if output.size >= size { return first }

  var pages = Pages { limit: page_limit, numbers: List.filled(steps.size, none) }
  var page = pages.open(first.state) else return first
  var at = first.at / 8
  loop {
    (at, page) = replay(pages, kept, at, page, size, edit output)
    before = Cursor { state: pages.states[page], at: 8 * at }
    if at == kept.size { return before }

    from = output.size
    after = follow(steps, kept, before, 8 * at + 8, size, edit output)
    if output.size >= size { return after }
    next_page = pages.open(after.state) else return after
    if output.size - from <= max_clip {
      memory = Memory {
        clip: u32(pages.clips.size),
        next_page,
        size: u8(output.size - from),
        is_known: true,
      }

      pages.memories[page][kept[at]] = memory
      pages.clips.push(output.clip(memory.size))
    }

    (at, page) = (at + 1, next_page)
  }
}

// Copies the output of each byte from `start` on, until one is new or the output is nearly whole.
// Returns that byte's place and page.
inline fn replay(
  pages: Pages,
  kept: [u8],
  start: Size,
  first_page: u16,
  size: Size,
  edit output: Writer,
) -> (Size, u16) {
  var page = first_page
  for at in start..kept.size {
    memory = pages.memories[page][kept[at]]
    if not memory.is_known or output.size + max_clip >= size { return (at, page) }
    output.put_clip(pages.clips[memory.clip], memory.size)
    page = memory.next_page
  }

  (kept.size, page)
}

type Pages {
  limit: u16,
  numbers: List<u16?>,  // Each state's page.
  states: List<State> = [],
  memories: List<[Memory; 256]> = [],
  clips: List<Clip> = [],
}

// Returns a state's page, or none if it has none and there's no room for another.
fn Pages.open(edit self, state: State) -> u16? {
  if @numbers[state] is none and @states.size < @limit {
    @numbers[state] = u16(@states.size)
    @states.push(state)
    @memories.push([Memory {}; 256])
  }

  @numbers[state]
}

// Takes steps until the output has at least `size` bits, or the kept bit at `end` is needed.
simd fn follow(
  steps: [Step],
  kept: [u8],
  from: Cursor,
  end: Size,
  size: Size,
  edit output: Writer,
) -> Cursor {
  var state = from.state, at = from.at
  loop {
    var ahead = bits.peek_at(kept, at)
    stop = min(at + 56, end)
    while output.size < size {
      step = steps[state | Int(ahead >> 63)]
      if kept_bits(state) == 1 {
        if at >= stop { break }
        (at, ahead) = (at + 1, ahead <<% 1)
      }

      output.put(step.run(), step.run_size())
      state = step.next
    }

    if output.size >= size or at >= end { return Cursor { state, at } }
  }
}
