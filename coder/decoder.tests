import random
import cursor/bits
import ./samples { bits_of, patterns_of, repeating_digits }

// The plain version takes every step, and copies nothing.
fn plainly_restored(coder: Automaton, kept: [u8], start: Size, size: Size) -> (Bits, Size)? {
  var output = Writer.new(0), state = coder.start, at = start
  while output.size < size {
    step = coder.steps[state | Int(bits.peek_at(kept, at) >> 63)]
    at += kept_count(state)
    if at > 8 * kept.size { return none }
    output.put(step.run(), step.run_size())
    state = step.next
  }

  (output.finish_at(size), at)
}

// The last of these forces 39 zeros after each 1, so some bytes stand for more than a clip holds.
fn each_automaton() -> Automaton {
  spaced = List.filled_by(39, zeros => "1{"0".repeat(zeros)}1")
  choices: List<List<Text>> = [[], ["11"], ["000", "10101", "11"], ["10"], spaced.sorted()]
  Automaton.of(Trie.of(patterns_of(choices[each(0..5)]))) else panic("these patterns are sound")
}

test "many kept bits match the plain version, even if the size is false" {
  coder = each_automaton()
  var rng = random.new(1)
  (kept, size) = (rng.bytes(3000), each(5, 20_001, 23_997, 23_998, 400_000))
  expect restore_forced(coder, kept, 3, size) == plainly_restored(coder, kept, 3, size)
}

test "so do kept bits that repeat" (seed: u32, start: u8, size: u16) {
  coder = each_automaton()
  kept = bits_of(repeating_digits(seed)).bytes
  expect restore_forced(coder, kept, start, size % 9000)
    == plainly_restored(coder, kept, start, size % 9000)
}

test "decoding can carry on from where the pages ran out" {
  coder = each_automaton()
  var rng = random.new(1), output = Writer.new(0)
  (kept, start) = (rng.bytes(3000), Cursor { state: coder.start, at: 0 })
  stopped = follow_bytes(coder, kept, start, 20_000, edit output, page_limit: u16(each(0..3)))
  end = follow(coder, kept, stopped, 8 * kept.size, 20_000, edit output).at
  expect plainly_restored(coder, kept, 0, 20_000) == (output.finish_at(20_000), end)
}
