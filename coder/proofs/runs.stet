// Lemmas about joining, cutting and repeating the texts that the automaton follows.

part of model

import ../digits { repeats }

pub proof fn empty_run(dictionary: Trie, state: Int) {
  claim after(dictionary, state, []) == state and kept(dictionary, state, []) == []
}

pub proof fn one_more(dictionary: Trie, state: Int, text: [Bool], bit: Bool) {
  spec reached = after(dictionary, state, text)
  claim after(dictionary, state, text + [bit]) == next(dictionary, reached, bit)
  claim kept(dictionary, state, text + [bit])
    == if reached % 2 == 0 {
      kept(dictionary, state, text) + [bit]
    } else {
      kept(dictionary, state, text)
    }
}

pub proof fn join_runs(dictionary: Trie, state: Int, first: [Bool], second: [Bool]) {
  decreases second.size

  spec middle = after(dictionary, state, first)
  claim after(dictionary, state, first + second) == after(dictionary, middle, second)
  claim kept(dictionary, state, first + second)
    == kept(dictionary, state, first) + kept(dictionary, middle, second)
  claim if middle < 0 { after(dictionary, middle, second) < 0 }

  if second.size == 0 {} else {
    (before, bit) = (second[..second.size - 1], second[second.size - 1])
    join_runs(dictionary, state, first, before)
  }
}

pub proof fn cut_run(dictionary: Trie, state: Int, text: [Bool], at: Int) {
  require 0 <= at <= text.size

  spec middle = after(dictionary, state, text[..at])
  claim after(dictionary, state, text) == after(dictionary, middle, text[at..])
  claim kept(dictionary, state, text)
    == kept(dictionary, state, text[..at]) + kept(dictionary, middle, text[at..])
  claim if middle < 0 { after(dictionary, state, text) < 0 }
}

// A run that keeps no bit but its first can be cut short anywhere after that.
pub proof fn cut_step(dictionary: Trie, state: Int, text: [Bool], at: Int) {
  require 1 <= at <= text.size, after(dictionary, state, text) >= 0
  require state >= 0, kept(dictionary, state, text).size == 1 - state % 2
  claim after(dictionary, state, text[..at]) >= 0
  claim kept(dictionary, state, text[..at]) == kept(dictionary, state, text)

  cut_run(dictionary, state, text, at)
  cut_run(dictionary, state, text[..at], 1)
}

pub proof fn after_is_state(dictionary: Trie, state: Int, text: [Bool]) {
  require is_state(dictionary, state), after(dictionary, state, text) >= 0
  claim is_state(dictionary, after(dictionary, state, text))

  if text.size > 0 {
    next_is_state(dictionary, after(dictionary, state, text[..text.size - 1]), text[text.size - 1])
  }
}

// Whether a text is `count` copies of a part.
pub spec fn is_copies(text: [Bool], part: [Bool], count: Int) -> Bool {
  count >= 1
    and text.size == count * part.size
    and text[..part.size] == part
    and repeats(text, part.size)
}

// A text that leads back to the state that it began in can be followed any number of times.
pub proof fn repeat_run(
  dictionary: Trie,
  state: Int,
  once: [Bool],
  kept_once: [Bool],
  text: [Bool],
  kept_bits: [Bool],
  count: Int,
) {
  require leads(dictionary, state, once, kept_once, state)
  require is_copies(text, once, count), is_copies(kept_bits, kept_once, count)
  decreases count
  claim leads(dictionary, state, text, kept_bits, state)

  if count == 1 {} else {
    repeat_run(
      dictionary,
      state,
      once,
      kept_once,
      text[once.size..],
      kept_bits[kept_once.size..],
      count - 1,
    )
    join_runs(dictionary, state, once, text[once.size..])
  }
}

// The plain decoder undoes the plain encoder, whatever comes after the kept bits.
pub proof fn decoding_undoes_encoding(dictionary: Trie, text: [Bool], kept_bits: [Bool]) {
  require accepts(dictionary, text), encoded(dictionary, text).is_prefix_of(kept_bits)
  decreases text.size
  claim restored(dictionary, kept_bits, text.size) == text

  if text.size > 0 {
    (before, bit) = (text[..text.size - 1], text[text.size - 1])
    after_is_state(dictionary, start(dictionary), before)
    decoding_undoes_encoding(dictionary, before, kept_bits)
  }
}

// Once a kept bit is wanted, all longer outputs have used it.
pub proof fn more_output_needs_more(dictionary: Trie, kept_bits: [Bool], size: Int, larger: Int) {
  require 0 <= size < larger,
    after(dictionary, start(dictionary), restored(dictionary, kept_bits, size)) % 2 == 0
  decreases larger
  claim encoded(dictionary, restored(dictionary, kept_bits, larger)).size
    > encoded(dictionary, restored(dictionary, kept_bits, size)).size

  if size < larger - 1 {
    more_output_needs_more(dictionary, kept_bits, size, larger - 1)
  }
}
