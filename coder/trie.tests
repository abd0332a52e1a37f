import ./samples { bits_of, patterns_of, wordy_digits }
import ./search
import ./survey { Survey }

fn read_from(digits: Str) -> Trie? { Trie.read(bits_of(digits.replace(" ", "")).bytes) }

test "the stored form, worked by hand" {
  // The nodes are the root, 0, 1, 00, 11 and 000.
  trie = Trie.of(patterns_of(["000", "11"]))
  expect "{trie.stored}" == "11 10 01 10 00 00".replace(" ", "")
  expect trie.patterns() == patterns_of(["11", "000"])
}

test "a bare root has no patterns" {
  expect "{Trie.of([]).stored}" == "00"
  expect read_from("00")?.patterns() == []
}

test "patterns read back the same" (seed: u32, size: u8) {
  input = bits_of(wordy_digits(seed, 4 * Int(size)))
  patterns = search.find_absent(Survey.of(input, pattern.max_size), 1).map(found => found.pattern)
  trie = read_from("{Trie.of(patterns).stored}") else panic("it was just written")
  expect trie.patterns() == patterns.sorted_by(listed => (listed.size, listed.value))
}

test "the longest pattern is read, and a longer one is refused" {
  expect read_from("01".repeat(56) + "00")?.patterns() == patterns_of(["1".repeat(56)])
  expect read_from("01".repeat(57) + "00") is none
}

test "a trie that runs out of bits is refused" { expect read_from(each("", "11 11 11 00")) is none }
