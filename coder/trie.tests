import ./bit_string { Bits }
import ./samples { bits_of, patterns_of, wordy_digits }
import ./search

fn stored(trie: Trie) -> Bits {
  var writer = bits.Writer.new()
  trie.write(edit writer)
  Bits.first(writer.finish(), bits_per_node * trie.nodes.size)
}

fn read_from(digits: Str) -> Trie? {
  input = bits_of(digits.replace(" ", ""))
  var reader = bits.reader(input.bytes)
  Trie.read(edit reader)
}

test "the stored form, worked by hand" {
  // The nodes are the root, 0, 1, 00, 11 and 000.
  trie = Trie.of(patterns_of(["000", "11"]))
  expect "{stored(trie)}" == "11 10 01 10 00 00".replace(" ", "")
  expect trie.patterns() == patterns_of(["11", "000"])
}

test "a bare root has no patterns" {
  expect "{stored(Trie.of([]))}" == "00"
  expect read_from("00")?.patterns() == []
}

test "patterns read back the same" (seed: u32, size: u8) {
  input = bits_of(wordy_digits(seed, 4 * Int(size)))
  patterns = search.find_absent(input, pattern.max_size, 1).map(found => found.pattern)
  trie = read_from("{stored(Trie.of(patterns))}") else panic("it was just written")
  expect trie.patterns() == patterns.sorted_by(listed => (listed.size, listed.value))
}

test "the longest pattern is read, and a longer one is refused" {
  expect read_from("01".repeat(56) + "00")?.patterns() == patterns_of(["1".repeat(56)])
  expect read_from("01".repeat(57) + "00") is none
}

test "a trie that runs out of bits is refused" { expect read_from(each("", "11 11 11 00")) is none }
