// The plain version of `compress`, which works on digits and shares no code with the fast one.

// Returns the digits of the trie and of the kept bits. Spaces may set pieces apart, and are kept.
pub fn plain_body(digits: Str, max_size: Int) -> Text {
  body_with(digits, prune_below(all_absent(digits, max_size), "").0)
}

fn all_absent(digits: Str, max_size: Int) -> List<Absent> {
  var candidates = List<Absent>()
  places = List.filled_by(digits.size, at => at).filter(at => digits[at] != ' ')
  find_absent(digits, "", places, max_size, edit candidates)
  candidates
}

fn body_with(digits: Str, chosen: [Absent]) -> Text {
  var body = stored_trie(chosen)
  forced = Set.of(chosen.flat_map(absent => absent.forced_places))
  for at in 0..digits.size {
    if not forced.has(at) { body.add(digits[at..at + 1]) }
  }

  body
}

// Returns the digits of an album's trie, and those of each piece's kept bits.
pub fn plain_album(pieces: [Text], max_size: Int) -> (Text, List<Text>) {
  set_apart(plain_body(spaced(pieces), max_size))
}

// The same, when the last piece is added to an album that lists these words.
pub fn plain_added(pieces: [Text], words: [Text], max_size: Int) -> (Text, List<Text>) {
  added = pieces[pieces.size - 1]
  if words.is_empty() or words.any(word => added.contains(word) or word.size > max_size) {
    return plain_album(pieces, max_size)
  }

  digits = spaced(pieces)
  set_apart(body_with(digits, all_absent(digits, 56).filter(absent => words.has(absent.word))))
}

fn spaced(pieces: [Text]) -> Text { pieces.map(digits => " {digits}").join("") }

fn set_apart(body: Str) -> (Text, List<Text>) {
  parts = body.split(' ').map(part => Text(part))
  (parts[0], parts[1..].list())
}

type Absent { word: Text, forced_places: List<Int> }

// `places` are those that follow the context.
fn find_absent(digits: Str, context: Str, places: [Int], max_size: Int, edit found: List<Absent>) {
  if places.is_empty() or context.size >= max_size { return }
  for digit in "01".bytes {
    if places.all(at => digits[at] != digit) {
      found.push(Absent { word: "{context}{Char(digit)}", forced_places: places })
      return
    }
  }

  for digit in "01".bytes {
    narrower = places.filter(at => at > context.size and digits[at - context.size - 1] == digit)
    find_absent(digits, "{Char(digit)}{context}", narrower, max_size, edit found)
  }
}

// Returns the patterns that are worth keeping below a node of the trie, and what they save.
fn prune_below(candidates: [Absent], path: Str) -> (List<Absent>, Int) {
  if candidates is [only] and only.word == path { return ([only], only.forced_places.size) }
  var chosen = List<Absent>(), total = 0
  for child in ["{path}0", "{path}1"] {
    members = candidates.filter(absent => absent.word.starts_with(child))
    if members.is_empty() { continue }
    (kept, saved) = prune_below(members, child)
    if saved > 2 {
      chosen.append(kept)
      total += saved - 2
    }
  }

  (chosen, total)
}

fn stored_trie(chosen: [Absent]) -> Text {
  var paths: List<Text> = [""], stored = ""
  while stored.size < 2 * paths.size {
    child = "{paths[stored.size / 2]}{stored.size % 2}"
    exists = chosen.any(absent => absent.word.starts_with(child))
    stored.add(if exists { "1" } else { "0" })
    if exists { paths.push(child) }
  }

  stored
}
