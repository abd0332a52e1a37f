// The search for a long input, or for several, which sorts the tallies of its windows among the
// contexts.
//
// Each split visits a tally once, and a tally takes part in at most 55 splits.

part of search

import parallel

// How many times a context is followed by each bit.
type Followers { zeros: Int, ones: Int }

// An input's first few bits, which don't end a whole window. The first place is the lowest bit.
type Head {
  places: u64,  // The places that follow some context.
  ones: u64,    // The places that hold a 1.
}

fn Head.of(input: Bits, width: PatternSize) -> Head {
  count = min(width - 1, input.size)
  var ones: u64 = 0
  for at in 0..count { ones |= u64(input.bit(at)) << at }
  Head { places: (u64(1) << count) - 1, ones }
}

// A context, with where it occurs. Most of those places are in the tallies that are passed along
// with it, and the rest are in `heads`. A head is dropped once it has no places, so that the work
// for a context doesn't grow with the number of inputs.
type Context { bits: Pattern, heads: List<Head>, tallied: Followers }

type Search { max_size: PatternSize, min_forced_bits: Int, found: List<Candidate> = [] }

// A context with this many tallies has its halves searched on different cores.
const min_shared_tallies = 1 << 17

fn find_by_tallies(
  surveyed: Survey,
  min_forced_bits: Int,
  min_shared: Size = min_shared_tallies,
) -> List<Candidate> {
  input = surveyed.input
  max_size = surveyed.width
  tallies = match surveyed.layout {
    :phrased(parts) => windows.tally(parts, max_size)
    :short | :repeating(_) => windows.tally(phrases.cut(input, max_size), max_size)
  }

  Search { max_size, min_forced_bits }.run([Head.of(input, max_size)], tallies, min_shared)
}

fn Search.run(
  self,
  take heads: List<Head>,
  take tallies: List<Tally>,
  min_shared: Size,
) -> List<Candidate> {
  root = Context { bits: pattern.empty, heads, tallied: followers_of(tallies) }
  @explore_in_rounds(root, edit tallies, min_shared)
}

// Shares the search among the cores. Each round splits every context that has `min_shared` tallies.
// When there are none, a last round explores the others, at about the same cost for each tally.
simd fn Search.explore_in_rounds(
  self,
  root: Context,
  edit tallies: [Tally],
  min_shared: Size,
) -> List<Candidate> {
  // The tallies between each two bounds belong to one context, or to none if that's finished.
  var contexts: List<Context?> = [root], bounds: List<Int> = [0, tallies.size]
  var found = List<Candidate>()
  for _ in 0..@max_size {
    outcomes = parallel.map_parts(edit tallies, bounds, (part, edit own) => {
      var search = copy self, halves: Halves? = none
      if own.size >= min_shared and contexts[part] is some(context) {
        halves = search.split(context, edit own)
      }

      (search.found, halves)
    })

    var next_contexts = List<Context?>(), next_bounds: List<Int> = [0]
    for part, (more, halves) in take outcomes {
      found.append(more)
      if halves is some(both) {
        next_contexts.push(both.with_zero)
        next_bounds.push(bounds[part] + both.middle)
      }

      is_waiting = bounds[part + 1] - bounds[part] < min_shared
      next_contexts.push(if is_waiting { contexts[part] } else { halves?.with_one })
      next_bounds.push(bounds[part + 1])
    }

    is_last = next_bounds.size == bounds.size
    (contexts, bounds) = (next_contexts, next_bounds)
    if is_last { break }
  }

  rest = parallel.map_parts(edit tallies, bounds, (part, edit own) => {
    var search = copy self
    if contexts[part] is some(context) { search.explore(context, edit own) }
    search.found
  })

  for more in take rest { found.append(more) }
  found
}

// Finds the patterns that end in this context and one more bit. `tallies` has the context's
// windows.
simd fn Search.explore(edit self, take context: Context, edit tallies: [Tally]) {
  decreases pattern.max_size - context.bits.size
  claim terminates

  halves = @split(context, edit tallies) else return
  Halves { with_zero, with_one, middle } = take halves
  @explore(with_zero, edit tallies[..middle])
  @explore(with_one, edit tallies[middle..])
}

// A context with each bit before it. The second one's tallies start at `middle`.
type Halves { with_zero: Context, with_one: Context, middle: Size }

// Adds the context's pattern if just one bit follows it. Returns its halves if they're worth
// searching.
inline fn Search.split(edit self, take context: Context, edit tallies: [Tally]) -> Halves? {
  claim if result is some(halves) {
    halves.with_zero.bits.size == context.bits.size + 1
      and halves.with_one.bits.size == context.bits.size + 1
  }

  var zeros = context.tallied.zeros, ones = context.tallied.ones
  for head in context.heads {
    zeros += (head.places & ~head.ones).count_ones()
    ones += (head.places & head.ones).count_ones()
  }

  if max(zeros, ones) < @min_forced_bits { return none }
  if zeros == 0 or ones == 0 {
    absent = context.bits.followed_by(if zeros == 0 { 0 } else { 1 })
    @found.push(Candidate { pattern: absent, forced_bits: zeros + ones })
    return none
  }

  distance = context.bits.size + 1
  if distance >= @max_size { return none }

  (middle, after_one) = partition(edit tallies, distance)
  with_zero = Context {
    bits: context.bits.preceded_by(0),
    heads: narrowed(context.heads, 0, distance),
    tallied: Followers {
      zeros: context.tallied.zeros - after_one.zeros,
      ones: context.tallied.ones - after_one.ones,
    },
  }

  with_one = Context {
    bits: context.bits.preceded_by(1),
    heads: narrowed(context.heads, 1, distance),
    tallied: after_one,
  }

  Halves { with_zero, with_one, middle }
}

// Returns the places that have this bit at `distance` before them. A place with no bit that far
// before it is never among them, as the shift brings in zeros.
inline fn narrowed(heads: [Head], bit: Bit, distance: Int) -> List<Head> {
  var left = copy heads, count: Size = 0
  for head in heads {
    matching = if bit == 1 { head.ones } else { ~head.ones }
    places = head.places & (matching <<% distance)
    left[count] = Head { ..head, places }
    count += Int(places != 0)
  }

  // A context may wait a long time for its turn, so it shouldn't hold on to spare room.
  left.truncate(count)
  if 2 * count < heads.size { left.shrink_to_fit() }
  left
}

// Moves the tallies that have a 0 at `distance` in front of those that have a 1. Returns where the
// second group starts, and how its windows end. That bit is hard to predict, so nothing branches on
// it.
inline fn partition(edit tallies: [Tally], distance: Int) -> (Size, Followers) {
  require 0 <= distance < pattern.max_size

  var middle: Size = 0
  for at in 0..tallies.size {
    tally = tallies[at]
    tallies[at] = tallies[middle]
    tallies[middle] = tally
    middle += 1 - tally.bit(distance)
  }

  (middle, followers_of(tallies[middle..]))
}

inline fn followers_of(tallies: [Tally]) -> Followers {
  var all = 0, ones = 0
  for tally in tallies {
    all += tally.count()
    ones += tally.count() & -tally.bit(0)
  }

  Followers { zeros: all - ones, ones }
}
