// The search for a long input, or for several, which sorts the tallies of its windows among the
// contexts.
//
// Each split visits a tally once, and a tally takes part in at most 55 splits.

part of search

import parallel

// How many times a context is followed by each bit.
type Followers { zeros: Int, ones: Int }

// An input's first few bits, which don't end a whole window. The first place is the lowest bit.
type Head {
  places: u64,  // The places that follow some context.
  ones: u64,    // The places that hold a 1.
}

fn Head.of(input: Bits, width: PatternSize) -> Head {
  count = min(width - 1, input.size)
  var ones: u64 = 0
  for at in 0..count { ones |= u64(input.bit(at)) << at }
  Head { places: (u64(1) << count) - 1, ones }
}

// A context, with where it occurs. Most of those places are in the tallies that are passed along
// with it, and the rest are in `heads`. A head is dropped once it has no places, so that the work
// for a context doesn't grow with the number of inputs.
type Context { bits: Pattern, heads: List<Head>, tallied: Followers }

type Search { max_size: PatternSize, min_forced_bits: Int, found: List<Candidate> = [] }

fn tallies_of(surveyed: Survey) -> List<Tally> {
  width = surveyed.width
  match surveyed.layout {
    :phrased(parts) => windows.tally(parts, width)
    :short | :repeating(_) => windows.tally(phrases.cut(surveyed.input, width), width)
  }
}

// `tallies` has the windows of all the inputs. A test can pass `min_shared` to share the search of
// a small input among the cores.
fn find_by_tallies(
  inputs: [read Bits],
  take tallies: List<Tally>,
  width: PatternSize,
  min_forced_bits: Int,
  min_shared: Size? = none,
) -> List<Candidate> {
  heads = inputs.map(input => Head.of(input, width))
  root = Context { bits: pattern.empty, heads, tallied: followers_of(tallies) }
  search = Search { max_size: width, min_forced_bits }
  search.explore_in_rounds(
    root,
    edit tallies,
    min_shared else min_shared_for(inputs.size, tallies.size),
  )
}

const min_shared_tallies = 1 << 17

// Returns how many tallies a context needs for its halves to be searched on different cores.
//
// Each context that waits for a core has its own list of the heads, and a head is as large as two
// tallies. So very many inputs get fewer and larger shares, though still at least eight.
fn min_shared_for(input_count: Size, tally_count: Size) -> Size {
  max(min_shared_tallies, min(4 * input_count, tally_count / 8))
}

// One core's work, which is the next `size` tallies and their context. That's none if the search
// has finished with them.
type Share { context: Context?, size: Size }

fn Share.is_large(self, min_shared: Size) -> Bool { @context is not none and @size >= min_shared }

// The shares lie end to end. Returns where each one's tallies start, and then where the last end.
fn bounds_of(shares: [Share]) -> List<Int> {
  var bounds: List<Int> = [0], end = 0
  for share in shares {
    end += share.size
    bounds.push(end)
  }

  bounds
}

// Shares the search among the cores. Each round divides every share that's large. When there are
// none, a last round explores them all, at about the same cost for each tally.
fn Search.explore_in_rounds(
  self,
  take root: Context,
  edit tallies: [Tally],
  min_shared: Size,
) -> List<Candidate> {
  var shares: List<Share> = [Share { context: root, size: tallies.size }], found = List<Candidate>()
  for _ in 0..@max_size {
    if not shares.any(share => share.is_large(min_shared)) { break }
    outcomes = parallel.map_parts(edit tallies, bounds_of(shares), (at, edit own) => {
      var search = copy self
      divided = search.divide(shares[at], edit own, min_shared)
      (search.found, divided)
    })

    shares.clear()
    for (more, divided) in take outcomes {
      found.append(more)
      shares.append(divided)
    }
  }

  rest = parallel.map_parts(edit tallies, bounds_of(shares), (at, edit own) => {
    var search = copy self
    if shares[at].context is some(context) { search.explore(context, edit own) }
    search.found
  })

  for more in take rest { found.append(more) }
  found
}

// Returns the shares that take this one's place in the next round. A small one just waits.
simd fn Search.divide(
  edit self,
  share: Share,
  edit tallies: [Tally],
  min_shared: Size,
) -> List<Share> {
  if not share.is_large(min_shared) { return [share] }
  if share.context is some(context) and @split(context, edit tallies) is some(halves) {
    Halves { with_zero, with_one, middle } = take halves
    return [
      Share { context: with_zero, size: middle },
      Share { context: with_one, size: share.size - middle },
    ]
  }

  [Share { context: none, size: share.size }]
}

// Finds the patterns that end in this context and one more bit. `tallies` has the context's
// windows.
simd fn Search.explore(edit self, take context: Context, edit tallies: [Tally]) {
  decreases pattern.max_size - context.bits.size
  claim terminates

  halves = @split(context, edit tallies) else return
  Halves { with_zero, with_one, middle } = take halves
  @explore(with_zero, edit tallies[..middle])
  @explore(with_one, edit tallies[middle..])
}

// A context with each bit before it. The second one's tallies start at `middle`.
type Halves { with_zero: Context, with_one: Context, middle: Size }

// Adds the context's pattern if just one bit follows it. Returns its halves if they're worth
// searching.
inline fn Search.split(edit self, take context: Context, edit tallies: [Tally]) -> Halves? {
  claim if result is some(halves) {
    halves.with_zero.bits.size == context.bits.size + 1
      and halves.with_one.bits.size == context.bits.size + 1
  }

  var zeros = context.tallied.zeros, ones = context.tallied.ones
  for head in context.heads {
    zeros += (head.places & ~head.ones).count_ones()
    ones += (head.places & head.ones).count_ones()
  }

  if max(zeros, ones) < @min_forced_bits { return none }
  if zeros == 0 or ones == 0 {
    absent = context.bits.followed_by(if zeros == 0 { 0 } else { 1 })
    @found.push(Candidate { pattern: absent, forced_bits: zeros + ones })
    return none
  }

  distance = context.bits.size + 1
  if distance >= @max_size { return none }

  (middle, after_one) = partition(edit tallies, distance)
  with_zero = Context {
    bits: context.bits.preceded_by(0),
    heads: narrowed(context.heads, 0, distance),
    tallied: Followers {
      zeros: context.tallied.zeros - after_one.zeros,
      ones: context.tallied.ones - after_one.ones,
    },
  }

  with_one = Context {
    bits: context.bits.preceded_by(1),
    heads: narrowed(context.heads, 1, distance),
    tallied: after_one,
  }

  Halves { with_zero, with_one, middle }
}

// Returns the places that have this bit at `distance` before them. A place with no bit that far
// before it is never among them, as the shift brings in zeros.
inline fn narrowed(heads: [Head], bit: Bit, distance: Int) -> List<Head> {
  var left = copy heads, count: Size = 0
  for head in heads {
    matching = if bit == 1 { head.ones } else { ~head.ones }
    places = head.places & (matching <<% distance)
    left[count] = Head { ..head, places }
    count += Int(places != 0)
  }

  // A context may wait a long time for its turn, so it shouldn't hold on to spare room.
  left.truncate(count)
  if 2 * count < heads.size { left.shrink_to_fit() }
  left
}

// Moves the tallies that have a 0 at `distance` in front of those that have a 1. Returns where the
// second group starts, and how its windows end. That bit is hard to predict, so nothing branches on
// it.
inline fn partition(edit tallies: [Tally], distance: Int) -> (Size, Followers) {
  require 0 <= distance < pattern.max_size

  var middle: Size = 0
  for at in 0..tallies.size {
    tally = tallies[at]
    tallies[at] = tallies[middle]
    tallies[middle] = tally
    middle += 1 - tally.bit(distance)
  }

  (middle, followers_of(tallies[middle..]))
}

inline fn followers_of(tallies: [Tally]) -> Followers {
  var all = 0, ones = 0
  for tally in tallies {
    all += tally.count()
    ones += tally.count() & -tally.bit(0)
  }

  Followers { zeros: all - ones, ones }
}
