// The search for a long input, which sorts the tallies of its windows among the contexts.
//
// Each split visits a tally once, and a tally takes part in at most 55 splits.

part of search

import parallel

// How many times a context is followed by each bit.
type Followers { zeros: Int, ones: Int }

// A context, with where it occurs. Most of those places are in the tallies that are passed along
// with it. But the input's first few bits don't end a whole window, so `early_places` has a bit for
// each of those that follows this context, with the first place as the lowest bit.
type Context { bits: Pattern, early_places: u64, tallied: Followers }

type Search {
  max_size: Width,
  min_forced_bits: Int,
  early_ones: u64,  // The early places that hold a 1.
  found: List<Candidate> = [],
}

fn find_by_tallies(surveyed: Survey, min_forced_bits: Int) -> List<Candidate> {
  input = surveyed.input
  max_size = surveyed.width
  early_count = min(max_size - 1, input.size)
  var search = Search { max_size, min_forced_bits, early_ones: 0 }
  for at in 0..early_count { search.early_ones |= u64(input.bit(at)) << at }

  var tallies = match surveyed.layout {
    :phrased(parts) => windows.tally(parts, max_size)
    :short | :repeating(_) => windows.tally(phrases.cut(input, max_size), max_size)
  }

  tallied = followers_of(tallies)
  early_places = (u64(1) << early_count) - 1
  search.explore(Context { bits: pattern.empty, early_places, tallied }, edit tallies)
  search.found
}

// Finds the patterns that end in this context and one more bit. `tallies` has the context's
// windows.
simd fn Search.explore(edit self, context: Context, edit tallies: [Tally]) {
  decreases pattern.max_size - context.bits.size

  zeros = context.tallied.zeros + (context.early_places & ~@early_ones).count_ones()
  ones = context.tallied.ones + (context.early_places & @early_ones).count_ones()
  if max(zeros, ones) < @min_forced_bits { return }
  if zeros == 0 or ones == 0 {
    absent = context.bits.followed_by(if zeros == 0 { 0 } else { 1 })
    @found.push(Candidate { pattern: absent, forced_bits: zeros + ones })
    return
  }

  distance = context.bits.size + 1
  if distance >= @max_size { return }

  // A place with no bit that far before it drops out of both halves, as the shifts bring in zeros.
  (middle, after_one) = partition(edit tallies, distance)
  with_zero = Context {
    bits: context.bits.preceded_by(0),
    early_places: context.early_places & (~@early_ones <<% distance),
    tallied: Followers {
      zeros: context.tallied.zeros - after_one.zeros,
      ones: context.tallied.ones - after_one.ones,
    },
  }

  with_one = Context {
    bits: context.bits.preceded_by(1),
    early_places: context.early_places & (@early_ones <<% distance),
    tallied: after_one,
  }

  if tallies.size < min_shared_tallies {
    // allow(may-not-terminate): each call adds a bit to the context, so it's at most 56 deep.
    @explore(with_zero, edit tallies[..middle])
    @explore(with_one, edit tallies[middle..])
    return
  }

  fresh = Search { max_size: @max_size, min_forced_bits: @min_forced_bits, early_ones: @early_ones }
  halves = parallel.map_parts(edit tallies, [0, middle, tallies.size], (side, edit half) => {
    var search = copy fresh

    // allow(may-not-terminate): this adds a bit too.
    search.explore(if side == 0 { with_zero } else { with_one }, edit half)
    search.found
  })

  for found in take halves { @found.append(found) }
}

// A context with this many tallies has its halves searched on different cores.
const min_shared_tallies = 1 << 17

// Moves the tallies that have a 0 at `distance` in front of those that have a 1. Returns where the
// second group starts, and how its windows end. That bit is hard to predict, so nothing branches on
// it.
inline fn partition(edit tallies: [Tally], distance: Int) -> (Size, Followers) {
  require 0 <= distance < pattern.max_size

  var middle: Size = 0
  for at in 0..tallies.size {
    tally = tallies[at]
    tallies[at] = tallies[middle]
    tallies[middle] = tally
    middle += 1 - tally.bit(distance)
  }

  (middle, followers_of(tallies[middle..]))
}

inline fn followers_of(tallies: [Tally]) -> Followers {
  var all = 0, ones = 0
  for tally in tallies {
    all += tally.count()
    ones += tally.count() & -tally.bit(0)
  }

  Followers { zeros: all - ones, ones }
}
