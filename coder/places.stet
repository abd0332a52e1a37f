// The search for a short input, which keeps the places where a context occurs as a set of bits.
//
// To split a context by the bit that's some distance earlier, its set is masked with the input
// itself, shifted by that distance. That takes a few vector instructions for each 512 places.
//
// All the contexts of one size are handled together. What becomes of each is hard to predict, so
// it's stored in every list that it might join, and then counted in just the right one.

part of search

type Row = [u64; 8]

const row_places = 512

// The first place is the highest bit of the first word.
type Places<rows> = [Row; rows]

// Input unlike lace has far more contexts. Once their sets would outgrow the processor's cache,
// counting windows is quicker.
const max_rows_in_use = 1 << 13

// The places that are searched, which are the first `size`. If the input repeats, each of them
// after the lead-in stands for `repeats` places, and one more if it's before `extra_end`.
type Sample { size: Size, repeats: Size = 1, extra_end: Size = 0 }

// A place this early may be too near the start to have the context that it has in later repeats.
const lead_in = pattern.max_size

fn Sample.of(surveyed: Survey) -> Sample {
  :repeating(length) = surveyed.layout else return Sample { size: surveyed.input.size }
  rest = surveyed.input.size - lead_in
  Sample { size: lead_in + length, repeats: rest / length, extra_end: lead_in + rest % length }
}

// Returns none if the input is too long or too varied to be searched quickly this way.
fn find_by_places(surveyed: Survey, min_forced_bits: Int) -> List<Candidate>? {
  sample = Sample.of(surveyed)
  match sample.size.ceil_div(row_places) {
    0..=3 => search_places<3>(surveyed, sample, min_forced_bits)
    4 => search_places<4>(surveyed, sample, min_forced_bits)
    5..=6 => search_places<6>(surveyed, sample, min_forced_bits)
    7..=10 => search_places<10>(surveyed, sample, min_forced_bits)
    11..=16 => search_places<16>(surveyed, sample, min_forced_bits)
    17..=32 => search_places<32>(surveyed, sample, min_forced_bits)
    33..=64 => search_places<64>(surveyed, sample, min_forced_bits)
    else => none
  }
}

type Branch {
  value: u64 = 0,     // The context's bits, as in a Pattern.
  count: u16 = 0,     // How many places it has.
  ones: u16 = 0,      // How many of those hold a 1.
  with_one: u16 = 0,  // How many of them have a 1 just before the context.
  padding: u16 = 0,   // Records are packed, and this one is quicker to copy at 16 bytes.
}

simd fn search_places<rows>(
  surveyed: Survey,
  sample: Sample,
  min_forced_bits: Int,
) -> List<Candidate>? {
  words = words_of<rows>(surveyed.input.bytes)
  followers = shifted<rows>(words, 0)
  everywhere = first_places<rows>(sample.size)
  root = Branch { count: u16(sample.size), ones: count_common(everywhere, followers) }
  var findings = Findings<rows>.new(sample, min_forced_bits)
  if findings.judge(root, 0, everywhere) == 0 { return findings.finish() }

  // The first `live` of these are the contexts that both bits follow.
  var sets = List.filled(32, everywhere), branches = List.filled(32, root), live: Size = 1
  var splits = List.filled(32, u16(0))
  for size in 0..surveyed.width - 1 {
    earlier = shifted<rows>(words, size + 1)
    split_count = lengthen(sets[..live], edit branches[..live], earlier, size, edit splits[..live])
    if split_count == 0 { continue }

    if live + split_count > sets.size {
      room = 2 * sets.size
      if room * rows > max_rows_in_use { return none }
      sets.grow_to(room, everywhere)
      branches.grow_to(room, root)
      splits.grow_to(room, 0)
    }

    findings.make_room(2 * split_count)

    // Going backward means that a gap is only filled by a context that's already been handled.
    for at in reverse splits[..split_count] {
      parent = branches[at]
      dropped = starts_input(sets[at], size)
      ones = split(edit sets, at, live, earlier, followers)
      with_one = Branch { value: parent.value | (u64(1) << size), count: parent.with_one, ones }
      with_zero = Branch {
        value: parent.value,
        count: parent.count - parent.with_one - dropped,
        ones: parent.ones - ones - (dropped & starts_input(followers, size)),
      }

      branches[live] = with_one
      live += findings.judge(with_one, size + 1, sets[live])
      branches[at] = with_zero
      goes_on = findings.judge(with_zero, size + 1, sets[at])
      live -= 1 - goes_on
      filler = live + goes_on * (at - live)
      sets[at] = sets[filler]
      branches[at] = branches[filler]
    }

    if live == 0 { break }
  }

  findings.finish()
}

// Most contexts have the same bit before them everywhere, and this adds it to them. It lists the
// others in `splits`, and returns how many those are.
inline fn lengthen<rows>(
  sets: [Places<rows>],
  edit branches: [Branch],
  earlier: Places<rows>,
  size: Int,
  edit splits: [u16],
) -> Size {
  require branches.size == sets.size, splits.size == sets.size

  var count: Size = 0
  for at, set in sets {
    edit branch = branches[at]
    branch.with_one = count_common(set, earlier)
    all_ones = branch.with_one == branch.count
    all_zeros = (branch.with_one | starts_input(set, size)) == 0
    branch.value |= u64(Int(all_ones)) << size
    splits[count] = u16(at)
    count += Int(not (all_ones | all_zeros))
  }

  count
}

// The first `count` of `found` are the patterns so far.
type Findings<rows> {
  found: List<Candidate>,
  count: Size,
  sample: Sample,
  extra: Places<rows>,
  min_forced_bits: Int,
  min_places: Int,  // Fewer of the sample's places than this can't stand for `min_forced_bits`.
}

const blank = Candidate { pattern: pattern.empty, forced_bits: 0 }

inline fn Findings.new(sample: Sample, min_forced_bits: Int) -> Findings<rows> {
  Findings {
    found: List.filled(96, blank),
    count: 0,
    sample,
    extra: first_places<rows>(sample.extra_end),
    min_forced_bits,
    min_places: min_forced_bits.ceil_div(sample.repeats + Int(sample.extra_end > 0)),
  }
}

inline fn Findings.make_room(edit self, more: Size) {
  if @count + more > @found.size { @found.grow_to(2 * (@count + more), blank) }
}

// Adds a context's pattern if just one bit follows it. Returns 1 if the context is worth splitting
// further, and otherwise 0.
inline fn Findings.judge(edit self, branch: Branch, size: Int, set: Places<rows>) -> Bit {
  commoner = max(branch.ones, branch.count - branch.ones)
  is_decided = commoner == branch.count
  forced_bits = if @sample.extra_end > 0 {
    @weigh(set, branch.count, size)
  } else {
    Int(branch.count)
  }

  absent = Pattern { value: (branch.value <<% 1) | u64(Int(branch.ones == 0)), size: size + 1 }
  @found[@count] = Candidate { pattern: absent, forced_bits }
  @count += Int(is_decided & (forced_bits >= @min_forced_bits))
  Int((not is_decided) & (commoner >= @min_places))
}

// Returns how many places of a repeating input are stood for by the `count` in a context's set.
inline fn Findings.weigh(self, set: Places<rows>, count: u16, size: Int) -> Int {
  dropped = bit_writer.top_bits(set[0][0], size).count_ones()
  early = bit_writer.top_bits(set[0][0], lead_in).count_ones() - dropped
  @sample.repeats * (count - early) + count_common(set, @extra) - dropped
}

inline fn Findings.finish(take self) -> List<Candidate> {
  @found.truncate(@count)
  @found
}

// Returns 1 if a context of this size starts the input. That place has no earlier bit, so it drops
// out of the counts. It can stay in a set, as no later mask has it.
inline fn starts_input<rows>(set: Places<rows>, size: Int) -> u16 {
  u16((set[0][0] >> (63 - size)) & 1)
}

// Returns a word of zeros, and then as much of the input as a set has places for.
inline fn words_of<rows>(bytes: [u8]) -> [u64; 8 * rows + 1] {
  var words = [u64(0); 8 * rows + 1]
  for at in 0..min(8 * rows, bytes.size.ceil_div(8)) {
    words[at + 1] = bytes[8 * at..].load_le64_padded().swap_bytes()
  }

  words
}

// Returns the places that have a 1 at this distance before them.
inline fn shifted<rows>(words: [u64; 8 * rows + 1], distance: Int) -> Places<rows> {
  require 0 <= distance < 64

  var set = [[u64(0); 8]; rows]
  for row in 0..rows {
    for k in 0..8 {
      set[row][k] =
        ((words[8 * row + k] <<% 1) <<% (63 - distance)) | (words[8 * row + k + 1] >> distance)
    }
  }

  set
}

inline fn first_places<rows>(count: Size) -> Places<rows> {
  var set = [[u64(0); 8]; rows]
  for row in 0..rows {
    for k in 0..8 {
      left = count - 64 * (8 * row + k)
      set[row][k] = if left >= 64 {
        u64.max_value()
      } else {
        bit_writer.top_bits(u64.max_value(), max(left, 0))
      }
    }
  }

  set
}

inline fn count_common<rows>(set: Places<rows>, mask: Places<rows>) -> u16 {
  var counts = [u64(0); 8]
  for row in 0..rows {
    for k in 0..8 { counts[k] += u64((set[row][k] & mask[row][k]).count_ones()) }
  }

  total(counts)
}

// Moves the places that are in `mask` from one set to another. Returns how many of them hold a 1.
inline fn split<rows>(
  edit sets: [Places<rows>],
  from: Size,
  to: Size,
  mask: Places<rows>,
  followers: Places<rows>,
) -> u16 {
  require from < sets.size, to < sets.size

  var counts = [u64(0); 8]
  for row in 0..rows {
    var left = sets[from][row], moved = [u64(0); 8]
    for k in 0..8 { moved[k] = left[k] & mask[row][k] }
    for k in 0..8 { left[k] ^= moved[k] }
    for k in 0..8 {
      counts[k] += u64((moved[k] & followers[row][k]).count_ones())
    }

    sets[from][row] = left
    sets[to][row] = moved
  }

  total(counts)
}

inline fn total(counts: Row) -> u16 {
  var sum: u64 = 0
  for k in 0..8 { sum += counts[k] }
  u16(sum)
}
