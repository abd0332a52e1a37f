// Unpacks codes into their letters, with one lookup for each byte.

part of notation

// A carry is the start of a code that the bits so far have left unfinished. Each of these has a 1
// in front, to mark its size.
const carried_bits: [Int; 6] = [0b1, 0b1_0, 0b1_1, 0b1_10, 0b1_11, 0b1_110]

// This is eight times a position in `carried_bits`, so that it can serve as a shift.
type Carry = Int where 0 <= it <= 56

// What one byte stands for after each carry. The next carry is found by a shift and not by a
// load, as that's the only work that has to wait for the byte before.
type Reading { finished: [Finished; 8], carries: u64 }

const max_letters_per_byte = 4

type Finished {
  letters: [Ascii; max_letters_per_byte] = [0; max_letters_per_byte],
  count: u32 where it <= max_letters_per_byte = 0,
}

// Counting needs less than a Reading. For each byte, it has a field of ten bits for each carry. Its
// lowest six say where the next carry's field is, and the others how many letters are finished.
type Tables { readings: [Reading; 256], countings: [u64; 256] }
  claim every byte in 0..256 {
    every k in 0..6 {
      @readings[byte].suits(byte, k) and @readings[byte].is_counted(@countings[byte], k)
    }
  }

const tables = Tables.new()

fn Tables.new() -> Tables {
  var readings = [Reading { finished: [Finished {}; 8], carries: 0 }; 256]
  var countings = [u64(0); 256]
  for byte in 0..256 {
    reading = Reading.of(u8(byte))
    prove every k in 0..6 { is_carry(reading.next(k)) }
    countings[byte] = reading.counting()
    readings[byte] = reading
  }

  Tables { readings, countings }
}

fn Reading.of(byte: u8) -> Reading {
  claim every k in 0..6 { result.suits(byte, k) }

  var finished = [Finished {}; 8], carries = [u8(0); 8]
  for k in 0..carried_bits.size {
    invariant every done in 0..k { is_right(byte, 8 * done, finished[done], carries[done]) }

    var letters = List<Ascii>()
    carries[k] = u8(unpack_bits(byte, 8, 8 * k, edit letters))
    finished[k].letters[..letters.size].copy_from(letters)
    finished[k].count = u32(letters.size)
  }

  reading = Reading { finished, carries: carries.load_le64(0) }
  reading
}

fn Reading.counting(self) -> u64 {
  proved require every k in 0..6 { is_carry(@next(k)) }
  claim every k in 0..6 { @is_counted(result, k) }

  var fields = [u64(0); 6]
  for k in 0..6 {
    next = (@carries >> (8 * k)) % 256 / 8
    fields[k] = 64 * u64(@finished[k].count) + 10 * next
  }

  side_by_side(fields)
}

fn side_by_side(fields: [u64; 6]) -> u64 {
  proved require every k in 0..6 { fields[k] < 1024 }
  claim every k in 0..6 { (result >> (10 * k)) % 1024 == fields[k] }

  var word: u64 = 0
  for k in 0..6 { word |= fields[k] <<% (10 * k) }
  word
}

// Adds the letters that a byte's first `count` bits finish, and returns the next carry.
fn unpack_bits(byte: u8, count: Int, carry: Carry, edit letters: List<Ascii>) -> Carry {
  require 0 <= count <= 8, carry < 8 * carried_bits.size
  spec bits = low(u64(byte), 8)[..count]
  claim is_carry(result) and left_after(gathered(carry), bits) == gathered(result)
  claim letters == old letters + unpacked(gathered(carry), bits)

  var code = carried_bits[carry / 8]
  for at in 0..count {
    invariant carried_bits.has(code) and code == left_after(gathered(carry), bits[..at])
    invariant letters == old letters + unpacked(gathered(carry), bits[..at])

    prove Int(bits[at]) == (byte >> (7 - at)) & 1
    code = 2 * code + ((byte >> (7 - at)) & 1)
    proof letter_is_right(code)
    if letter_of_code[code] is some(letter) {
      letters.push(letter)
      code = 1
    }
  }

  8 * (carried_bits.find(code) else panic("the codes leave a gap"))
}

// The index is a code with a 1 in front.
const letter_of_code: List<Ascii?> = List.filled_by(2 << max_code_size, code => {
  Symbol.all.first_where(symbol => (1 << Int(symbol.code_size)) + Int(symbol.code) == code)?.letter
})

// Returns the letters of the first `size` bits.
fn unpack(bytes: [u8], size: Size) -> List<Ascii> fails UnfinishedMove {
  require size <= 8 * bytes.size
  claim succeeds == (left_after(1, stretch(bytes, 0, size)) == 1)
  claim if succeeds { result == unpacked(1, stretch(bytes, 0, size)) }

  var letters = List<Ascii>.filled(max_letters_per_byte * size.ceil_div(8), 0)
  proof codes.letters_are_few(bits_to(bytes, size / 8))
  (count, carry) = unpack_bytes(bytes[..size / 8], 0, edit letters)
  letters.truncate(count)
  unpack_end(bytes, size, carry, edit letters)
  letters
}

// Adds the letters that end after the last whole byte.
fn unpack_end(bytes: [u8], size: Size, carry: Carry, edit letters: List<Ascii>)
    fails UnfinishedMove {
  require size <= 8 * bytes.size
  proved require reads(0, bits_to(bytes, size / 8), letters, carry)
  claim succeeds == (left_after(1, stretch(bytes, 0, size)) == 1)
  claim if succeeds { letters == unpacked(1, stretch(bytes, 0, size)) }

  proof if size % 8 != 0 {
    digits.byte_of(bytes, size / 8)
    digits.stretches_join(bytes, 0, size / 8 * 8, size)
    codes.readings_join(1, bits_to(bytes, size / 8), stretch(bytes, size / 8 * 8, size))
  }

  left = if size % 8 == 0 {
    carry
  } else {
    unpack_bits(bytes[size / 8], size % 8, carry, edit letters)
  }

  if left != 0 { fail UnfinishedMove {} }
}

// The lowest byte of `carries` is the carry.
inline fn read_byte(byte: u8, edit carries: u64) -> read Finished {
  proved require is_carry(Int(carries % 256))
  spec k = Int(old carries % 64) / 8
  claim identical(result, tables.readings[byte].finished[k])
  claim carries % 256 == tables.readings[byte].next(k)

  carry = Int(carries & 56)
  carries = tables.readings[byte].carries >> Int(carries & 63)
  tables.readings[byte].finished[carry / 8]
}

// Writes the letters that the bytes finish, and returns how many there are and the last carry.
simd fn unpack_bytes(bytes: [u8], first: Carry, edit letters: [Ascii]) -> (Size, Carry) {
  proved require is_carry(first)
  proved require unpacked(gathered(first), bits_to(bytes, bytes.size)).size <= letters.size
  claim result.0 <= letters.size
    and reads(first, bits_to(bytes, bytes.size), letters[..result.0], result.1)

  var carries = u64(first), count: Size = 0, at: Size = 0

  // While there's room, each byte stores four letters, and the next overwrites any that were spare.
  while at + 8 <= bytes.size and count + 32 <= letters.size {
    // The spare letters are all past `count`, so those before it are the plain reader's.
    invariant at <= bytes.size and count <= letters.size
    invariant reads(first, bits_to(bytes, at), letters[..count], Int(carries % 256))

    spec before = letters[..count]
    edit room = letters[count..count + 32]
    var used = 0
    for k in 0..8 {
      invariant 0 <= used <= 4 * k  // So each store stays inside the room.
      invariant reads(first, bits_to(bytes, at + k), before + room[..used], Int(carries % 256))

      proof one_more_byte(bytes, at + k, first, Int(carries % 256))
      finished = read_byte(bytes[at + k], edit carries)
      room[used..used + 4].copy_from(finished.letters)
      used += finished.count
    }

    spec added = room[..used]
    (at, count) = (at + 8, count + used)
    prove letters[..count] == before + added
  }

  for later in at..bytes.size {
    invariant count <= letters.size
      and reads(first, bits_to(bytes, later), letters[..count], Int(carries % 256))

    proof one_more_byte(bytes, later, first, Int(carries % 256))
    proof letters_grow(bytes, first, later + 1)
    finished = read_byte(bytes[later], edit carries)
    for k in 0..Int(finished.count) { letters[count + k] = finished.letters[k] }

    count += finished.count
  }

  (count, Int(carries & 56))
}

// Returns what `unpack_bytes` would.
simd fn count_letters(bytes: [u8], first: Carry) -> (Size, Carry) {
  require bytes.size < 1 << 32
  proved require is_carry(first)
  claim counts(first, bits_to(bytes, bytes.size), result.0, result.1)

  var field = u64(first / 8 * 10), total: u64 = 0
  spec var carry: Int = first
  for at, byte in bytes {
    invariant total % 64 == 0 and total <= 960 * at and field & 63 == carry / 8 * 10
    invariant counts(first, bits_to(bytes, at), Int(total / 64), carry)

    proof one_more_byte(bytes, at, first, carry)
    proof tables.are_right(byte, carry / 8)
    field = tables.countings[byte] >> Int(field & 63)
    total += field & (15 * 64)
    spec carry = tables.readings[byte].next(carry / 8)
  }

  (Size(total / 64), Int(field & 63) / 10 * 8)
}

// Returns none unless the bits repeat, and each repeat ends where a code does.
fn unpack_repeats(input: Bits) -> List<Ascii>? {
  claim if result is some(letters) { reads(0, input.digits(), letters, 0) }

  length = try period.find(input.bytes, input.size)
  once = unpack(input.bytes, length) catch _ { return none }
  last = unpack(input.bytes, input.size % length) catch _ { return none }
  repeats = input.size / length
  var letters = List<Ascii>()
  proof codes.letters_are_few(stretch(input.bytes, 0, length))

  letters.reserve_exact(repeats * once.size + last.size)
  spec bits = input.digits()
  for done in 0..repeats {
    invariant done * length <= bits.size and reads(0, bits[..done * length], letters, 0)

    proof {
      later_repeat(bits, length, done, length)
      codes.readings_join(1, bits[..done * length], bits[..length])
    }

    letters.extend(once)
  }

  proof {
    prove bits[..input.size % length] == stretch(input.bytes, 0, input.size % length)
    later_repeat(bits, length, repeats, input.size % length)
    codes.readings_join(1, bits[..repeats * length], bits[..input.size % length])
  }

  letters.extend(last)
  letters
}

// Shares the bytes among the cores. The parts are measured first, so that each can be written
// straight to its place.
fn unpack_in_parts(input: Bits, part_size: Size) -> List<Ascii> fails UnfinishedMove {
  require 0 < part_size < 1 << 32
  claim succeeds == (left_after(1, input.digits()) == 1)
  claim if succeeds { result == unpacked(1, input.digits()) }

  (bytes, cuts) = (input.bytes[..], cuts_of(input.size / 8, part_size))
  (carries, starts) = measure_parts(bytes, cuts)
  last = cuts.size - 1
  var letters = List<Ascii>.filled(starts[last] + max_letters_per_byte, 0)
  parallel.parts(edit letters, starts, (part, edit target) => {
    invariant letters[..starts[part]] == unpacked(1, bits_to(bytes, cuts[part]))

    proof one_more_part(bytes, cuts[part], cuts[part + 1])
    _ = unpack_bytes(bytes[cuts[part]..cuts[part + 1]], carries[part], edit target)
  })

  letters.truncate(starts[last])
  unpack_end(bytes, input.size, carries[last], edit letters)
  letters
}

// Returns the carry at each cut, and how many letters are finished before it.
fn measure_parts(bytes: [u8], cuts: [Size]) -> (List<Carry>, List<Int>) {
  proved require are_cuts(cuts, cuts.last() else 0) and cuts[cuts.size - 1] <= bytes.size
  claim result.0.size == cuts.size and result.1.size == cuts.size
  claim every k in 0..cuts.size { counts(0, bits_to(bytes, cuts[k]), result.1[k], result.0[k]) }
  claim are_bounds(result.1, 4 * bytes.size)

  // A reader that starts in the middle of a code soon falls into step, so a part's carry can be
  // guessed from the bytes just before it. A part whose guess was wrong is measured again.
  guesses = parallel.filled_by(cuts.size - 1, part => {
    guess = count_letters(bytes[..cuts[part]].last_items(256), 0).1
    (guess, count_letters(bytes[cuts[part]..cuts[part + 1]], guess))
  })

  var carries: List<Carry> = [0], starts: List<Int> = [0]
  for part, (guess, counted) in guesses {
    invariant carries.size == part + 1 and starts.size == part + 1
    invariant every k in 0..part + 1 { counts(0, bits_to(bytes, cuts[k]), starts[k], carries[k]) }

    own = bytes[cuts[part]..cuts[part + 1]]
    (count, carry) = if guess == carries[part] {
      counted
    } else {
      count_letters(own, carries[part])
    }

    proof one_more_part(bytes, cuts[part], cuts[part + 1])
    proof codes.letters_are_few(bits_to(bytes, cuts[part + 1]))
    carries.push(carry)
    starts.push(starts[part] + count)
  }

  (carries, starts)
}
