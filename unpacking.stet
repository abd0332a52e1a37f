// Unpacks codes into their letters, with one lookup for each byte.

part of notation

// A carry is the start of a code that the bits so far have left unfinished. Each of these has a 1
// in front, to mark its size.
const carried_bits: [Int; 6] = [0b1, 0b1_0, 0b1_1, 0b1_10, 0b1_11, 0b1_110]

// This is eight times a position in `carried_bits`, so that it can serve as a shift.
type Carry = Int where 0 <= it <= 56

// What one byte stands for after each carry. The next carry is found by a shift and not by a
// load, as that's the only work that has to wait for the byte before.
type Reading { finished: [Finished; 8], carries: u64 }

const max_letters_per_byte = 4

type Finished {
  letters: [Ascii; max_letters_per_byte] = [0; max_letters_per_byte],
  count: u32 where it <= max_letters_per_byte = 0,
}

const readings = make_readings()

fn make_readings() -> [Reading; 256] {
  var all = [Reading { finished: [Finished {}; 8], carries: 0 }; 256]
  for byte, edit reading in all {
    for carry in 0..8 * carried_bits.size by 8 {
      var letters = List<Ascii>()
      reading.carries |= u64(unpack_bits(u8(byte), 8, carry, edit letters)) << carry
      reading.finished[carry / 8].letters[..letters.size].copy_from(letters)
      reading.finished[carry / 8].count = u32(letters.size)
    }
  }

  all
}

// Adds the letters that a byte's first `count` bits finish, and returns the next carry.
fn unpack_bits(byte: u8, count: Int, carry: Carry, edit letters: List<Ascii>) -> Carry {
  require 0 <= count <= 8

  var code = carried_bits[carry / 8]
  for at in 0..count {
    code = 2 * code + ((byte >> (7 - at)) & 1)
    if letter_of_code[code] is some(letter) {
      letters.push(letter)
      code = 1
    }
  }

  8 * (carried_bits.find(code) else panic("the codes leave a gap"))
}

// The index is a code with a 1 in front.
const letter_of_code: List<Ascii?> = List.filled_by(2 << max_code_size, code => {
  Symbol.all.first_where(symbol => (1 << Int(symbol.code_size)) + Int(symbol.code) == code)?.letter
})

// Returns the letters of the first `size` bits.
fn unpack(bytes: [u8], size: Size) -> List<Ascii> fails UnfinishedMove {
  var letters = List<Ascii>.filled(max_letters_per_byte * size.ceil_div(8), 0)
  (count, carry) = unpack_bytes(bytes[..size / 8], 0, edit letters)
  letters.truncate(count)
  unpack_end(bytes, size, carry, edit letters)
  letters
}

// Adds the letters that end after the last whole byte.
fn unpack_end(bytes: [u8], size: Size, carry: Carry, edit letters: List<Ascii>)
    fails UnfinishedMove {
  left = if size % 8 == 0 {
    carry
  } else {
    unpack_bits(bytes[size / 8], size % 8, carry, edit letters)
  }

  if left != 0 { fail UnfinishedMove {} }
}

// The lowest byte of `carries` is the carry.
inline fn read_byte(byte: u8, edit carries: u64) -> read Finished {
  carry = Int(carries & 56)
  carries = readings[byte].carries >> Int(carries & 63)
  readings[byte].finished[carry / 8]
}

// Writes the letters that the bytes finish, and returns how many there are and the last carry.
simd fn unpack_bytes(bytes: [u8], first: Carry, edit letters: [Ascii]) -> (Size, Carry) {
  var carries = u64(first), count: Size = 0, at: Size = 0

  // While there's room, each byte stores four letters, and the next overwrites any that were spare.
  while at + 8 <= bytes.size and count + 32 <= letters.size {
    edit room = letters[count..count + 32]
    var used = 0
    for k in 0..8 {
      invariant 0 <= used <= 4 * k  // So each store stays inside the room.

      finished = read_byte(bytes[at + k], edit carries)
      room[used..used + 4].copy_from(finished.letters)
      used += finished.count
    }

    (at, count) = (at + 8, count + used)
  }

  for byte in bytes[at..] {
    finished = read_byte(byte, edit carries)
    for k in 0..Int(finished.count) { letters[count + k] = finished.letters[k] }
    count += finished.count
  }

  (count, Int(carries & 56))
}

// Counting needs less than a Reading. For each byte, this has a field of ten bits for each carry.
// Its lowest six say where the next carry's field is, and the others how many letters are finished.
const countings = make_countings()

fn make_countings() -> [u64; 256] {
  var all = [u64(0); 256]
  for byte, reading in readings {
    for k in 0..carried_bits.size {
      next = (reading.carries >> (8 * k)) % 256 / 8
      all[byte] |= (64 * u64(reading.finished[k].count) + 10 * next) << (10 * k)
    }
  }

  all
}

// Returns what `unpack_bytes` would.
simd fn count_letters(bytes: [u8], first: Carry) -> (Size, Carry) {
  require bytes.size < 1 << 32

  var field = u64(first / 8 * 10), total: u64 = 0
  for byte in bytes {
    field = countings[byte] >> Int(field & 63)
    total += field & (15 * 64)
  }

  (Size(total / 64), Int(field & 63) / 10 * 8)
}

// Returns none unless the bits repeat, and each repeat ends where a code does.
fn unpack_repeats(input: Bits) -> List<Ascii>? {
  length = try period.find(input.bytes, input.size)
  once = unpack(input.bytes, length) catch _ { return none }
  last = unpack(input.bytes, input.size % length) catch _ { return none }
  repeats = input.size / length
  var letters = List<Ascii>()
  letters.reserve_exact(repeats * once.size + last.size)
  for _ in 0..repeats { letters.extend(once) }
  letters.extend(last)
  letters
}

// Shares the bytes among the cores. The parts are measured first, so that each can be written
// straight to its place.
fn unpack_in_parts(input: Bits, part_size: Size) -> List<Ascii> fails UnfinishedMove {
  require part_size > 0

  // A reader that starts in the middle of a code soon falls into step, so a part's carry can be
  // guessed from the bytes just before it. A part whose guess was wrong is measured again.
  parts = input.bytes[..input.size / 8].chunks(part_size).list()
  guesses = parallel.filled_by(parts.size, part => {
    guess = count_letters(input.bytes[..part * part_size].last_items(256), 0).1
    (guess, count_letters(parts[part], guess))
  })

  var carries: List<Carry> = [0], starts: List<Int> = [0]
  for part, (guess, counted) in guesses {
    (count, carry) = if guess == carries[part] {
      counted
    } else {
      count_letters(parts[part], carries[part])
    }

    carries.push(carry)
    starts.push(starts[part] + count)
  }

  var letters = List<Ascii>.filled(starts[parts.size] + max_letters_per_byte, 0)
  parallel.parts(edit letters, starts, (part, edit target) => {
    _ = unpack_bytes(parts[part], carries[part], edit target)
  })

  letters.truncate(starts[parts.size])
  unpack_end(input.bytes, input.size, carries[parts.size], edit letters)
  letters
}
