// Checks README.md's figures for memory against the built package, and prints what each call took.
//
// A process's peak never falls, and its children start with the same one. So this script runs
// itself again for each step, and the steps pass their bytes on in files.

import exec
import io
import lace { Bits }
import random
import unix { Process }
import lace/albums { Piece }
import lace/notation
import ../bench/pieces

const mb = 1_000_000

// How many times the size of its bits each call may take, as README.md has it.
table Figures | compress: Int | make: Int | decompress: Int {
  plain_lace  | 2             | 6         | 1
  mixed_lace  | 10            | 30        | 1
  noise       | 100           | 100       | 1
  worst       | 300           | 300       | 300
}

// A sample's album has it in `piece_count` equal pieces. Eight of the byte `added` are added to it.
table Sample      | figures: Figures | piece_count: Size | added: u8 {
  zeros           | :plain_lace      | 1                 | 0xff
  odd_edging      | :plain_lace      | 1                 | 0
  strip           | :plain_lace      | 1                 | 0
  cut_strip       | :plain_lace      | 6000              | 0
  mixed_strip     | :mixed_lace      | 1                 | 0
  cut_mixed_strip | :mixed_lace      | 400               | 0
  noise           | :noise           | 1                 | 0
  scraps_of_noise | :noise           | 400_000           | 0
  repeated_noise  | :worst           | 32                | 0
  shift_register  | :worst           | 1                 | 0
  blanks          | :plain_lace      | 300_000           | 0
  lone_ones       | :worst           | 100_000           | 0x80
}

fn Sample.bytes(self) -> List<u8> {
  var rng = random.new(1)
  match self {
    :zeros => List.filled(lace.default_max_bits / 8 - 8, 0)
    :odd_edging => written("CTC> CTC> CTC> TTP\nCTC< CTC< CTC< TTP\n".repeat(8_000_000) + "TP\n")
    :strip | :cut_strip => written(pieces.make(:strip, seed: 1))
    :mixed_strip | :cut_mixed_strip => written(pieces.make(:strip, seed: 1, is_mixed: true))
    :noise => rng.bytes(1 * mb)
    :scraps_of_noise => rng.bytes(4 * mb)
    :repeated_noise => rng.bytes(125_000).repeat(32)
    :shift_register => shifted_out(repeats: 7)
    :blanks => []

    // Each piece is a 1 and then many zeros, so it has a place in very many contexts.
    :lone_ones => List.filled_by(800_000, at => {
      match at % 8 {
        0 => 0x80
        7 => u8.wrap(rng.next())
        else => 0
      }
    })
  }
}

fn written(instructions: Str) -> List<u8> { notation.to_bits(instructions).bytes }

// Any 20 of these bits force the next, so every context has a pattern. With seven repeats those
// just pay, and their trie is nearly as large as a stream or an album may have.
fn shifted_out(repeats: Size) -> List<u8> {
  var state: u32 = 1
  List.filled_by(repeats * (1 << 20) / 8, _ => {
    for _ in 0..8 {
      state = (state <<% 1) | (((state >> 19) ^ (state >> 16)) & 1)
    }

    u8.wrap(state)
  })
}

type Step = write | compress | decompress | make | open | add

// Takes one step, and prints how far its call raised the peak, and how many bytes it gave.
fn Step.run(self, sample: Sample, folder: Path) {
  (bits, stream, album): (Path, Path, Path) = ("{folder}/bits", "{folder}/stream", "{folder}/album")
  match self {
    :write => io.save(bits, watched(() => sample.bytes()), durable: false)
    :compress => {
      input = Bits.of_bytes(io.read(bits))
      io.save(stream, watched(() => lace.compress(input)), durable: false)
    }
    :decompress => {
      stored = io.read(stream)
      _ = watched(() => lace.decompress(stored).bytes)
    }
    :make => io.save(album, watch_making(io.read(bits), sample.piece_count), durable: false)
    :open => {
      stored = io.read(album)
      _ = watched(() => {
        _ = albums.open(stored)
        []
      })
    }
    :add => {
      stored = io.read(album)
      piece = Piece { name: "new", bits: Bits.of_bytes(List.filled(8, sample.added)) }
      _ = watched(() => albums.add(stored, piece))
    }
  }
}

// The bytes stay borrowed throughout, or `make` could use their room without raising the peak.
fn watch_making(bytes: [u8], count: Size) -> List<u8> {
  size = bytes.size / count
  named = List.filled_by(count, at => {
    Piece { name: "{at}", bits: Bits.of_bytes(copy bytes[at * size..(at + 1) * size]) }
  })

  watched(() => albums.make(named))
}

fn watched<E>(call: fn() -> List<u8> fails E) -> List<u8> fails E {
  before = peak()
  bytes = call()
  Console.print("{peak() - before} {bytes.size}")
  bytes
}

fn peak() -> Int {
  :ok(_, _, bytes) = Process.resource_usage() else panic("the peak isn't known")
  bytes
}

type Outcome { memory: Int, size: Int }

fn Step.measure(self, sample: Sample, folder: Path) -> Outcome {
  :ok(script) = Process.program_path() else panic("the script can't find itself")
  printed = exec.output(exec.any_program(script, [@name, sample.name, "{folder}"]))
  [memory, size] = printed.words().filter_map(word => word.to_int()) else panic("a step prints two")
  Outcome { memory, size }
}

// Returns the most memory that README.md lets a step take, for bits and an album of these sizes.
fn Step.bound(self, sample: Sample, size: Int, album_size: Int) -> Int? {
  // This is the lowest limit that would let the sample and the added piece through.
  max_bits = 8 * size + 64
  match self {
    :write => none
    :compress => sample.figures.compress * size + 20 * mb
    :make => sample.figures.make * size + 500 * sample.piece_count + 20 * mb
    :decompress => min(sample.figures.decompress * size + 20 * mb, 50 * max_bits + 10 * mb)
    :open => 50 * max_bits + 100 * album_size + 10 * mb
    :add => 100 * max_bits + 100 * album_size + 10 * mb
  }
}

// Returns whether every step kept within its bound.
fn check(sample: Sample, folder: Path) -> Bool {
  outcomes = Step.all.map(step => step.measure(sample, folder))
  (size, album_size) = (outcomes[Int(Step.write)].size, outcomes[Int(Step.make)].size)
  var held = true
  for step in Step.all {
    bound = step.bound(sample, size, album_size) else continue
    memory = outcomes[Int(step)].memory
    verdict = if memory <= bound { "within" } else { "OVER" }
    Console.print("{sample.name}, {step.name}: {memory / mb} MB, {verdict} {bound / mb} MB")
    if memory > bound { held = false }
  }

  held
}

fn main() {
  if Env.args() is [step_name, sample_name, folder] {
    step = Step.from_name("{step_name}") else panic("there's no such step")
    sample = Sample.from_name("{sample_name}") else panic("there's no such sample")
    return step.run(sample, "{folder}")
  }

  held = io.with_temp_folder(folder => Sample.all.map(sample => check(sample, folder)))
  if held.has(false) { panic("a figure in README.md doesn't hold") }
}
