// Checks README.md's figures for memory against the built package, and prints what each call took.
//
// A process's peak never falls, and its children start with the same one. So this script runs
// itself again for each step, and the steps pass their bytes on in files.

import exec
import io
import lace { Bits }
import random
import unix { Process }
import lace/albums { Piece }

const mb = 1_000_000

// A sample's album has it in `piece_count` equal pieces. Eight of the byte `added` are added to it.
table Sample     | piece_count: Size | added: u8 {
  zeros          | 1                 | 0xff
  noise          | 1                 | 0
  repeated_noise | 32                | 0
  shift_register | 1                 | 0
  blanks         | 300_000           | 0
  lone_ones      | 100_000           | 0x80
}

fn Sample.bytes(self) -> List<u8> {
  var rng = random.new(1)
  match self {
    :zeros => List.filled(lace.default_max_bits / 8 - 8, 0)
    :noise => rng.bytes(1 * mb)
    :repeated_noise => rng.bytes(125_000).repeat(32)
    :shift_register => shifted_out(repeats: 7)
    :blanks => []

    // Each piece is a 1 and then many zeros, so it has a place in very many contexts.
    :lone_ones => List.filled_by(800_000, at => {
      match at % 8 {
        0 => 0x80
        7 => u8.wrap(rng.next())
        else => 0
      }
    })
  }
}

// Any 20 of these bits force the next, so every context has a pattern. With seven repeats those
// just pay, and their trie is nearly as large as a stream or an album may have.
fn shifted_out(repeats: Size) -> List<u8> {
  var state: u32 = 1
  List.filled_by(repeats * (1 << 20) / 8, _ => {
    for _ in 0..8 {
      state = (state <<% 1) | (((state >> 19) ^ (state >> 16)) & 1)
    }

    u8.wrap(state)
  })
}

type Step = write | compress | decompress | make | open | add

// Takes one step, and prints how far its call raised the peak, and how many bytes it gave.
fn Step.run(self, sample: Sample, folder: Path) {
  (bits, stream, album): (Path, Path, Path) = ("{folder}/bits", "{folder}/stream", "{folder}/album")
  match self {
    :write => io.save(bits, watched(() => sample.bytes()), durable: false)
    :compress => {
      input = Bits.of_bytes(io.read(bits))
      io.save(stream, watched(() => lace.compress(input)), durable: false)
    }
    :decompress => {
      stored = io.read(stream)
      _ = watched(() => lace.decompress(stored).bytes)
    }
    :make => {
      bytes = io.read(bits)
      named = cut_up(bytes, sample.piece_count)
      io.save(album, watched(() => albums.make(named)), durable: false)
    }
    :open => {
      stored = io.read(album)
      _ = watched(() => {
        _ = albums.open(stored)
        []
      })
    }
    :add => {
      stored = io.read(album)
      piece = Piece { name: "new", bits: Bits.of_bytes(List.filled(8, sample.added)) }
      _ = watched(() => albums.add(stored, piece))
    }
  }
}

fn cut_up(bytes: [u8], count: Size) -> List<Piece> {
  size = bytes.size / count
  List.filled_by(count, at => {
    Piece { name: "{at}", bits: Bits.of_bytes(copy bytes[at * size..(at + 1) * size]) }
  })
}

fn watched<E>(call: fn() -> List<u8> fails E) -> List<u8> fails E {
  before = peak()
  bytes = call()
  Console.print("{peak() - before} {bytes.size}")
  bytes
}

fn peak() -> Int {
  :ok(_, _, bytes) = Process.resource_usage() else panic("the peak isn't known")
  bytes
}

type Outcome { memory: Int, size: Int }

fn Step.measure(self, sample: Sample, folder: Path) -> Outcome {
  :ok(script) = Process.program_path() else panic("the script can't find itself")
  printed = exec.output(exec.any_program(script, [@name, sample.name, "{folder}"]))
  [memory, size] = printed.words().filter_map(word => word.to_int()) else panic("a step prints two")
  Outcome { memory, size }
}

// Returns whether the step kept within the bound.
fn is_within(sample: Sample, step: Step, outcome: Outcome, bound: Int) -> Bool {
  verdict = if outcome.memory <= bound { "within" } else { "OVER" }
  Console.print("{sample.name}, {step.name}: {outcome.memory / mb} MB, {verdict} {bound / mb} MB")
  outcome.memory <= bound
}

fn check(sample: Sample, folder: Path) -> Bool {
  size = Step.write.measure(sample, folder).size
  _ = Step.compress.measure(sample, folder)
  album = Step.make.measure(sample, folder)

  // This is the lowest limit that would let the sample and the added piece through.
  max_bits = 8 * size + 64
  bounds: List<(Step, Int)> = [
    (:decompress, 50 * max_bits + 10 * mb),
    (:open, 50 * max_bits + 100 * album.size + 10 * mb),
    (:add, 100 * max_bits + 100 * album.size + 10 * mb),
  ]

  bounds
    .map(((step, bound)) => is_within(sample, step, step.measure(sample, folder), bound))
    .all(held => held)
}

fn main() {
  if Env.args() is [step_name, sample_name, folder] {
    step = Step.from_name("{step_name}") else panic("there's no such step")
    sample = Sample.from_name("{sample_name}") else panic("there's no such sample")
    return step.run(sample, "{folder}")
  }

  held = io.with_temp_folder(folder => Sample.all.map(sample => check(sample, folder)))
  if held.has(false) { panic("a figure in README.md doesn't hold") }
}
