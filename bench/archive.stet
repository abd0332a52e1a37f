// Times an archive of made-up lace, one piece after another, from text to a stream and back.
//
//     stet build bench/archive.stet && tmp/archive
//
// Pass `strip`, `edging` or `motif` to time just that kind, and `mixed` to draw each stitch afresh.
// Each checksum covers all the streams of its kind, so two builds that print the same ones gave the
// same answers.

import crc
import lace
import lace/notation
import ./pieces { Kind }

type Stage = to_bits | compress | decompress | to_text

type Stopwatch { spent: [Duration; 4] = [0s; 4], last: MonotonicTime }

fn Stopwatch.finish(edit self, stage: Stage) {
  now = Clock.monotonic()
  @spent[Int(stage)] += now - @last
  @last = now
}

fn time_pieces(kind: Kind, is_mixed: Bool) -> Duration {
  var watch = Stopwatch { last: Clock.monotonic() }
  var characters = 0, stored = 0, checksum: u32 = 0
  for seed in 0..kind.count {
    instructions = pieces.make(kind, seed, is_mixed)

    watch.last = Clock.monotonic()
    input = notation.to_bits(instructions)
    watch.finish(:to_bits)
    stream = lace.compress(input)
    watch.finish(:compress)
    output = lace.decompress(stream, max_bits: 100_000_000)
    watch.finish(:decompress)
    restored = notation.to_text(output)
    watch.finish(:to_text)

    if restored != instructions { panic("{kind} {seed} didn't come back the same") }
    characters += instructions.size
    stored += stream.size

    // A stream ends in its own CRC, which would cancel the rest of it.
    checksum = crc.crc32(checksum, stream[..stream.size - 4])
  }

  stages = Stage.all.map(stage => "{stage.name} {watch.spent[Int(stage)].ms()} ms")
  Console.print("{kind.name}s: {characters} characters in {stored} bytes, checksum {checksum}")
  Console.print("  {stages.join(", ")}")
  watch.spent.sum()
}

fn main() {
  is_mixed = Env.args().any(arg => arg == "mixed")
  named = Kind.all.filter(kind => Env.args().any(arg => arg == kind.name))
  kinds = if named.is_empty() { Kind.all.list() } else { named }
  Console.print("{kinds.sum(kind => time_pieces(kind, is_mixed)).ms()} ms in all")
}
