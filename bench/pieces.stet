// Makes up the pieces of an archive of lace, whose rows have 3 to 24 stitches of eight kinds.

import random

const stitches: List<Text> = [
  "CT", "CTC", "CTCT", "CTT", "CTPCT", "CTCPCTC", "CTTPCTT", "CTCTPCTCT",
]

const edges: List<Text> = ["TP", "TTP", "TTTTTPTT"]

pub table Kind | count: Size {
  strip        | 10
  edging       | 2000
  motif        | 20_000
}

// A stitch usually lasts for some rows. If `is_mixed`, each is drawn afresh, which repeats far
// less.
pub fn make(kind: Kind, seed: Int, is_mixed: Bool = false) -> Text {
  var rng = random.new(seed)
  match kind {
    :strip => rows(edit rng, 200_000, is_mixed)
    :edging => {
      (row_count, repeats) = (rng.between(8, 40), rng.between(5, 60))
      rows(edit rng, row_count, is_mixed).repeat(repeats)
    }
    :motif => rows(edit rng, 12, is_mixed)
  }
}

pub fn rows(edit rng: random.Rng, count: Size, is_mixed: Bool) -> Text {
  var instructions = "", stitch = rng.below(stitches.size), width = 9
  for row in 0..count {
    if rng.below(8) == 0 { stitch = rng.below(stitches.size) }
    width = (width + rng.between(-1, 1)).clamp(3, 24)
    for _ in 0..width {
      if is_mixed { stitch = rng.below(stitches.size) }
      instructions.add(stitches[stitch])
      instructions.add(if row % 2 == 0 { "> " } else { "< " })
    }

    instructions.add("{edges[rng.below(edges.size)]}\n")
  }

  instructions
}
