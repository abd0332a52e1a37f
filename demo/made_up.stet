// Makes up lace instructions, for the demo and for timing.

import random

// These are half stitch, cloth stitch, whole stitch, torchon ground and Brussels ground.
const stitches: List<Text> = ["CT", "CTC", "CTCT", "CTPCT", "CTCTPCTCT"]

// A row ends around a plain pin, a pin with an extra twist, or a picot.
const edges: List<Text> = ["TP", "TTP", "TTTTTPTT"]

// Returns a strip of lace, whose worker pair goes back and forth across a few passive pairs. Each
// motif is some rows of one stitch, and the strip may widen or narrow from one row to the next.
pub fn strip(seed: Int, rows: Size) -> Text {
  var rng = random.new(seed)
  var instructions = "", stitch = 0, width = 6
  for row in 0..rows {
    if rng.below(8) == 0 { stitch = rng.below(stitches.size) }
    width = (width + rng.between(-1, 1)).clamp(3, 12)
    step = if row % 2 == 0 { ">" } else { "<" }
    for _ in 0..width { instructions.add("{stitches[stitch]}{step} ") }
    instructions.add("{edges[rng.below(edges.size)]}\n")
  }

  instructions
}
