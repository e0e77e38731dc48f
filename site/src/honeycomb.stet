// The shape that the sheets take, from the glue that's been marked.
import math { pi }
import ./clues { Fault, Flaw, flaw_at }
import ./stack { Stack }

// A sheet is a list of heights from left to right, with this many to a cell.
pub const steps_per_cell = 10

// How far to each side a spot of glue dents the sheets of a shut stack, in cells.
const dent_reach = 0.5

// A place where a sheet is held, and how far it's pulled down there, in gaps.
data Anchor { joint: F64, pull: F64 }

table swelling(flaw: Flaw) -> F64 {
  :gaping  => 2.1
  :pinched => 0.3
}

// Returns each sheet from the top down. Left alone, sheet n would lie flat at height n.
// `stretch` goes from 0 for a shut stack to 1 for one that's pulled right open.
pub fn sheets_of(stack: Stack, stretch: F64) -> List<List<F64>> {
  List.filled_by(stack.gaps + 1, sheet => {
    held = anchors(stack, sheet)
    List.filled_by(stack.cells * steps_per_cell + 1, step => {
      x = F64(step) / F64(steps_per_cell)
      F64(sheet) + blend(shut_pull(held, x), open_pull(held, x), stretch)
    })
  })
}

pub fn blend(from: F64, to: F64, share: F64) -> F64 { from + (to - from) * share }

// Glue draws the two sheets of its gap halfway toward each other. The ends of a sheet stay put.
fn anchors(stack: Stack, sheet: Int) -> List<Anchor> {
  var held: List<Anchor> = [Anchor { joint: 0.0, pull: 0.0 }]
  for joint in 1..stack.cells {
    if stack.is_glued(sheet, joint) { held.push(Anchor { joint: F64(joint), pull: 0.5 }) }
    if stack.is_glued(sheet - 1, joint) { held.push(Anchor { joint: F64(joint), pull: -0.5 }) }
  }

  held.push(Anchor { joint: F64(stack.cells), pull: 0.0 })
  held
}

fn shut_pull(held: [Anchor], x: F64) -> F64 {
  near = held.first_where(anchor => (anchor.joint - x).abs() < dent_reach) else return 0.0
  near.pull * (1.0 - (near.joint - x).abs() / dent_reach).pow(2.6)
}

// A sheet runs nearly straight between anchors, but bows away between two that pull the same way.
fn open_pull(held: [Anchor], x: F64) -> F64 {
  next = max(1, held.partition_point(anchor => anchor.joint < x))
  (left, right) = (held[next - 1], held[next])
  span = right.joint - left.joint
  along = (x - left.joint) / span
  if left.pull == right.pull {
    left.pull * (1.0 - min(1.0, 0.25 + 0.25 * span) * (pi * along).sin())
  } else {
    blend(left.pull, right.pull, blend(along, (1.0 - (pi * along).cos()) / 2.0, 0.3))
  }
}

// Swells the gaping pockets and shrinks the pinched ones, by a `severity` from 0 to 1. Each
// opening is only scaled, so glued sheets stay together and the others stay apart.
pub fn warped(take sheets: List<List<F64>>, faults: [Fault], severity: F64) -> List<List<F64>> {
  if faults.is_empty() { return sheets }
  var bent = sheets
  gaps = bent.size - 1
  last_step = bent[0].size - 1
  for step in 0..=last_step {
    cell = min(step, last_step - 1) / steps_per_cell
    openings = List.filled_by(gaps, gap => {
      factor = flaw_at(faults, gap, cell).map(swelling) else 1.0
      (bent[gap + 1][step] - bent[gap][step]) * blend(1.0, factor, severity)
    })

    scale = (bent[gaps][step] - bent[0][step]) / openings.sum()
    for gap, opening in openings { bent[gap + 1][step] = bent[gap][step] + opening * scale }
  }

  bent
}
