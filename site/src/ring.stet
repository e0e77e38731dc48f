// Repeats a stack, as a kaleidoscope would, until it covers a whole ornament.
//
// Going round, every other copy is reflected, and shares its outer gap with the next. So a gap
// only meets the neighbors that it has in the puzzle, and glue never comes to sit above glue.
// Going down, the stack runs from left to right as far as the waist, and then back again.
import ./honeycomb { steps_per_cell }

const fewest_gaps = 36

// A cell is small on the ornament, so it's sampled less often than on the board.
const stride = 2
pub const levels_per_cell = steps_per_cell / stride

// A sheet has a place at each level from the top down, and a place of 1 is once round the ring.
// `gaps` says which of the puzzle's gaps follows each sheet, and `cells` which cell a level is in.
pub data Ring { sheets: List<List<F64>>, gaps: List<Int>, cells: List<Int> }

pub fn ring_of(flat: [List<F64>]) -> Ring {
  require flat.size >= 3

  (last_gap, last_step) = (flat.size - 2, flat[0].size - 1)
  gap_count = fewest_gaps.ceil_div(2 * last_gap) * 2 * last_gap
  gaps = List.filled_by(gap_count, i => there_and_back(i, last_gap))
  steps = List.filled_by(2 * last_step / stride + 1, i => there_and_back(i * stride, last_step))
  var sheets = List.filled(gap_count + 1, List.filled(steps.size, 0.0))
  for level, step in steps {
    openings = gaps.map(gap => flat[gap + 1][step] - flat[gap][step])
    whole = openings.sum()

    // The middle of the first gap is kept straight, or the whole pattern would sway with it.
    sheets[0][level] = -openings[0] / whole / 2.0
    for i, opening in openings { sheets[i + 1][level] = sheets[i][level] + opening / whole }
  }

  Ring { sheets, gaps, cells: steps.map(step => min(step, last_step - 1) / steps_per_cell) }
}

// Counts from 0 up to `last`, down to 0, and up again.
fn there_and_back(count: Int, last: Int) -> Int { last - (count % (2 * last) - last).abs() }
