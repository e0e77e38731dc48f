import ./clues { faults, one_per_pocket }
import ./honeycomb { sheets_of, warped }
import ./ornaments { Ornament }
import ./samples { scattered, scribbled }
import ./stack { Mark, Stack }

test "the gaps run back and forth, and the last leads round to the first" {
  gaps = ring_of(sheets_of(Stack(4, 7), 1.0)).gaps
  expect gaps[..8] == [0, 1, 2, 3, 2, 1, 0, 1] and gaps.size == 36 and gaps.last() == 1
}

test "the ornament is joined at the marked glue, and nowhere else" (marks: List<(u8, u8, Mark)>) {
  stack = scribbled(marks)
  ring = ring_of(sheets_of(stack, 1.0))
  for i, gap in ring.gaps {
    for down, joint in [0, 1, 2, 3, 4, 5, 6, 7, 6, 5, 4, 3, 2, 1, 0] {
      opening = ring.sheets[i + 1][down * 5] - ring.sheets[i][down * 5]
      expect (opening < 1e-9) == stack.is_glued(gap, joint)
    }
  }

  for level, place in ring.sheets[36] { expect (place - ring.sheets[0][level] - 1.0).abs() < 1e-9 }
}

test "every ornament is joined just at its glue, all the way down, however it's warped" {
  ornament = each(Ornament.all)
  clues = ornament.puzzle(1).clues
  last_level = 2 * ornament.cells * levels_per_cell
  for seed in 0..25 {
    stack = scattered(ornament, u32(seed))
    ring = ring_of(warped(sheets_of(stack, 1.0), one_per_pocket(faults(stack, clues)), 1.0))
    expect Set.of(ring.gaps).size == ornament.gaps and ring.sheets[0].size == last_level + 1
    for i, gap in ring.gaps {
      // Neighbors on the ring are neighbors in the stack, so glue isn't stacked there either.
      expect (gap - ring.gaps[(i + 1) % ring.gaps.size]).abs() == 1
      for level in 0..=last_level {
        along = min(level, last_level - level)
        is_glued = along % levels_per_cell == 0 and stack.is_glued(gap, along / levels_per_cell)
        opening = ring.sheets[i + 1][level] - ring.sheets[i][level]
        expect if is_glued { opening.abs() < 1e-9 } else { opening > 1e-6 }
      }
    }
  }
}
