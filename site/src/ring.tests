import ./honeycomb { sheets_of }
import ./samples { scribbled }
import ./stack { Mark, Stack }

test "the gaps run back and forth, and the last leads round to the first" {
  gaps = ring_of(sheets_of(Stack(4, 7), 1.0)).gaps
  expect gaps[..8] == [0, 1, 2, 3, 2, 1, 0, 1] and gaps.size == 36 and gaps.last() == 1
}

test "the ornament is joined at the marked glue, and nowhere else" (marks: List<(u8, u8, Mark)>) {
  stack = scribbled(marks)
  ring = ring_of(sheets_of(stack, 1.0))
  for i, gap in ring.gaps {
    for down, joint in [0, 1, 2, 3, 4, 5, 6, 7, 6, 5, 4, 3, 2, 1, 0] {
      opening = ring.sheets[i + 1][down * 5] - ring.sheets[i][down * 5]
      expect (opening < 1e-9) == stack.is_glued(gap, joint)
    }
  }

  for level, place in ring.sheets[36] { expect (place - ring.sheets[0][level] - 1.0).abs() < 1e-9 }
}
