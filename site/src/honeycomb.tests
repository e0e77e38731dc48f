import ./clues { Clue, Fault, faults, one_per_pocket }
import ./ornaments { Ornament }
import ./samples { scattered, scribbled, stack_of }
import ./stack { Mark, Stack }

test "sheets meet at the marked glue, and nowhere else" (marks: List<(u8, u8, Mark)>) {
  stack = scribbled(marks)
  wrong = faults(stack, [Clue { gap: 1, cell: 3, what: :length, number: 4 }])
  expect_to_meet_at_glue(stack, wrong)
}

test "the same goes for every ornament's board, with the faults of a real puzzle" {
  ornament = each(Ornament.all)
  clues = ornament.puzzle(1).clues
  for seed in 0..25 {
    stack = scattered(ornament, u32(seed))
    expect_to_meet_at_glue(stack, one_per_pocket(faults(stack, clues)))
  }
}

fn expect_to_meet_at_glue(stack: Stack, wrong: [Fault]) {
  for stretch in [0.0, 0.4, 1.0] {
    sheets = warped(sheets_of(stack, stretch), wrong, stretch)
    for gap in 0..stack.gaps {
      for step in 0..=10 * stack.cells {
        opening = sheets[gap + 1][step] - sheets[gap][step]
        is_glued = step % 10 == 0 and stack.is_glued(gap, step / 10)
        expect if is_glued { opening.abs() < 1e-9 } else { opening > 1e-4 }
      }
    }
  }
}

fn middle_opening(number: Int) -> F64 {
  stack = stack_of(".o..o o..o. .o..o")
  wrong = faults(stack, [Clue { gap: 1, cell: 2, what: :length, number }])
  sheets = warped(sheets_of(stack, 1.0), wrong, 1.0)
  sheets[2][33] - sheets[1][33]
}

test "a gaping pocket opens wider than a sound one, and a pinched one less" {
  expect middle_opening(2) > 1.5 * middle_opening(3)
  expect middle_opening(4) < 0.5 * middle_opening(3)
}
