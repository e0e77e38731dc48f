import ./ornaments { Ornament }
import ./samples { stack_of }

test "hints finish a puzzle from any right marks" (number: u32, known: List<u8>) {
  expect_hints_to_finish(Ornament.pineapple.puzzle(number), known)
}

test "hints finish every ornament, from nothing and from scattered marks" {
  puzzle = each(Ornament.all).puzzle(each(1, 2))
  for count in [0, 10, 30] {
    expect_hints_to_finish(puzzle, List.filled_by(count, i => u8(i * 37 % 251)))
  }
}

fn expect_hints_to_finish(puzzle: Puzzle, known: [u8]) {
  var marked = puzzle.blank()
  spots = marked.spots()
  for pick in known {
    spot = spots[Int(pick) % spots.size]
    _ = marked.put(spot, if puzzle.answer.is_glued(spot.gap, spot.joint) { :glue } else { :dry })
  }

  while hint_for(puzzle, marked) is :step(_, marks) {
    expect marks != marked
    marked = marks
  }

  expect hint_for(puzzle, marked) == :all_found
}

test "wrong glue and a wrong cross are both pointed out" {
  puzzle = Ornament.pineapple.puzzle(1)
  wrong_glue = stack_of(".o..... ....... o...... .......")
  wrong_cross = stack_of("xx..... ....... ....... .......")
  expect hint_for(puzzle, wrong_glue) == :mistake(Spot { gap: 2, joint: 1 })
  expect hint_for(puzzle, wrong_cross) == :mistake(Spot { gap: 0, joint: 2 })
}
