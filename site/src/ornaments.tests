test "every ornament's puzzles can be set, with clues in under half of the cells" {
  ornament = each(Ornament.all)
  puzzle = ornament.puzzle(each(1, 2, 3, u32.max_value()))
  expect puzzle.answer.gaps == ornament.gaps and puzzle.answer.cells == ornament.cells
  expect 2 * puzzle.clues.size < ornament.gaps * ornament.cells
}

// Only a puzzle's number is saved, so a change here would leave saved marks on other clues.
test "a number goes on giving the same puzzle" {
  expect Ornament.strawberry.puzzle(1).answer.written() == "xxxoxxo .o..xox oxoxx.x .o.xo.x xxoxxox"
}
