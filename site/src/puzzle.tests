const first = Clue { gap: 0, cell: 0, what: :length, number: 2 }

test "clues that force every spot make a puzzle" {
  puzzle = Puzzle.from_clues(1, 5, [first, Clue { ..first, cell: 4 }])
  expect puzzle?.answer.written() == "xoox"
}

test "clues with several answers make no puzzle" { expect Puzzle.from_clues(1, 5, [first]) is none }

test "clues with no answer make no puzzle" {
  expect Puzzle.from_clues(1, 5, [first, Clue { ..first, cell: 4, number: 3 }]) is none
}
