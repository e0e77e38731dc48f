// Stacks for other tests to share.
import ./puzzle { Puzzle }
import ./stack { Mark, Spot, Stack }

pub fn stack_of(text: Str) -> Stack { Stack.parse(text) else panic("that isn't a stack") }

// Turns generated values into a stack of four gaps and seven cells.
pub fn scribbled(marks: [(u8, u8, Mark)]) -> Stack {
  var stack = Stack(4, 7)
  for (gap, joint, mark) in marks {
    _ = stack.put(Spot { gap: gap % 4, joint: 1 + joint % 6 }, mark)
  }

  stack
}

// Has a word for each gap, with "[3]" for a light tag, "<3>" for a dark diamond and "." for a cell
// that has neither.
pub fn clues_written(puzzle: Puzzle) -> Text {
  var rows = List.filled(puzzle.answer.gaps, List.filled(puzzle.answer.cells, Text(".")))
  for clue in puzzle.clues {
    rows[clue.gap][clue.cell] = if clue.what == :length {
      "[{clue.number}]"
    } else {
      "<{clue.number}>"
    }
  }

  rows.map(row => row.join("")).join(" ")
}
