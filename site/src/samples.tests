// Stacks for other tests to share.
import random
import ./ornaments { Ornament }
import ./puzzle { Puzzle }
import ./stack { Mark, Spot, Stack }

pub fn stack_of(text: Str) -> Stack { Stack.parse(text) else panic("that isn't a stack") }

// Turns generated values into a stack of four gaps and seven cells.
pub fn scribbled(marks: [(u8, u8, Mark)]) -> Stack {
  var stack = Stack(4, 7)
  for (gap, joint, mark) in marks {
    _ = stack.put(Spot { gap: gap % 4, joint: 1 + joint % 6 }, mark)
  }

  stack
}

// A stack of an ornament's size, whose gaps go from nearly bare to crowded with marks.
pub fn scattered(ornament: Ornament, seed: u32) -> Stack {
  var stack = Stack(ornament.gaps, ornament.cells), rng = random.new(seed)
  for gap in 0..stack.gaps {
    crowding = rng.float()
    for joint in 1..stack.cells {
      mark: Mark = if rng.chance(crowding) {
        :glue
      } else if rng.chance(0.3) {
        :dry
      } else {
        :blank
      }

      _ = stack.put(Spot { gap, joint }, mark)
    }
  }

  stack
}

// Has a word for each gap, with "[3]" for a light tag, "<3>" for a dark diamond and "." for a cell
// that has neither.
pub fn clues_written(puzzle: Puzzle) -> Text {
  var rows = List.filled(puzzle.answer.gaps, List.filled(puzzle.answer.cells, Text(".")))
  for clue in puzzle.clues {
    rows[clue.gap][clue.cell] = if clue.what == :length {
      "[{clue.number}]"
    } else {
      "<{clue.number}>"
    }
  }

  rows.map(row => row.join("")).join(" ")
}
