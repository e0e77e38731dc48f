// A puzzle, which can only be made from clues that force every spot.
import ./clues { Clue, faults, keeps, solves }
import ./fitting { agrees, glue_is_bounded }
import ./pockets { measure, pocket_at }
import ./solver { deduce }
import ./stack { Extent, Stack }

pub spec fn has_same_glue(a: Stack, b: Stack) -> Bool {
  every gap in 0..a.gaps {
    every joint in 1..a.cells { a.is_glued(gap, joint) == b.is_glued(gap, joint) }
  }
}

pub type Puzzle { pub readonly clues: List<Clue>, pub readonly answer: Stack }
  claim solves(@answer, @clues)
  // No other way of gluing the stack fits the clues.
  claim every other: Stack {
    if other.gaps == @answer.gaps and other.cells == @answer.cells and solves(other, @clues) {
      has_same_glue(@answer, other)
    }
  }

// It's none unless the solver gets all the way to an answer without guessing.
pub fn Puzzle.from_clues(gaps: Extent, cells: Extent, take clues: List<Clue>) -> Puzzle? {
  answer = deduce(gaps, cells, clues)
  if not is_decided(answer) or not faults(answer, clues).is_empty() { return none }
  Puzzle { clues, answer }
}

fn is_decided(stack: Stack) -> Bool {
  claim every full: Stack {
    if result and agrees(stack, full) { has_same_glue(stack, full) }
  }

  for gap in 0..stack.gaps {
    for joint in 1..stack.cells {
      if stack.is_undecided(gap, joint) { return false }
    }
  }

  true
}

pub fn Puzzle.blank(self) -> Stack { Stack(@answer.gaps, @answer.cells) }

// However the player's glue differs from the answer, some pocket gapes or is pinched.
pub proof fn every_mistake_shows(puzzle: Puzzle, marked: Stack) {
  require marked.gaps == puzzle.answer.gaps, marked.cells == puzzle.answer.cells
  claim if faults(marked, puzzle.clues) returns found {
    has_same_glue(puzzle.answer, marked) or not found.is_empty()
  }
}

// The right glue shows no faults, whichever spots have been crossed out.
pub proof fn right_glue_holds(puzzle: Puzzle, marked: Stack) {
  require marked.gaps == puzzle.answer.gaps, marked.cells == puzzle.answer.cells
  require has_same_glue(puzzle.answer, marked)
  claim if faults(marked, puzzle.clues) returns found { found.is_empty() }

  prove every clue in puzzle.clues { keeps(marked, clue) } by {
    same_glue_keeps(puzzle.answer, marked, clue)
  }
}

proof fn same_glue_keeps(a: Stack, b: Stack, clue: Clue) {
  require a.gaps == b.gaps, a.cells == b.cells, has_same_glue(a, b), keeps(a, clue)
  claim keeps(b, clue)

  pocket = pocket_at(a, clue.gap, clue.cell)
  glue_is_bounded(a, b, clue.gap - 1, pocket.from, pocket.to)
  glue_is_bounded(b, a, clue.gap - 1, pocket.from, pocket.to)
  glue_is_bounded(a, b, clue.gap + 1, pocket.from, pocket.to)
  glue_is_bounded(b, a, clue.gap + 1, pocket.from, pocket.to)
  prove measure(a, pocket, clue.what) == measure(b, pocket, clue.what)
}
