// Finds the next thing that a stuck player could work out.
import ./clues { Rule, faults }
import ./fitting { agrees }
import ./puzzle { Puzzle, has_same_glue }
import ./solver { follow, rules_of }
import ./stack { Spot, Stack }

// A step has the player's marks, together with those that its rule forces.
pub type Hint = mistake(Spot) | step(rule: Rule, marks: Stack) | all_found

pub fn hint_for(puzzle: Puzzle, marked: Stack) -> Hint {
  require marked.gaps == puzzle.answer.gaps, marked.cells == puzzle.answer.cells

  // A hint never misleads.
  claim match result {
    :mistake(spot) => is_wrong(marked, puzzle.answer, spot.gap, spot.joint)
    :step(_, marks) => agrees(marks, puzzle.answer)
    :all_found => has_same_glue(puzzle.answer, marked)
  }

  if first_mistake(marked, puzzle.answer) is some(spot) { return :mistake(spot) }
  if faults(marked, puzzle.clues).is_empty() { return :all_found }
  var best: Hint? = none, best_merit = 0
  for rule in rules_of(marked.gaps, puzzle.clues) {
    // Each candidate follows from marks that are right, so the best of them is right too.
    invariant if best is some(hint) { hint is :step(_, kept) and agrees(kept, puzzle.answer) }

    var marks = copy marked
    follow(edit marks, puzzle.clues, rule)
    merit = merit_of(rule, marked, marks)
    if merit > best_merit { (best, best_merit) = (some(Hint.step(rule, marks)), merit) }
  }

  best else panic("the solver finished this puzzle from fewer marks")
}

fn is_wrong(marked: Stack, answer: Stack, gap: Int, joint: Int) -> Bool {
  marked.mark(gap, joint) != :blank and marked.is_glued(gap, joint) != answer.is_glued(gap, joint)
}

fn first_mistake(marked: Stack, answer: Stack) -> Spot? {
  require marked.gaps == answer.gaps, marked.cells == answer.cells
  claim match result {
    some(spot) => is_wrong(marked, answer, spot.gap, spot.joint)
    none => agrees(marked, answer)
  }

  for gap in 0..marked.gaps {
    for joint in 1..marked.cells {
      if is_wrong(marked, answer, gap, joint) { return Spot { gap, joint } }
    }
  }

  none
}

// Glue helps more than crosses do, and a length is easier to follow than other rules.
fn merit_of(rule: Rule, before: Stack, after: Stack) -> Int {
  added = new_marks(before, after)
  if added.is_empty() { return 0 }
  has_glue = added.any(spot => after.is_glued(spot.gap, spot.joint))
  is_length = rule is :clue(clue) and clue.what == :length
  1 + 2 * Int(has_glue) + Int(is_length)
}

pub fn new_marks(before: Stack, after: Stack) -> List<Spot> {
  after.spots().filter(it => after.mark(it.gap, it.joint) != before.mark(it.gap, it.joint))
}
