// Finds the next thing that a stuck player could work out.
import ./clues { Clue, Rule, faults }
import ./fitting { agrees, is_rule_of, obeys }
import ./puzzle { Puzzle, has_same_glue, right_glue_holds }
import ./solver { follow, only_adds, rules_of }
import ./stack { Spot, Stack }

// A step has the player's marks, together with those that its rule forces.
pub type Hint = mistake(Spot) | step(rule: Rule, marks: Stack) | all_found

// A step keeps all of the player's marks and adds some. Its rule is one of the puzzle's, and every
// way of keeping that one rule, from the player's marks, has the marks that the step adds.
spec fn is_step(marked: Stack, clues: [Clue], rule: Rule, marks: Stack) -> Bool {
  only_adds(marked, marks)
    and differs(marked, marks)
    and is_rule_of(rule, marked.gaps, clues)
    and every full: Stack {
      if agrees(marked, full) and obeys(full, clues, rule) { agrees(marks, full) }
    }
}

spec fn differs(a: Stack, b: Stack) -> Bool {
  any spot: Spot { a.mark(spot.gap, spot.joint) != b.mark(spot.gap, spot.joint) }
}

pub fn hint_for(puzzle: Puzzle, marked: Stack) -> Hint {
  require marked.gaps == puzzle.answer.gaps, marked.cells == puzzle.answer.cells

  // A hint never misleads.
  claim match result {
    :mistake(spot) => is_wrong(marked, puzzle.answer, spot.gap, spot.joint)
    :step(rule, marks) =>
      agrees(marks, puzzle.answer) and is_step(marked, puzzle.clues, rule, marks)
    :all_found => has_same_glue(puzzle.answer, marked)
  }

  // A wrong mark is always pointed out, and a player who's done is always told so.
  claim (result is :mistake(_)) == not agrees(marked, puzzle.answer)
  claim if agrees(marked, puzzle.answer) and has_same_glue(puzzle.answer, marked) {
    result == :all_found
  }

  if first_mistake(marked, puzzle.answer) is some(spot) { return :mistake(spot) }
  proof if has_same_glue(puzzle.answer, marked) { right_glue_holds(puzzle, marked) }
  if faults(marked, puzzle.clues).is_empty() { return :all_found }
  var best: Hint? = none, best_merit = 0
  for rule in rules_of(marked.gaps, puzzle.clues) {
    invariant best_merit >= 0

    // Each candidate follows from marks that are right, so the best of them is right too.
    invariant if best is some(hint) {
      hint is :step(its_rule, kept)
        and agrees(kept, puzzle.answer)
        and is_step(marked, puzzle.clues, its_rule, kept)
    }

    var marks = copy marked
    follow(edit marks, puzzle.clues, rule)
    merit = merit_of(rule, marked, marks)
    if merit > best_merit { (best, best_merit) = (some(Hint.step(rule, marks)), merit) }
  }

  best else panic("the solver finished this puzzle from fewer marks")
}

fn is_wrong(marked: Stack, answer: Stack, gap: Int, joint: Int) -> Bool {
  marked.mark(gap, joint) != :blank and marked.is_glued(gap, joint) != answer.is_glued(gap, joint)
}

fn first_mistake(marked: Stack, answer: Stack) -> Spot? {
  require marked.gaps == answer.gaps, marked.cells == answer.cells
  claim match result {
    some(spot) => is_wrong(marked, answer, spot.gap, spot.joint)
    none => agrees(marked, answer)
  }

  for gap in 0..marked.gaps {
    for joint in 1..marked.cells {
      if is_wrong(marked, answer, gap, joint) { return Spot { gap, joint } }
    }
  }

  none
}

// Glue helps more than crosses do, and a length is easier to follow than other rules.
fn merit_of(rule: Rule, before: Stack, after: Stack) -> Int {
  claim result == 0 or differs(before, after)

  added = new_marks(before, after)
  if added.is_empty() { return 0 }
  has_glue = added.any(spot => after.is_glued(spot.gap, spot.joint))
  is_length = rule is :clue(clue) and clue.what == :length
  1 + 2 * Int(has_glue) + Int(is_length)
}

pub fn new_marks(before: Stack, after: Stack) -> List<Spot> {
  claim every spot: Spot {
    result.has(spot)
      == (after.has_spot(spot.gap, spot.joint)
        and after.mark(spot.gap, spot.joint) != before.mark(spot.gap, spot.joint))
  }

  after.spots().filter(it => after.mark(it.gap, it.joint) != before.mark(it.gap, it.joint))
}
