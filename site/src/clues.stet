// What it takes to solve a puzzle, and which pockets show it when a stack falls short.
import ./pockets { Measure, Pocket, glue_between, measure, pocket_at, true_measure }
import ./stack { Position, Stack }

pub const min_glue = 2

// A clue sits in a cell, and gives one measure of the pocket that the cell belongs to.
pub data Clue { gap: Position, cell: Position, what: Measure, number: Int }

// A gaping pocket reaches too far, and a pinched one not far enough.
pub type Flaw = gaping | pinched

// The things that a stack has to satisfy, beyond what its type already ensures.
pub type Rule = clue(Clue) | enough_glue(gap: Int)

// `found` is what the stack has in place of the number that the rule asks for.
pub data Fault { pocket: Pocket, flaw: Flaw, rule: Rule, found: Int }

pub spec fn keeps(stack: Stack, clue: Clue) -> Bool {
  clue.gap < stack.gaps
    and clue.cell < stack.cells
    and true_measure(stack, pocket_at(stack, clue.gap, clue.cell), clue.what) == clue.number
}

pub spec fn solves(stack: Stack, clues: [Clue]) -> Bool {
  (every clue in clues { keeps(stack, clue) })
    and every gap in 0..stack.gaps { glue_between(stack, gap, 0, stack.cells) >= 2 }
}

// Finds what's wrong from the clues alone. It never sees the answer, so it can't give it away.
pub fn faults(stack: Stack, clues: [Clue]) -> List<Fault> {
  require every clue in clues { clue.gap < stack.gaps }
  claim result.is_empty() == solves(stack, clues)

  var all = List<Fault>()
  for clue in clues {
    pocket = pocket_at(stack, clue.gap, clue.cell)
    found = measure(stack, pocket, clue.what)
    flaw: Flaw = if found > clue.number { :gaping } else { :pinched }
    if found != clue.number { all.push(Fault { pocket, flaw, rule: :clue(clue), found }) }
  }

  for gap in 0..stack.gaps {
    found = glue_between(stack, gap, 0, stack.cells)
    if found < min_glue {
      all.push(Fault {
        pocket: longer_end(stack, gap),
        flaw: :gaping,
        rule: :enough_glue(gap),
        found,
      })
    }
  }

  all
}

// A gap that's short of glue has only its end pockets, and the longer of them gapes.
fn longer_end(stack: Stack, gap: Int) -> Pocket {
  left = pocket_at(stack, gap, 0)
  right = pocket_at(stack, gap, stack.cells - 1)
  if measure(stack, left, :length) >= measure(stack, right, :length) { left } else { right }
}

// A pocket can break several rules at once, and then it gapes if any of them makes it.
pub fn one_per_pocket(all: [Fault]) -> List<Fault> {
  claim result.is_empty() == all.is_empty()

  var kept = List<Fault>()
  for fault in all.sorted_by(it => it.flaw == :pinched) {
    if not kept.any(other => other.pocket == fault.pocket) { kept.push(fault) }
  }

  kept
}

pub fn flaw_at(all: [Fault], gap: Int, cell: Int) -> Flaw? {
  all.first_where(fault => fault.pocket.has_cell(gap, cell))?.flaw
}
