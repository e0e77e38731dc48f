// What it takes to solve a puzzle, and which pockets show it when a stack falls short.
import ./pockets { Measure, Pocket, glue_between, is_pocket, measure, pocket_at, true_measure }
import ./stack { Position, Stack }

pub const min_glue = 2

// A clue sits in a cell, and gives one measure of the pocket that the cell belongs to.
pub data Clue { gap: Position, cell: Position, what: Measure, number: Int }

// A gaping pocket reaches too far, and a pinched one not far enough.
pub type Flaw = gaping | pinched

// The things that a stack has to satisfy, beyond what its type already ensures.
pub type Rule = clue(Clue) | enough_glue(gap: Int)

// `found` is what the stack has in place of the number that the rule asks for.
pub data Fault { pocket: Pocket, flaw: Flaw, rule: Rule, found: Int }

pub spec fn keeps(stack: Stack, clue: Clue) -> Bool {
  clue.gap < stack.gaps
    and clue.cell < stack.cells
    and true_measure(stack, pocket_at(stack, clue.gap, clue.cell), clue.what) == clue.number
}

pub spec fn solves(stack: Stack, clues: [Clue]) -> Bool {
  (every clue in clues { keeps(stack, clue) })
    and every gap in 0..stack.gaps { glue_between(stack, gap, 0, stack.cells) >= 2 }
}

// A fault names a rule that the stack does break, the pocket that shows it, and how.
spec fn is_true_of(stack: Stack, clues: [Clue], fault: Fault) -> Bool {
  is_pocket(stack, fault.pocket) and match fault.rule {
    :clue(clue) => clues.has(clue)
      and fault.pocket.has_cell(clue.gap, clue.cell)
      and fault.found == true_measure(stack, fault.pocket, clue.what)
      and if fault.flaw == :gaping { fault.found > clue.number } else { fault.found < clue.number }
    :enough_glue(gap) => 0 <= gap < stack.gaps
      and fault.pocket.gap == gap
      and fault.found == glue_between(stack, gap, 0, stack.cells)
      and fault.found < 2
      and fault.flaw == :gaping
      and is_longest(stack, fault.pocket)
  }
}

spec fn is_longest(stack: Stack, pocket: Pocket) -> Bool {
  every other: Pocket {
    if other.gap == pocket.gap and is_pocket(stack, other) {
      other.to - other.from <= pocket.to - pocket.from
    }
  }
}

// Finds what's wrong from the clues alone. It never sees the answer, so it can't give it away.
pub fn faults(stack: Stack, clues: [Clue]) -> List<Fault> {
  require every clue in clues { clue.gap < stack.gaps }
  claim result.is_empty() == solves(stack, clues)
  claim every fault in result { is_true_of(stack, clues, fault) }

  // One fault never hides another.
  claim every clue in clues {
    keeps(stack, clue) or any fault in result { fault.rule == :clue(clue) }
  }

  claim every gap in 0..stack.gaps {
    glue_between(stack, gap, 0, stack.cells) >= 2
      or any fault in result { fault.rule == :enough_glue(gap) }
  }

  var all = List<Fault>()
  for clue in clues {
    pocket = pocket_at(stack, clue.gap, clue.cell)
    found = measure(stack, pocket, clue.what)
    flaw: Flaw = if found > clue.number { :gaping } else { :pinched }
    if found != clue.number { all.push(Fault { pocket, flaw, rule: :clue(clue), found }) }
  }

  for gap in 0..stack.gaps {
    found = glue_between(stack, gap, 0, stack.cells)
    if found < min_glue {
      all.push(Fault {
        pocket: longer_end(stack, gap),
        flaw: :gaping,
        rule: :enough_glue(gap),
        found,
      })
    }
  }

  all
}

// A gap that's short of glue has only its end pockets, and the longer of them gapes.
fn longer_end(stack: Stack, gap: Int) -> Pocket {
  claim is_pocket(stack, result) and result.gap == gap
  claim if glue_between(stack, gap, 0, stack.cells) < 2 { is_longest(stack, result) }

  left = pocket_at(stack, gap, 0)
  right = pocket_at(stack, gap, stack.cells - 1)
  if measure(stack, left, :length) >= measure(stack, right, :length) { left } else { right }
}

// A pocket can break several rules at once, and then it gapes if any of them makes it.
pub fn one_per_pocket(all: [Fault]) -> List<Fault> {
  claim result.is_empty() == all.is_empty()
  claim result.all_distinct(fault => fault.pocket)
  claim every fault in result { all.has(fault) }
  claim every fault in all { is_shown_in(result, fault) }

  gaping_first = all.sorted_by(it => it.flaw == :pinched)
  var kept = List<Fault>()
  for at, fault in gaping_first {
    invariant every earlier in gaping_first[..at] { is_shown_in(kept, earlier) }
    invariant every shown in kept { gaping_first[..at].has(shown) }

    if not kept.any(other => other.pocket == fault.pocket) { kept.push(fault) }
  }

  kept
}

spec fn is_shown_in(kept: [Fault], fault: Fault) -> Bool {
  any shown in kept {
    shown.pocket == fault.pocket and (shown.flaw == :gaping or fault.flaw == :pinched)
  }
}

pub fn flaw_at(all: [Fault], gap: Int, cell: Int) -> Flaw? {
  all.first_where(fault => fault.pocket.has_cell(gap, cell))?.flaw
}
