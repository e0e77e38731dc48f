// The pockets that glue divides a gap into, and the two ways of measuring one.
import ./stack { Position, Stack }

// A pocket runs from joint `from` to joint `to`, so it holds the cells `from..to`.
pub data Pocket { gap: Position, from: Position, to: Position }

pub type Measure = length | neighbors

pub fn Pocket.has_cell(self, gap: Int, cell: Int) -> Bool { gap == @gap and @from <= cell < @to }

// Two pockets border each other if they share a stretch of the same sheet.
pub fn Pocket.borders(self, other: Pocket) -> Bool {
  claim if @from < @to and other.from < other.to { result == shares_a_sheet(self, other) }

  (@gap - other.gap).abs() == 1 and @from < other.to and other.from < @to
}

// A pocket has glue or the paper's edge at each end, and no glue in between.
pub spec fn is_pocket(stack: Stack, pocket: Pocket) -> Bool {
  0 <= pocket.from < pocket.to <= stack.cells
    and (pocket.from == 0 or stack.is_glued(pocket.gap, pocket.from))
    and (pocket.to == stack.cells or stack.is_glued(pocket.gap, pocket.to))
    and every joint in pocket.from + 1..pocket.to { not stack.is_glued(pocket.gap, joint) }
}

// One pocket has a cell directly above a cell of the other.
spec fn shares_a_sheet(a: Pocket, b: Pocket) -> Bool {
  (a.gap + 1 == b.gap or b.gap + 1 == a.gap) and any cell in a.from..a.to { b.from <= cell < b.to }
}

// What a clue means. It counts the neighbors themselves, where `measure` takes a short cut.
pub spec fn true_measure(stack: Stack, pocket: Pocket, what: Measure) -> Int {
  opaque

  require pocket.from < pocket.to <= stack.cells

  match what {
    :length => pocket.to - pocket.from
    :neighbors => neighbors_of(stack, pocket).size
  }
}

// Lists each pocket of the stack that borders this one, just once.
spec fn neighbors_of(stack: Stack, pocket: Pocket) -> [Pocket] {
  require pocket.from < pocket.to <= stack.cells
  claim result.all_distinct(it => it)
  claim every other: Pocket {
    result.has(other)
      == (other.gap < stack.gaps and is_pocket(stack, other) and shares_a_sheet(pocket, other))
  }

  pockets_along(stack, pocket.gap - 1, pocket.from, pocket.to)
    + pockets_along(stack, pocket.gap + 1, pocket.from, pocket.to)
}

// The pockets that hold a gap's cells `from..to`.
spec fn pockets_along(stack: Stack, gap: Int, from: Int, to: Int) -> [Pocket] {
  require 0 <= from <= to <= stack.cells
  decreases to - from
  claim result.all_distinct(it => it)
  claim every other: Pocket {
    result.has(other)
      == (other.gap == gap
        and gap < stack.gaps
        and is_pocket(stack, other)
        and from < to
        and other.from < to
        and from < other.to)
  }

  if from == to or not (0 <= gap < stack.gaps) { return [] }
  earlier = pockets_along(stack, gap, from, to - 1)
  last = pocket_at(stack, gap, to - 1)
  if earlier.has(last) { earlier } else { earlier + [last] }
}

pub fn pocket_at(stack: Stack, gap: Position, cell: Int) -> Pocket {
  require 0 <= cell < stack.cells
  claim is_pocket(stack, result) and result.has_cell(gap, cell)

  var from = cell, to = cell + 1
  while from > 0 and not stack.is_glued(gap, from) { from -= 1 }
  while to < stack.cells and not stack.is_glued(gap, to) { to += 1 }
  Pocket { gap, from, to }
}

// The pockets of one gap, from left to right.
pub fn pockets_in(stack: Stack, gap: Position) -> List<Pocket> {
  claim every pocket: Pocket {
    result.has(pocket) == (pocket.gap == gap and is_pocket(stack, pocket))
  }

  var found = List<Pocket>()
  for cell in 0..stack.cells {
    invariant every pocket: Pocket {
      found.has(pocket) == (pocket.gap == gap and is_pocket(stack, pocket) and pocket.from < cell)
    }

    if cell == 0 or stack.is_glued(gap, cell) { found.push(pocket_at(stack, gap, cell)) }
  }

  found
}

// Counts the glue spots of a gap that are strictly between two joints.
pub fn glue_between(stack: Stack, gap: Int, from: Position, to: Position) -> Int {
  decreases to - from
  claim 0 <= result <= to
  claim (result >= 1) == any joint in from + 1..to { stack.is_glued(gap, joint) }
  claim (result >= 2) == any second in from + 1..to {
    stack.is_glued(gap, second) and any first in from + 1..second { stack.is_glued(gap, first) }
  }

  if to - from <= 1 { return 0 }
  glue_between(stack, gap, from, to - 1) + Int(stack.is_glued(gap, to - 1))
}

pub fn measure(stack: Stack, pocket: Pocket, what: Measure) -> Int {
  claim if pocket.from < pocket.to <= stack.cells { result == true_measure(stack, pocket, what) }

  match what {
    :length => pocket.to - pocket.from
    :neighbors =>
      bordering(stack, pocket, pocket.gap - 1) + bordering(stack, pocket, pocket.gap + 1)
  }
}

// A pocket borders one pocket of the next gap, and one more for each glue spot that it passes.
fn bordering(stack: Stack, pocket: Pocket, gap: Int) -> Int {
  claim if pocket.from < pocket.to <= stack.cells {
    result == pockets_along(stack, gap, pocket.from, pocket.to).size
  } by {
    glue_starts_pockets(stack, gap, pocket.from, pocket.to)
  }

  if 0 <= gap < stack.gaps { 1 + glue_between(stack, gap, pocket.from, pocket.to) } else { 0 }
}

proof fn glue_starts_pockets(stack: Stack, gap: Int, from: Position, to: Position) {
  require from < to <= stack.cells
  decreases to - from
  claim if 0 <= gap < stack.gaps {
    pockets_along(stack, gap, from, to).size == 1 + glue_between(stack, gap, from, to)
  }

  if to - from > 1 { glue_starts_pockets(stack, gap, from, to - 1) }
}
