// Whether a rule could still be kept, in a stack that's only partly marked.
import ./clues { Clue, Rule, keeps, min_glue }
import ./pockets { Measure, Pocket, glue_between, measure, pocket_at }
import ./stack { Position, Stack }

// Whether `full` is one way to finish what `known` has begun.
pub spec fn agrees(known: Stack, full: Stack) -> Bool {
  known.gaps == full.gaps and known.cells == full.cells and every gap in 0..known.gaps {
    every joint in 1..known.cells {
      known.is_undecided(gap, joint) or known.is_glued(gap, joint) == full.is_glued(gap, joint)
    }
  }
}

pub spec fn is_rule_of(rule: Rule, gaps: Int, clues: [Clue]) -> Bool {
  match rule {
    :clue(clue) => clues.has(clue)
    :enough_glue(gap) => 0 <= gap < gaps
  }
}

// Whether a gluing keeps one rule, whatever it does about the others. As a hint puts it, a clue's
// pocket also has to suit any other clue in it.
pub spec fn obeys(full: Stack, clues: [Clue], rule: Rule) -> Bool {
  match rule {
    :clue(clue) =>
      keeps(full, clue) and suits_its_clues(full, clues, pocket_at(full, clue.gap, clue.cell))
    :enough_glue(gap) => glue_between(full, gap, 0, full.cells) >= 2
  }
}

spec fn suits_its_clues(full: Stack, clues: [Clue], pocket: Pocket) -> Bool {
  every clue in clues {
    if pocket.has_cell(clue.gap, clue.cell) { keeps(full, clue) }
  }
}

pub fn could_keep(known: Stack, clues: [Clue], rule: Rule) -> Bool {
  match rule {
    :clue(clue) => has_fitting_pocket(known, clues, clue)
    :enough_glue(gap) => room_between(known, gap, 0, known.cells) >= min_glue
  }
}

// Tries each pocket that could still form around a clue, starting with the short ones.
fn has_fitting_pocket(known: Stack, clues: [Clue], clue: Clue) -> Bool {
  spec limit = pocket_at(known, clue.gap, clue.cell)
  claim result or every from in limit.from..=clue.cell {
    every to in clue.cell + 1..=limit.to {
      not fits(known, clues, Pocket { gap: clue.gap, from, to })
    }
  }

  widest = pocket_at(known, clue.gap, clue.cell)
  for from in reverse widest.from..=clue.cell {
    for to in clue.cell + 1..=widest.to {
      if fits(known, clues, Pocket { gap: clue.gap, from, to }) { return true }
    }
  }

  false
}

// A pocket fits if it can be closed at both ends, and can suit every clue that it takes in.
// Lengths go first, since they're quick to check and rule out most pockets.
fn fits(known: Stack, clues: [Clue], pocket: Pocket) -> Bool {
  (pocket.from == 0 or may_glue(known, pocket.gap, pocket.from))
    and (pocket.to == known.cells or may_glue(known, pocket.gap, pocket.to))
    and could_suit_all(known, pocket, clues, :length)
    and could_suit_all(known, pocket, clues, :neighbors)
}

fn could_suit_all(known: Stack, pocket: Pocket, clues: [Clue], what: Measure) -> Bool {
  clues.all(clue => {
    is_relevant = pocket.has_cell(clue.gap, clue.cell) and clue.what == what
    not is_relevant or could_suit(known, pocket, clue)
  })
}

// More glue in the next gaps can give a pocket more neighbors, but never fewer.
fn could_suit(known: Stack, pocket: Pocket, clue: Clue) -> Bool {
  so_far = measure(known, pocket, clue.what)
  if clue.what == :length or so_far >= clue.number { return so_far == clue.number }
  above = most_bordering(known, pocket, pocket.gap - 1)
  below = most_bordering(known, pocket, pocket.gap + 1)
  clue.number <= above + below
}

fn most_bordering(known: Stack, pocket: Pocket, gap: Int) -> Int {
  if 0 <= gap < known.gaps { 1 + room_between(known, gap, pocket.from, pocket.to) } else { 0 }
}

// Counts the spots strictly between two joints that have glue, or still might.
fn room_between(known: Stack, gap: Int, from: Position, to: Position) -> Int {
  decreases to - from
  claim 0 <= result <= to

  if to - from <= 1 { return 0 }
  room_between(known, gap, from, to - 1) + Int(may_glue(known, gap, to - 1))
}

fn may_glue(known: Stack, gap: Int, joint: Int) -> Bool {
  known.is_glued(gap, joint) or known.is_undecided(gap, joint)
}

// `could_keep` never rules out marks that lead to a gluing which keeps the rule.
pub proof fn obedient_glue_fits(known: Stack, full: Stack, clues: [Clue], rule: Rule) {
  require agrees(known, full), obeys(full, clues, rule)
  claim if could_keep(known, clues, rule) returns could { could }

  match rule {
    :clue(clue) => true_pocket_fits(known, full, clues, clue.gap, clue.cell)
    :enough_glue(gap) => glue_is_bounded(known, full, gap, 0, known.cells)
  }
}

proof fn true_pocket_fits(known: Stack, full: Stack, clues: [Clue], gap: Int, cell: Int) {
  require agrees(known, full), 0 <= cell < full.cells, 0 <= gap < full.gaps
  require suits_its_clues(full, clues, pocket_at(full, gap, cell))
  claim fits(known, clues, pocket_at(full, gap, cell))

  pocket = pocket_at(full, gap, cell)
  glue_is_bounded(known, full, gap - 1, pocket.from, pocket.to)
  glue_is_bounded(known, full, gap + 1, pocket.from, pocket.to)
  prove every clue in clues {
    if pocket.has_cell(clue.gap, clue.cell) { measure(full, pocket, clue.what) == clue.number }
  }
}

pub proof fn glue_is_bounded(known: Stack, full: Stack, gap: Int, from: Position, to: Position) {
  require agrees(known, full)
  decreases to - from
  claim glue_between(known, gap, from, to) <= glue_between(full, gap, from, to)
  claim glue_between(full, gap, from, to) <= room_between(known, gap, from, to)

  if to - from > 1 { glue_is_bounded(known, full, gap, from, to - 1) }
}
