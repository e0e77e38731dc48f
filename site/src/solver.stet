// Solves a puzzle the way a person would: one rule at a time, and without guessing.
import ./clues { Clue, Rule, solves }
import ./fitting { agrees, could_keep, is_rule_of, obedient_glue_fits, obeys }
import ./pockets { pocket_at }
import ./stack { Extent, Mark, Spot, Stack }

pub fn rules_of(gaps: Extent, clues: [Clue]) -> List<Rule> {
  claim every rule in result { is_rule_of(rule, gaps, clues) }

  var rules = clues.map(clue => Rule.clue(clue))
  for gap in 0..gaps { rules.push(:enough_glue(gap)) }

  rules
}

// Marks all that the clues force, starting from a blank stack.
pub fn deduce(gaps: Extent, cells: Extent, clues: [Clue]) -> Stack {
  claim result.gaps == gaps and result.cells == cells
  claim every full: Stack {
    if full.gaps == gaps and full.cells == cells and solves(full, clues) { agrees(result, full) }
  }

  rules = rules_of(gaps, clues)
  var known = Stack(gaps, cells)
  loop {
    before = copy known
    for rule in rules { follow(edit known, clues, rule) }
    if known == before { return known }
  }
}

// Every mark of `before` is still there, and so is every blank that was already settled.
pub spec fn only_adds(before: Stack, after: Stack) -> Bool {
  before.gaps == after.gaps and before.cells == after.cells and every gap in 0..before.gaps {
    every joint in 1..before.cells {
      before.is_undecided(gap, joint) or after.mark(gap, joint) == before.mark(gap, joint)
    }
  }
}

// Marks the spots that one rule forces.
pub fn follow(edit known: Stack, clues: [Clue], rule: Rule) {
  claim known.gaps == old known.gaps and known.cells == old known.cells
  claim every full: Stack {
    if obeys(full, clues, rule) and agrees(old known, full) { agrees(known, full) }
  }

  claim only_adds(old known, known)

  for spot in undecided_near(known, rule) {
    if is_ruled_out(known, clues, rule, spot, :glue) {
      _ = known.put(spot, :dry)
    } else if is_ruled_out(known, clues, rule, spot, :dry) {
      _ = known.put(spot, :glue)
    }
  }
}

fn is_ruled_out(known: Stack, clues: [Clue], rule: Rule, spot: Spot, mark: Mark) -> Bool {
  claim every full: Stack {
    if result and obeys(full, clues, rule) and agrees(known, full) {
      full.is_glued(spot.gap, spot.joint) != (mark == :glue)
    }
  }

  var trial = copy known
  if not trial.put(spot, mark) { return false }
  could = could_keep(trial, clues, rule)
  prove every full: Stack {
    if obeys(full, clues, rule) and agrees(trial, full) { could }
  } by {
    if obeys(full, clues, rule) and agrees(trial, full) {
      obedient_glue_fits(trial, full, clues, rule)
    }
  }

  not could
}

// The spots that a rule might have something to say about.
fn undecided_near(known: Stack, rule: Rule) -> List<Spot> {
  claim every spot in result { known.is_undecided(spot.gap, spot.joint) }

  match rule {
    :enough_glue(gap) => undecided_between(known, [gap], 0, known.cells)
    :clue(clue) => {
      widest = pocket_at(known, clue.gap, clue.cell)
      gap: Int = clue.gap
      match clue.what {
        :length => undecided_between(known, [gap], widest.from, widest.to)
        :neighbors => undecided_between(known, [gap, gap - 1, gap + 1], widest.from, widest.to)
      }
    }
  }
}

fn undecided_between(known: Stack, gaps: [Int], from: Int, to: Int) -> List<Spot> {
  var spots = List<Spot>()
  for gap in gaps {
    for joint in from + 1..to {
      if known.is_undecided(gap, joint) { spots.push(Spot { gap, joint }) }
    }
  }

  spots
}
