// Sets a puzzle: hides some glue, writes a clue in every cell, and rubs out those it can spare.
import random { Rng }
import ./clues { Clue, min_glue }
import ./pockets { Measure, glue_between, measure, pocket_at }
import ./puzzle { Puzzle }
import ./stack { Extent, Spot, Stack }

// With fewer than five cells, two gaps side by side couldn't each have their two spots.
pub data Recipe { gaps: Extent, cells: Extent, neighbor_share: F64 } where cells >= 5

// How likely a pocket is to be one cell long, two cells, and so on. Middling ones look best.
const length_weights = [1.0, 4.0, 5.0, 3.0, 1.0]

// The same seed always gives the same puzzle.
pub fn set_puzzle(recipe: Recipe, seed: Int) -> Puzzle {
  var rng = random.new(seed)
  loop {
    hidden = hide_glue(recipe, edit rng)
    clues = clue_every_cell(hidden, recipe.neighbor_share, edit rng)
    if Puzzle.from_clues(recipe.gaps, recipe.cells, clues) is some(crowded) {
      return thinned(crowded, edit rng)
    }
  }
}

fn hide_glue(recipe: Recipe, edit rng: Rng) -> Stack {
  var stack = Stack(recipe.gaps, recipe.cells)
  for gap in 0..recipe.gaps { stack = with_gap_glued(stack, gap, edit rng) }

  stack
}

fn with_gap_glued(stack: Stack, gap: Int, edit rng: Rng) -> Stack {
  loop {
    var attempt = copy stack, joint = random_length(edit rng)
    while attempt.put(Spot { gap, joint }, :glue) { joint += random_length(edit rng) }

    if joint == stack.cells and is_usable(attempt, gap) { return attempt }
  }
}

// A gap needs enough glue, and has to leave the next gap some way to be glued.
fn is_usable(stack: Stack, gap: Int) -> Bool {
  count = glue_between(stack, gap, 0, stack.cells)
  min_glue <= count <= stack.cells / 2 and (gap == stack.gaps - 1 or not has_wall(stack, gap))
}

// A wall is so many spots in a row that not even the longest pocket below could get past them.
fn has_wall(stack: Stack, gap: Int) -> Bool {
  var in_a_row = 0
  for joint in 1..stack.cells {
    in_a_row = if stack.is_glued(gap, joint) { in_a_row + 1 } else { 0 }
    if in_a_row == length_weights.size { return true }
  }

  false
}

fn random_length(edit rng: Rng) -> Int {
  1 + (rng.weighted(length_weights) else panic("the weights are positive"))
}

fn clue_every_cell(hidden: Stack, neighbor_share: F64, edit rng: Rng) -> List<Clue> {
  var clues = List<Clue>()
  for gap in 0..hidden.gaps {
    for cell in 0..hidden.cells {
      what: Measure = if rng.chance(neighbor_share) { :neighbors } else { :length }
      number = measure(hidden, pocket_at(hidden, gap, cell), what)
      clues.push(Clue { gap, cell, what, number })
    }
  }

  clues
}

fn thinned(take crowded: Puzzle, edit rng: Rng) -> Puzzle {
  order = rng.sample(crowded.clues, crowded.clues.size)
  var puzzle = crowded
  for spare in order {
    rest = puzzle.clues.filter(clue => clue != spare)
    if Puzzle.from_clues(puzzle.answer.gaps, puzzle.answer.cells, rest) is some(thinner) {
      puzzle = thinner
    }
  }

  puzzle
}
