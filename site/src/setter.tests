import ./samples { stack_of }

// A slow model that shares no code with the solver. A gap is a bit mask, with bit n for joint n.
const cells = 6

fn spans(mask: Int) -> List<(Int, Int)> {
  var found = List<(Int, Int)>(), from = 0
  for joint in 1..=cells {
    if joint == cells or (mask >> joint) & 1 == 1 {
      found.push((from, joint))
      from = joint
    }
  }

  found
}

fn model_keeps(masks: [Int], clue: Clue) -> Bool {
  (from, to) = spans(masks[clue.gap]).first_where(span => clue.cell < span.1) else return false
  if clue.what == :length { return to - from == clue.number }
  beside = [clue.gap - 1, clue.gap + 1].filter_map(gap => masks.get(gap)).flat_map(spans)
  beside.count(span => span.0 < to and from < span.1) == clue.number
}

fn model_answers(clues: [Clue]) -> List<List<Int>> {
  gaps = List.filled_by(1 << (cells - 1), i => i * 2).filter(mask => spans(mask).size >= 3)
  var answers = List<List<Int>>()
  for middle in gaps {
    fitting = gaps.filter(mask => mask & middle == 0)
    for top in fitting {
      for bottom in fitting {
        masks: List<Int> = [top, middle, bottom]
        if clues.all(clue => model_keeps(masks, clue)) { answers.push(masks) }
      }
    }
  }

  answers
}

test "trying every gluing finds the setter's answer and no other" {
  puzzle = set_puzzle(Recipe { gaps: 3, cells, neighbor_share: each(0.0, 0.6) }, each(0..15))
  var masks = List.filled(3, 0)
  for spot in puzzle.answer.spots() {
    if puzzle.answer.is_glued(spot.gap, spot.joint) { masks[spot.gap] += 1 << spot.joint }
  }

  expect model_answers(puzzle.clues) == [masks]
}

test "the solver needs every clue that's kept" {
  puzzle = set_puzzle(Recipe { gaps: 4, cells: 8, neighbor_share: 0.5 }, each(0..10))
  for spare in puzzle.clues {
    expect Puzzle.from_clues(4, 8, puzzle.clues.filter(clue => clue != spare)) is none
  }
}

test "the narrowest stack can be set" {
  expect set_puzzle(Recipe { gaps: 4, cells: 5, neighbor_share: 0.5 }, each(0..5)).answer.cells == 5
}

// Whether some run of the lengths that the setter draws would finish the second gap from a joint.
fn can_finish(stack: Stack, from: Int) -> Bool {
  for joint in from + 1..=from + length_weights.size {
    if joint == stack.cells and is_usable(stack, 1) { return true }
    var longer = copy stack
    if longer.put(Spot { gap: 1, joint }, :glue) and can_finish(longer, joint) { return true }
  }

  false
}

// Otherwise the setter would try that next gap forever.
test "every gap that the setter accepts leaves a way to glue the next" {
  width = Extent(each(5..=16))
  for mask in 0..1 << (width - 1) {
    var stack = Stack(3, width)
    for joint in 1..width {
      if (mask >> (joint - 1)) & 1 == 1 { _ = stack.put(Spot { gap: 0, joint }, :glue) }
    }

    if is_usable(stack, 0) { expect can_finish(stack, 0) }
  }
}

test "a wall is only refused where a gap follows it, so that no other puzzle changes" {
  expect not is_usable(stack_of("..ooooo.. ........."), 0)
  expect is_usable(stack_of("..oooo.o. ........."), 0)
  expect is_usable(stack_of("......... ..ooooo.."), 1)
}
