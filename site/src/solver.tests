import ./samples { stack_of }

fn after_following(text: Str, clues: [Clue], rule: Rule) -> Text {
  var known = stack_of(text)
  for each_rule in rules_of(known.gaps, clues) {
    if each_rule == rule { follow(edit known, clues, each_rule) }
  }

  known.written()
}

test "a length at the edge places its glue" {
  clue = Clue { gap: 0, cell: 0, what: :length, number: 3 }
  expect after_following(".....", [clue], :clue(clue)) == "xxo.."
}

test "a length that could slide leaves its ends undecided" {
  clue = Clue { gap: 0, cell: 1, what: :length, number: 3 }
  expect after_following(".....", [clue], :clue(clue)) == ".x..."
}

test "a count of neighbors reaches into the next gap" {
  clue = Clue { gap: 0, cell: 0, what: :neighbors, number: 3 }
  expect after_following("xxo.. .....", [clue], :clue(clue)) == "xxo.. oo..."
  lonely = Clue { ..clue, number: 1 }
  expect after_following("xxo.. .....", [lonely], :clue(lonely)) == "xxo.. xx..."
}

test "a gap with just two places left is glued at both" {
  expect after_following("x.x.. ....o", [], :enough_glue(0)) == "xoxo. ....o"
}

test "deduction goes back to a clue that had nothing to say at first" {
  clues = [
    Clue { gap: 0, cell: 2, what: :length, number: 2 },
    Clue { gap: 0, cell: 0, what: :length, number: 2 },
  ]
  expect deduce(1, 6, clues).written() == "xoxo."
}
