import ./samples { stack_of }

fn could_keep_first(text: Str, clues: [Clue]) -> Bool {
  could_keep(stack_of(text), clues, :clue(clues[0]))
}

test "a length needs room, and somewhere to end" {
  clue = Clue { gap: 0, cell: 0, what: :length, number: 3 }
  expect could_keep_first("..... .....", [clue])
  expect not could_keep_first(each(".o... .....", "..x.. .....", "..... ..o.."), [clue])
}

test "a pocket can't take in a clue that disagrees with it" {
  clue = Clue { gap: 0, cell: 0, what: :length, number: 3 }
  expect could_keep_first(".....", [clue, Clue { ..clue, cell: 2 }])
  expect not could_keep_first(".....", [clue, Clue { ..clue, cell: 2, number: 2 }])
}

test "a count of neighbors can be neither passed nor put out of reach" {
  clue = Clue { gap: 0, cell: 0, what: :neighbors, number: 2 }
  expect could_keep_first("xxo.. x....", [clue])
  expect not could_keep_first(each("xxo.. xx...", "xxo.. oo..."), [clue])
}

test "a gap needs room for two spots" {
  expect could_keep(stack_of("x.xx. ....."), [], :enough_glue(0))
  expect not could_keep(stack_of("x.xx. ....o"), [], :enough_glue(0))
}
