import ./samples { stack_of }

const length_3 = Clue { gap: 0, cell: 2, what: :length, number: 3 }
const neighbors_2 = Clue { gap: 0, cell: 2, what: :neighbors, number: 2 }

fn flaws(text: Str, clues: [Clue]) -> List<(Flaw, Int)> {
  faults(stack_of(text), clues).map(fault => (fault.flaw, fault.found))
}

test "a pocket that's too long gapes, and one that's too short is pinched" {
  expect flaws("o..o. .o..o", [length_3]) == []
  expect flaws("o...o .oo..", [length_3]) == [(:gaping, 4)]
  expect flaws("o.o.. .o..o", [length_3]) == [(:pinched, 2)]
}

test "a pocket with too many neighbors gapes, and one with too few is pinched" {
  expect flaws("o..o. .o..o", [neighbors_2]) == []
  expect flaws("o..o. .oo..", [neighbors_2]) == [(:gaping, 3)]
  expect flaws(".o.o. o...o", [neighbors_2]) == [(:pinched, 1)]
}

test "a gap with one spot gapes at its longer end, even with no clue in it" {
  found = faults(stack_of("o..o. .o..."), [])
  expect found.map(fault => fault.pocket) == [Pocket { gap: 1, from: 2, to: 6 }]
  expect flaw_at(found, 1, 2) == :gaping
  expect flaw_at(found, 1, 1) is none
}

test "a gap with no glue gapes, even though its pocket also has too few neighbors" {
  shown = one_per_pocket(faults(stack_of("..... .o..o"), [Clue { ..neighbors_2, number: 4 }]))
  expect shown.map(fault => fault.flaw) == [:gaping]
}
