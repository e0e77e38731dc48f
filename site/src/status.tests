import ./clues { Clue, faults }
import ./samples { stack_of }

fn step_in_words(rule: Rule, before: Str, after: Str) -> Text {
  explain_hint(:step(rule, stack_of(after)), stack_of(before))
}

test "a step says which rule forces it, and what it adds" {
  diamond = Clue { gap: 0, cell: 0, what: :neighbors, number: 3 }
  expect step_in_words(:clue(diamond), "xxo.. o....", "xxo.. oo...")
    == "The glowing clue's pocket has to border 3 pockets, and suit any other clue in it. Every way to do that needs glue at the red ring."
  expect step_in_words(:clue(Clue { gap: 0, cell: 1, what: :length, number: 3 }), ".....", ".x...")
    == "The glowing clue's pocket has to be 3 cells long, and suit any other clue in it. Every way to do that leaves the red cross dry."
  expect step_in_words(:enough_glue(1), "....o x.x..", "....o xoxo.")
    == "Gap 2 has to get at least two spots of glue. Every way to do that needs glue at the red rings."
}

test "a gap that's short of glue is named" {
  expect faults(stack_of("o..o. .o..."), []).map(explain_fault)
    == ["Gap 2 needs at least two spots of glue."]
}
