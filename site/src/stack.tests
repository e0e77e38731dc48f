import ./samples { scribbled, stack_of }

test "glue is refused directly above or below glue, but not beside it or on a slant" {
  var stack = stack_of("... .o. ...")
  expect not stack.put(Spot { gap: 0, joint: 2 }, :glue)
  expect not stack.put(Spot { gap: 2, joint: 2 }, :glue)
  expect stack.put(Spot { gap: 1, joint: 3 }, :glue)
  expect stack.put(Spot { gap: 0, joint: 1 }, :glue)
  expect stack.put(Spot { gap: 2, joint: 2 }, :dry)
  expect stack.written() == "o.. .oo .x."
}

test "the ends of a gap take no marks" {
  var stack = Stack(2, 4)
  expect not stack.put(Spot { gap: 0, joint: each(0, 4) }, :glue)
  expect stack.spots().size == 6
}

test "a stack reads back as it was written" (marks: List<(u8, u8, Mark)>) {
  stack = scribbled(marks)
  expect Stack.parse(stack.written()) == stack
}

expect Stack.parse(each("o. o.", "o. .", "o?", "................")) is none
