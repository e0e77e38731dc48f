import ./samples { scribbled, stack_of }
import ./stack { Mark }

test "a pocket runs from glue to glue, or to the edge, and dry marks don't end it" {
  stack = stack_of(".ox.oo")
  expect pockets_in(stack, 0).map(it => (it.from, it.to)) == [(0, 2), (2, 5), (5, 6), (6, 7)]
  expect measure(stack, pocket_at(stack, 0, each(2, 3, 4)), :length) == 3
}

test "neighbors are counted above and below, and only on one side of an outer gap" {
  stack = stack_of(".o.o.. o...o. ..o..o")
  expect measure(stack, pocket_at(stack, 1, 2), :neighbors) == 5
  expect measure(stack, pocket_at(stack, 1, 0), :neighbors) == 2
  expect measure(stack, pocket_at(stack, 0, 2), :neighbors) == 1
  expect measure(stack, pocket_at(stack, 2, 4), :neighbors) == 2
}

test "counting glue gives the number of pockets that share a sheet" (marks: List<(u8, u8, Mark)>) {
  stack = scribbled(marks)
  all = [0, 1, 2, 3].flat_map(gap => pockets_in(stack, gap))
  expect all.sum(it => measure(stack, it, :length)) == 4 * 7
  for pocket in all {
    expect measure(stack, pocket, :neighbors) == all.count(other => other.borders(pocket))
  }
}
