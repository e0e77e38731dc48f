import ./ornaments { Ornament }

test "the arrows reach every spot to mark, and every cell to measure" {
  ornament = each(Ornament.all)
  stack = Stack(ornament.gaps, ornament.cells)
  var cursor = cursor_near(stack, 0.0, 0.0), spots = Set<Spot>(), cells = Set<(Int, Int)>()
  for _ in 0..stack.gaps {
    for right in List.filled(stack.cells, 1) + List.filled(stack.cells, -1) {
      cursor = cursor.stepped(stack, 0, right)
      spots.add(cursor.spot)
      cells.add((cursor.spot.gap, cursor.cell))
    }

    cursor = cursor.stepped(stack, 1, 0)
  }

  expect spots == Set.of(stack.spots()) and cells.size == stack.gaps * stack.cells
}
