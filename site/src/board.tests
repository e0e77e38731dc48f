import test_tabs { open_tab }
import ./ornaments { Ornament }
import ./playing { Player }

with test_tabs

test "each clue is drawn in its own cell, on a tag or a diamond by its kind" {
  player = Player { tab: open_tab("/") }
  var drawn = List<Text>()
  for gap in 0..4 {
    for cell in 0..8 {
      beside_digit = player.color(gap, F64(cell) + 0.3)
      if beside_digit == (255, 250, 240) { drawn.push("{gap} {cell} length") }
      if beside_digit == (20, 83, 79) { drawn.push("{gap} {cell} neighbors") }
    }
  }

  expect drawn == Ornament.pineapple.puzzle(1).clues.map(it => "{it.gap} {it.cell} {it.what.name}")
}
