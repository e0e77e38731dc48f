import test_tabs { becomes_true, css }
import ./playing { new_player }

with test_tabs

test "the board is redrawn when the window moves to a sharper screen" {
  tab = new_player().tab
  before = tab.attribute(css("#board"), "width")
  tab.resize(1280, 800, pixel_ratio: 2.0)
  expect becomes_true(2s, () => tab.attribute(css("#board"), "width") != before)
}
