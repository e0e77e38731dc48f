import test_tabs { css }
import ./playing { new_player }

with test_tabs

test "holding H shows one hint, and doesn't give the answer away" {
  player = new_player()
  player.tab.key_down("h")
  for _ in 0..4 { player.tab.key_repeat("h") }
  player.tab.key_up("h")
  expect player.drawn(0) == "......." and player.tab.is_visible("Mark it")
}
