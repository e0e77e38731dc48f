// Keys that are held down.
import test_tabs
import ./playing { new_player }

with test_tabs

test "holding H shows one hint, and doesn't give the answer away" {
  set_time_limit(120s)
  player = new_player()
  player.tab.key_down("h")
  for _ in 0..4 { player.tab.key_repeat("h") }
  player.tab.key_up("h")
  expect player.drawn(0) == "......." and player.tab.is_visible("Mark it")
}

test "a key that's held acts once, unless it's one that steps along" {
  set_time_limit(120s)
  player = new_player()
  player.press(0, 2)
  player.point(2, 2.0)
  once = commands.filter(it => it.id is not :spin | :undo | :redo).map(it => Text(it.keys))
  for key in once + ["x", "space", "enter"] {
    before = player.tab.screen()
    player.tab.key_down(key)
    pressed = player.tab.screen()
    player.tab.key_repeat(key)
    expect pressed != before and player.tab.screen() == pressed
    player.tab.key_up(key)
  }
}

test "holding the keys for Undo goes back step after step" {
  player = new_player()
  player.glue(".o..oo.")
  for key in ["ctrl", "z"] { player.tab.key_down(key) }
  player.tab.key_repeat("z")
  expect player.drawn(0) == ".o....."
}
