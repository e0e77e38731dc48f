// Holding a finger on the board, to measure a pocket without marking it.
import json
import test_tabs { css, open_blank_tab, wait }
import ./ornaments { Ornament }
import ./playing { Player, first_answer }
import ./progress { Progress, Work }

with test_tabs

// The page is taller than this phone, so a finger can scroll it.
fn phone_player(marks: Str, ornament: Ornament = :pineapple, is_still: Bool = true) -> Player {
  var saved = Progress { latest: ornament.name }
  saved.works[ornament.name] = Work { marks }
  tab = open_blank_tab()
  tab.store(:local, "paper-pineapple", json.encode(saved))
  tab.add_touch_screen()
  tab.resize(390, 800, pixel_ratio: 2.0)
  tab.set_reduced_motion(is_still)
  tab.set_frame_rate(4)
  tab.visit("/")
  Player { tab, cells: ornament.cells }
}

fn touch(player: Player, gap: Int, across: F64, finger: Int = 1) {
  (x, y) = player.place(gap, across)
  player.tab.finger_down(css("#board"), x, y, finger: finger)
}

fn readout(player: Player) -> Text { player.tab.texts(css("#readout")).join("") }

test "a finger that rests on a pocket measures it, and leaves the glue beside it" {
  set_time_limit(120s)
  player = phone_player(first_answer, is_still: each(false, true))
  player.tab.click(each("Glue", "Cross out"))
  touch(player, 0, 2.25)
  wait(1s)
  expect readout(player) == "This pocket is 3 cells long and borders 3 pockets."
  player.tab.finger_up()
  expect readout(player) == "This pocket is 3 cells long and borders 3 pockets."
  expect player.board() == first_answer
  player.tab.reload()
  expect player.board() == first_answer
}
