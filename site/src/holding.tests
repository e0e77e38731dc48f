// Holding a finger on the board, to measure a pocket without marking it.
import json
import random
import test_tabs { css, open_blank_tab, wait }
import ./ornaments { Ornament }
import ./playing { Player, first_answer }
import ./progress { Progress, Work }
import ./samples { scattered }

with test_tabs

// The page is taller than this phone, so a finger can scroll it.
fn phone_player(marks: Str, ornament: Ornament = :pineapple, is_still: Bool = true) -> Player {
  var saved = Progress { latest: ornament.name }
  saved.works[ornament.name] = Work { marks }
  tab = open_blank_tab()
  tab.store(:local, "paper-pineapple", json.encode(saved))
  tab.add_touch_screen()
  tab.resize(390, 800, pixel_ratio: 2.0)
  tab.set_reduced_motion(is_still)
  tab.set_frame_rate(4)
  tab.visit("/")
  Player { tab, cells: ornament.cells }
}

fn touch(player: Player, gap: Int, across: F64, finger: Int = 1) {
  (x, y) = player.place(gap, across)
  player.tab.finger_down(css("#board"), x, y, finger: finger)
}

fn slide(player: Player, gap: Int, across: F64) {
  (x, y) = player.place(gap, across)
  player.tab.finger_move(css("#board"), x, y)
}

fn readout(player: Player) -> Text { player.tab.texts(css("#readout")).join("") }

test "a finger that rests on a pocket measures it, and leaves the glue beside it" {
  set_time_limit(120s)
  player = phone_player(first_answer, is_still: each(false, true))
  player.tab.click(each("Glue", "Cross out"))
  touch(player, 0, 2.25)
  wait(1s)
  expect readout(player) == "This pocket is 3 cells long and borders 3 pockets."
  player.tab.finger_up()
  expect readout(player) == "This pocket is 3 cells long and borders 3 pockets."
  expect player.board() == first_answer
  player.tab.reload()
  expect player.board() == first_answer
}

test "wherever a hold starts, goes and ends, it reads what a mouse would and changes nothing" {
  set_time_limit(120s)
  ornament = each(Ornament.pineapple, Ornament.queen)
  player = phone_player(scattered(ornament, 1).written(), ornament: ornament)
  player.tab.click("Hint")
  player.tab.click("Remove it")
  player.tab.click("Hint")
  before = (player.saved(), player.unsaved_state(), player.tab.texts(css("#gaps li")))
  var rng = random.new(Int(ornament))
  for _ in 0..6 {
    path = List.filled_by(1 + rng.below(3), _ => {
      (rng.below(ornament.gaps), F64(rng.below(ornament.cells)) + 0.1 + 0.8 * rng.float())
    })

    by_mouse = path.map(((gap, across)) => {
      player.point(gap, across)
      readout(player)
    })

    player.tab.click(if rng.chance(0.5) { "Glue" } else { "Cross out" })
    for i, (gap, across) in path {
      if i == 0 {
        touch(player, gap, across)
        wait(Duration.from_ms(500 + rng.below(1000)))
      } else {
        slide(player, gap, across)
      }

      expect readout(player) == by_mouse[i] and by_mouse[i] != ""
    }

    if rng.chance(0.7) { player.tab.finger_up() } else { player.tab.cancel_touch() }
    expect readout(player) == by_mouse.last()
    expect (player.saved(), player.unsaved_state(), player.tab.texts(css("#gaps li"))) == before
  }
}
