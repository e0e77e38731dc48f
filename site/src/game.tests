// Fanning the stack open, and the faults that it shows.
import test_tabs { wait }
import ./playing { finished_sentence, first_answer, new_player, one_slip }

with test_tabs

const gaping_tint = (225, 164, 208)
const pinched_tint = (170, 197, 236)

test "the right glue is only declared right when it's opened" {
  player = new_player()
  player.glue(first_answer)
  expect player.status().starts_with("Press a dot")
  player.tab.click("Fan it open")
  expect player.status() == finished_sentence
}

test "one slip shows as a gaping pocket and a pinched one, until it's mended" {
  player = new_player()
  player.glue(one_slip)
  expect player.color(3, 2.5) != gaping_tint
  player.tab.press("o")
  expect player.status()
    == "1 gaping 1 pinched A pocket in gap 4 is 5 cells long, but its clue says 4."
  wait(2s)
  expect player.color(3, 2.5) == gaping_tint
  player.tab.click("Fold it shut")
  wait(2s)
  expect player.color(3, 2.5) == gaping_tint and player.color(3, 5.5) == pinched_tint
  player.glue("....... ....... ....... ...oo..")
  expect player.color(3, 2.5) != gaping_tint and player.status().starts_with("Press a dot")
}

test "with no glue every gap gapes, and none of the answer is drawn" {
  player = new_player()
  player.tab.click("Fan it open")
  wait(2s)
  expect player.status() == "4 gaping A pocket in gap 1 is 8 cells long, but its clue says 3."
  for gap in 0..4 { expect player.drawn(gap) == "......." }
}

test "a wrong count of neighbors is explained" {
  player = new_player()
  player.glue(".o..ooo ..oo... .o...o. ...o..o")
  player.tab.click("Fan it open")
  expect player.status() == "1 gaping A pocket in gap 2 borders 6 pockets, but its clue says 5."
}

test "a press on an open stack shuts it without marking, and so does undo" {
  player = new_player()
  player.press(0, 2)
  player.tab.click("Fan it open")
  player.press(0, 4)
  expect player.tab.is_visible("Fan it open") and player.drawn(0) == ".o....."
  player.tab.click("Fan it open")
  player.tab.click("Undo")
  expect player.tab.is_visible("Fan it open")
}
