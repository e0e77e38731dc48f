// Holding a finger on the board, to measure a pocket without marking it.
import random
import test_tabs { css, wait }
import ./links { PuzzleId }
import ./ornaments { Ornament }
import ./playing {
  Device, Player, first_answer, new_player, no_marks, one_spot, phone, pineapple, save_with,
  two_spots,
}
import ./samples { scattered }

with test_tabs

const sharp_phone = Device { ..phone, pixel_ratio: 2.0 }

fn touch(player: Player, gap: Int, across: F64, finger: Int = 1) {
  (x, y) = player.place(gap, across)
  player.tab.finger_down(css("#board"), x, y, finger: finger)
}

fn slide(player: Player, gap: Int, across: F64) {
  (x, y) = player.place(gap, across)
  player.tab.finger_move(css("#board"), x, y)
}

test "a finger that rests on a pocket measures it, and leaves the glue beside it" {
  set_time_limit(120s)
  device = Device { ..sharp_phone, is_still: each(false, true) }
  player = new_player(saved: save_with(first_answer), device: device)

  player.tab.click(each("Glue", "Cross out"))
  touch(player, 0, 2.25)
  wait(1s)
  expect player.readout() == "This pocket is 3 cells long and borders 3 pockets."
  player.tab.finger_up()
  expect player.readout() == "This pocket is 3 cells long and borders 3 pockets."
  expect player.board() == first_answer
  player.tab.reload()
  expect player.board() == first_answer
}

test "wherever a hold starts, goes and ends, it reads what a mouse would and changes nothing" {
  set_time_limit(120s)
  ornament = each(Ornament.pineapple, Ornament.queen)
  saved = save_with(scattered(ornament, 1).written(), on: PuzzleId { ornament, number: 1 })
  player = new_player(saved: saved, device: sharp_phone, cells: ornament.cells)
  player.tab.click("Hint")
  player.tab.click("Remove it")
  player.tab.click("Hint")
  before = (player.saved(), player.unsaved_state(), player.tab.texts(css("#gaps li")))
  var rng = random.new(Int(ornament))
  for _ in 0..6 {
    path = List.filled_by(1 + rng.below(3), _ => {
      (rng.below(ornament.gaps), F64(rng.below(ornament.cells)) + 0.1 + 0.8 * rng.float())
    })

    by_mouse = path.map(((gap, across)) => {
      player.point(gap, across)
      player.readout()
    })

    player.tab.click(if rng.chance(0.5) { "Glue" } else { "Cross out" })
    for i, (gap, across) in path {
      if i == 0 {
        touch(player, gap, across)
        wait(Duration.from_ms(500 + rng.below(1000)))
      } else {
        slide(player, gap, across)
      }

      expect player.readout() == by_mouse[i] and by_mouse[i] != ""
    }

    if rng.chance(0.7) { player.tab.finger_up() } else { player.tab.cancel_touch() }
    expect player.readout() == by_mouse.last()
    expect (player.saved(), player.unsaved_state(), player.tab.texts(css("#gaps li"))) == before
  }
}

test "a hold slides from gap to gap, and leaves the last pocket lit" {
  set_time_limit(120s)
  player = new_player(saved: save_with(first_answer), device: sharp_phone)
  touch(player, 0, 2.25)
  wait(1s)
  slide(player, 0, 0.5)
  expect player.readout() == "This pocket is 2 cells long and borders 1 pocket."
  slide(player, 1, 6.5)
  player.tab.finger_up()
  expect player.readout() == "This pocket is 4 cells long and borders 5 pockets."
  expect (player.greenness(0), player.greenness(2)) == ("..gggggg", "..gggggg")
  expect player.board() == first_answer and player.tab.is_disabled("Undo")
}

test "a hold leaves the hint, Undo and Redo as they were" {
  set_time_limit(120s)
  player = new_player(device: sharp_phone)
  player.press(0, 2)
  for control in ["Undo", "Hint"] { player.tab.click(control) }
  hint = player.status()
  touch(player, 1, 3.5)
  wait(1s)
  expect player.status() == hint and hint.starts_with("The glowing clue's pocket")
  player.tab.finger_up()
  expect player.readout() == "This pocket is 8 cells long and borders 2 pockets."
  expect player.board() == no_marks and player.status() == hint and player.tab.is_disabled("Undo")
  player.tab.click("Redo")
  expect player.drawn(0) == ".o....."
}

test "a finger marks if it's down for under half a second, and a mouse does however long it is" {
  set_time_limit(120s)
  player = new_player(device: sharp_phone)
  for (joint, time) in [(2, 200ms), (3, 499ms), (4, 500ms)] {
    touch(player, 0, F64(joint))
    wait(time)
    player.tab.finger_up()
  }

  player.point(0, 5.0)
  player.tab.pointer_down()
  wait(2s)
  player.tab.pointer_up()
  expect player.drawn(0) == ".oo.o.."
}

test "a drag stays a drag, however long it rests" {
  set_time_limit(120s)
  player = new_player(device: sharp_phone)
  touch(player, 3, 1.0)
  slide(player, 3, 3.0)
  wait(2s)
  player.tab.finger_up()
  expect player.board() == "....... ....... ....... xxx...."
}

test "a long touch on the open stack still shuts it" {
  set_time_limit(120s)
  player = new_player(saved: save_with(one_spot), device: sharp_phone)
  player.tab.click("Fan it open")
  touch(player, 0, 2.25)
  wait(1s)
  expect player.readout() == "" and player.tab.is_visible("Fold it shut")
  player.tab.finger_up()
  wait(1s)
  expect player.tab.is_visible("Fan it open") and player.drawn(0) == ".o....."
}

fn board_top(player: Player) -> F64 { player.tab.bounding_box(css("#board")).y }

test "a hold that slides straight up doesn't scroll the page, but a swipe after it does" {
  set_time_limit(120s)
  player = new_player(saved: save_with(first_answer), device: sharp_phone)
  top = board_top(player)
  touch(player, 3, 2.25)
  wait(500ms)
  slide(player, 0, 2.25)
  expect player.readout() == "This pocket is 3 cells long and borders 3 pockets."
  expect board_top(player) == top
  player.tab.finger_up()
  touch(player, 3, 2.25)
  slide(player, 0, 2.25)
  wait(1s)
  player.tab.finger_up()
  expect board_top(player) < top and player.board() == first_answer
}

test "a hold that's interrupted, or lifted behind a question, doesn't stop later swipes" {
  set_time_limit(120s)
  player = new_player(saved: save_with(first_answer), device: sharp_phone)
  touch(player, 3, 2.25)
  wait(1s)
  if each(true, false) {
    player.tab.cancel_touch()
  } else {
    player.tab.press_in("Clear the marks", "enter")
    player.tab.finger_up()
    player.tab.press("escape")
  }

  top = board_top(player)
  touch(player, 3, 2.25)
  slide(player, 0, 2.25)
  expect board_top(player) < top
}

test "a hold goes on through a second finger's tap, another tab's save or a question" {
  set_time_limit(120s)
  player = new_player(saved: save_with(one_spot), device: sharp_phone)
  touch(player, 3, 2.25)
  wait(1s)
  newer = two_spots
  match each("finger", "tab", "question") {
    "finger" => {
      touch(player, 0, 5.0, finger: 2)
      player.tab.finger_up(finger: 2)
    }
    "tab" => player.mark_elsewhere(pineapple(1), newer)
    else => {
      player.tab.press_in("Clear the marks", "enter")
      player.tab.press("escape")
      player.press(0, 5)
    }
  }

  slide(player, 0, 2.25)
  player.tab.finger_up()
  expect player.readout() == "This pocket is 3 cells long and borders 1 pocket."
  expect player.board() == newer
}

test "a second finger's half second starts when it lands" {
  set_time_limit(120s)
  player = new_player(device: sharp_phone)
  touch(player, 3, 2.0)
  wait(300ms)
  touch(player, 0, 5.0, finger: 2)
  (time, top_gap) = each((300ms, "....o.."), (1s, "......."))
  wait(time)
  for finger in [1, 2] { player.tab.finger_up(finger: finger) }
  expect (player.drawn(0), player.drawn(3)) == (top_gap, ".......")
}

// Lands one pixel left of the middle of the diamond in cell 6 of gap 2, and moves right at once.
fn wobble(player: Player, pixels: F64, finger: Int = 1) {
  (x, y) = player.place(1, 5.5)
  player.tab.finger_down(css("#board"), x - 1.0, y, finger: finger)
  player.tab.finger_move(css("#board"), x - 1.0 + pixels, y, finger: finger)
}

test "a finger that wobbles across the middle of a diamond still becomes a hold" {
  set_time_limit(120s)
  player = new_player(saved: save_with(first_answer), device: sharp_phone)
  wobble(player, 4.0)
  wait(1s)
  player.tab.finger_up()
  expect player.readout() == "This pocket is 4 cells long and borders 5 pockets."
  expect player.board() == first_answer and player.tab.is_disabled("Undo")
}

test "a finger taps where it landed, unless it's 10 pixels away and nearer to another spot" {
  set_time_limit(120s)
  player = new_player(device: sharp_phone)
  (pixels, marks, cursor) = each(
    (4.0, "....o..", "5: glue"),
    (9.5, "....o..", "5: glue"),
    (-15.0, "....o..", "5: glue"),
    (10.5, "....xx.", "6: crossed out"),
    (12.0, "....xx.", "6: crossed out"),
  )

  wobble(player, pixels)
  wait(200ms)
  player.tab.finger_up()
  expect player.board() == "....... {marks} ....... ......."
  expect player.tab.texts(css("#cursor")) == ["Gap 2, after cell {cursor}."]
}

test "a second finger's slack is measured from where it landed itself" {
  set_time_limit(120s)
  player = new_player(device: sharp_phone)
  touch(player, 3, 2.0)
  wait(1s)
  (pixels, marks) = each((4.0, "....o.."), (12.0, "....xx."))
  wobble(player, pixels, finger: 2)
  for finger in [2, 1] { player.tab.finger_up(finger: finger) }
  expect player.board() == "....... {marks} ....... ......."
}

test "a mouse has no slack" {
  player = new_player(device: sharp_phone)
  (x, y) = player.place(1, 5.5)
  player.tab.point_at(css("#board"), x - 1.0, y)
  player.tab.pointer_down()
  player.tab.point_at(css("#board"), x + 3.0, y)
  player.tab.pointer_up()
  expect player.drawn(1) == "....xx."
}
