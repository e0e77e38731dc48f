// Looks, which open a finished ornament straight from the book.
import test_tabs { becomes_true, css, role, wait }
import ./playing {
  Device, Player, finished_sentence, first_answer, magnified, no_marks, one_slip, pause, phone,
  pineapple, second_answer, third_answer, with_two_finished,
}
import ./tracing { on_garland, on_stage }

with test_tabs

fn expect_open(player: Player, number: Int) {
  expect player.tab.address() == "/#pineapple-{number}" and player.tab.count(css(".book")) == 0
  expect player.heading() == "Pineapple No. {number}" and player.status() == finished_sentence
  expect player.tab.texts(css(".actions button")) == ["Fold it shut", "Next: Strawberry"]
  expect player.tab.is_disabled("Undo") and player.tab.is_disabled("Redo")
  expect player.left_half().all(pixel => pixel.a == 255)
}

fn expect_shut(player: Player, number: Int, marks: Str) {
  expect player.heading() == "Pineapple No. {number}" and player.status().starts_with("Press a dot")
  expect player.tab.texts(css(".actions button")) == ["Hint", "Fan it open"]
  wait(500ms)
  expect player.board() == marks and player.left_half().all(pixel => pixel.a == 0)
}

test "a finished entry brings its ornament up open, and a drag or S spins it" {
  set_time_limit(120s)
  player = with_two_finished(device: magnified(3.0))
  player.pick("No. 1, finished")
  expect_open(player, 1)
  expect on_stage(player).sources() == [1]
  for is_by_key in [true, false] {
    before = player.left_half()
    if is_by_key { player.tab.press("s") } else { player.drag_ornament(200.0, 170.0) }
    wait(1s)
    expect player.left_half() != before and player.hung() == second_answer
    expect_open(player, 1)
  }
}

test "a look leaves the garland and the book alone, and a reload shuts it" {
  set_time_limit(120s)
  player = with_two_finished(device: magnified(5.0))
  player.pick("No. 1, finished")
  expect on_garland(player).sources() == [2]
  expect player.book()[0] == "2 finished, 0 started"
  player.tab.reload()
  expect_shut(player, 1, first_answer)
  expect on_garland(player).sources() == [2]
}

test "a look is open at once with no confetti, and fanning it again by hand cheers and hangs it" {
  set_time_limit(120s)
  player = with_two_finished(device: Device {})
  player.pick("No. 1, finished")
  expect_open(player, 1)
  for _ in 0..3 {
    wait(700ms)
    expect not player.has_confetti()
  }

  player.tab.click("Fold it shut")
  wait(2s)
  expect_shut(player, 1, first_answer)
  expect player.hung() == second_answer
  player.tab.click("Fan it open")
  wait(2s)
  expect player.has_confetti() and player.hung() == first_answer

  // A look at the puzzle on show ends its confetti.
  player.pick("No. 1, finished")
  expect_open(player, 1)
  expect not player.has_confetti()
}

test "a look is a visit like any other, and no other route opens a finished puzzle" {
  set_time_limit(120s)
  player = with_two_finished(device: magnified(3.0))
  tab = player.tab
  player.pick("No. 1, finished")
  tab.press("enter")
  for _ in 0..5 { tab.press("tab") }
  expect tab.is_focused("No. 2, finished")
  tab.press("enter")
  expect_open(player, 2)
  expect on_stage(player).sources() == [2]
  tab.back()
  expect_shut(player, 1, first_answer)
  tab.back()
  expect_shut(player, 3, no_marks)
  player.go_to("2")
  expect_shut(player, 2, second_answer)
  tab.visit("/#pineapple-1")
  expect_shut(player, 1, first_answer)
  player.pick("No. 1, finished")
  expect_open(player, 1)
  tab.back()
  expect_shut(player, 2, second_answer)
  tab.forward()
  expect_shut(player, 1, first_answer)
}

test "the garland and Go to No. bring the puzzle that was being looked at up shut" {
  set_time_limit(120s)
  player = with_two_finished()
  player.pick("No. 1, finished")
  for ornament in ["Bell", "Pineapple , finished"] { player.tab.click(role(:tab, ornament)) }
  expect_shut(player, 1, first_answer)
  player.pick("No. 1, finished")
  player.go_to("1")
  expect_shut(player, 1, first_answer)
}

test "a started entry comes up shut and unfinished, even with the right glue" {
  set_time_limit(120s)
  player = with_two_finished()
  player.glue(third_answer)
  player.pick("No. 1, finished")
  expect_open(player, 1)
  player.pick("No. 3, started")
  expect_shut(player, 3, third_answer)
  expect player.book()[0] == "2 finished, 1 started" and player.hung() == second_answer
}

test "a look shows the glue that finished a puzzle, and every way of folding it gives the marks back" {
  set_time_limit(240s)
  player = with_two_finished(device: magnified(3.0))
  tab = player.tab
  marks = each(no_marks, one_slip)
  player.mark_elsewhere(pineapple(1), marks)
  for way in ["button", "key", "board", "stage"] {
    player.pick("No. 1, finished")
    expect_open(player, 1)
    expect on_stage(player).sources() == [1]
    expect tab.texts(css("#gaps li"))[3].ends_with(". Glue after cell 4. Glue after cell 7.")
    match way {
      "button" => tab.click("Fold it shut")
      "key" => tab.press("o")
      "board" => player.press(0, 1)
      else => tab.click(css("#stage"))
    }

    expect_shut(player, 1, marks)
    expect player.saved_marks(pineapple(1)) == marks and player.hung() == second_answer
  }

  tab.click("Fan it open")
  expect player.status().contains("gaping") and player.hung() == second_answer
}

test "during a look, Hint and Clear go by the marks and not by the glue on show" {
  set_time_limit(120s)
  player = with_two_finished()
  player.mark_elsewhere(pineapple(1), one_slip)
  player.pick("No. 1, finished")
  player.tab.press("h")
  expect player.status() == "The ringed glue doesn't belong."
  pause()
  player.pick("No. 1, finished")
  for control in ["Clear the marks", "Keep working"] { player.tab.click(control) }
  expect_open(player, 1)
  pause()
  player.clear()
  expect_shut(player, 1, no_marks)
  player.tab.click("Undo")
  expect_shut(player, 1, one_slip)

  // That left a step to redo, which a look at the puzzle on show drops.
  player.pick("No. 1, finished")
  expect_open(player, 1)
}

test "a look survives a save that this tab missed, and other tabs' work on other puzzles" {
  set_time_limit(120s)
  player = with_two_finished()
  player.tab.click("Book")
  player.mark_elsewhere(pineapple(1), one_slip, is_heard: false)
  player.tab.click("No. 1, finished")
  player.finish_elsewhere(pineapple(3))
  expect_open(player, 1)
  player.tab.click("Fold it shut")
  expect_shut(player, 1, one_slip)
  expect player.hung()?.replace("x", ".") == third_answer
}

test "a hand that's spinning an ornament doesn't hang it if the look ends meanwhile" {
  set_time_limit(120s)
  player = with_two_finished()
  for is_by_key in [true, false] {
    player.pick("No. 1, finished")
    player.tab.point_at(css("#stage"), 200.0, 380.0)
    player.tab.pointer_down()
    player.tab.point_at(css("#stage"), 170.0, 380.0)
    if is_by_key {
      player.tab.press("o")
    } else {
      player.mark_elsewhere(pineapple(1), first_answer.replace(".", "x"))
    }

    player.tab.point_at(css("#stage"), 160.0, 380.0)
    player.tab.pointer_up()
    expect player.tab.is_visible("Fan it open") and player.hung() == second_answer
    wait(500ms)
    expect player.left_half().all(pixel => pixel.a == 0)
    pause()
  }
}

test "pushing a look shut as it folds doesn't hang it, and pulling it open again does" {
  set_time_limit(240s)
  player = with_two_finished(device: Device {})
  player.tab.set_frame_rate(10)
  for way in ["Fold it shut", "o", css("#stage")] {
    for delay in [100ms, 250ms] {
      player.pick("No. 1, finished")
      pause()
      if way == "o" { player.tab.press(way) } else { player.tab.click(way) }
      wait(delay)
      player.drag_ornament(200.0, 240.0)
      expect player.tab.is_visible("Fan it open") and player.hung() == second_answer
    }
  }

  wait(1s)
  player.drag_ornament(300.0, 120.0)
  expect player.status() == finished_sentence and player.hung() == first_answer
}

fn is_stage_in_sight(player: Player) -> Bool {
  box = player.tab.bounding_box(css("#stage"))
  -1.0 < box.y and box.y + box.height < 801.0
}

test "on a phone, each look brings the ornament into sight" {
  set_time_limit(240s)
  player = with_two_finished(device: Device { ..phone, is_still: each(true, false) })
  tab = player.tab
  for entry in ["No. 1, finished", "No. 2, finished", "No. 2, finished"] {
    tab.scroll_by(css("#stage"), 0.0, -2000.0)
    expect becomes_true(10s, () => not is_stage_in_sight(player))
    expect becomes_true(10s, () => tab.bounding_box(css("html")).y == 0.0)
    pause()
    for control in ["Book", entry] { tab.tap(control) }
    expect becomes_true(10s, () => is_stage_in_sight(player))
    wait(1s)
    expect is_stage_in_sight(player) and player.status() == finished_sentence
  }

  // The focus goes back to Book, which is now off the screen, and that mustn't scroll to it.
  expect tab.is_focused("Book") and tab.bounding_box("Book").y < 0.0
  tab.press("enter")
  tab.tap("No. 1, finished")
  wait(2s)
  expect becomes_true(10s, () => is_stage_in_sight(player))
}
