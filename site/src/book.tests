// The book's list, and the cases of finishing that it shows.
import test_tabs { css }
import ./playing {
  Player, first_answer, new_player, no_marks, one_slip, one_spot, pause, pineapple,
}

with test_tabs

test "an empty book says how to fill it" {
  player = new_player()
  player.mark_elsewhere(
    PuzzleId { ornament: :bell, number: 1 },
    Ornament.bell.puzzle(1).answer.written(),
  )
  expect player.book() == ["0 finished, 0 started"]
  player.tab.click("Book")
  expect player.tab.has_text(css(".book"), "Mark a spot on any puzzle")
  player.mark_elsewhere(pineapple(1), one_slip)
  expect not player.tab.has_text(css(".book"), "Mark a spot on any puzzle")
}

test "the book lists marked puzzles and not ones that were only visited, and brings one up" {
  set_time_limit(120s)
  player = new_player()
  player.press(0, 2)
  player.tab.click("New puzzle")
  player.tab.click("Cross out")
  player.press(3, 1)
  player.tab.back()
  player.tab.click("New puzzle")
  player.tab.reload()
  expect player.book() == ["0 finished, 2 started", "No. 1, started", "No. 2, started"]
  player.tab.click("Book")
  player.tab.click("No. 2, started")
  expect player.tab.count(css(".book")) == 0 and player.tab.address() == "/#pineapple-2"
  expect player.board() == "....... ....... ....... x......"
  player.tab.back()
  expect player.heading() == "Pineapple No. 3"
}

test "the book is in rising order, and keeps up with other tabs" {
  set_time_limit(120s)
  player = new_player()
  for number in [100, 4294967295, 9] {
    player.mark_elsewhere(pineapple(Number(number)), one_slip, is_heard: false)
  }

  player.tab.click("Book")
  expect player.tab.texts(css("#tally")) == ["0 finished, 3 started"]
  player.finish_elsewhere(pineapple(12))
  expect player.tab.texts(css("#tally, .entries li")) == [
    "1 finished, 3 started",
    "No. 9, started",
    "No. 12, finished",
    "No. 100, started",
    "No. 4294967295, started",
  ]
}

test "one puzzle's right glue doesn't finish another" {
  set_time_limit(120s)
  player = new_player()
  player.glue(first_answer)
  player.tab.click("Fan it open")
  player.tab.click("New puzzle")
  player.glue(first_answer)
  pause()
  player.tab.click("Fan it open")
  expect player.status().starts_with("2 gaping 4 pinched ")
  expect player.book() == ["1 finished, 1 started", "No. 1, finished", "No. 2, started"]
  player.clear()
  expect player.book() == ["1 finished, 0 started", "No. 1, finished"]
}

test "the entry of the puzzle on show brings it up afresh, and adds no step for Back" {
  set_time_limit(120s)
  player = new_player()
  player.tab.click("New puzzle")
  player.press(0, 2)
  for control in ["Fan it open", "Book", "No. 2, started"] { player.tab.click(control) }
  expect player.tab.count(css(".book")) == 0 and player.tab.is_visible("Fan it open")
  expect player.drawn(0) == ".o....." and player.tab.is_disabled("Undo")
  player.tab.click("Book")
  player.tab.back()
  expect player.heading() == "Pineapple No. 1" and player.tab.count(css(".book")) == 0
}

test "the board's shortcuts do nothing while the book is open, wherever the focus is" {
  set_time_limit(120s)
  player = new_player()
  player.press(0, 2)
  player.mark_elsewhere(pineapple(2), one_slip)
  before = player.unsaved_state()
  player.tab.click("Book")
  match each("heading", "tally", "box", "lost entry") {
    "heading" => {}
    "box" => player.tab.focus("Go to No.")
    "tally" => player.tab.click(css("#tally"))
    else => {
      player.tab.focus("No. 2, started")
      player.mark_elsewhere(pineapple(2), no_marks)
    }
  }

  for key in ["ctrl+z", "h", "h", "x", "o"] { player.tab.press(key) }
  player.tab.click("Close the book")
  expect player.unsaved_state() == before and player.board() == one_spot
}

fn enter_number(player: Player, typed: Str) {
  player.tab.type("Go to No.", typed)
  player.tab.press_in("Go to No.", "enter")
}

test "Go to No. refuses anything but a puzzle's number, and takes spaces and leading zeros" {
  set_time_limit(120s)
  player = new_player()
  player.press(0, 2)
  before = (player.saved(), player.unsaved_state(), player.tab.address())
  player.tab.click("Book")
  expect not player.tab.has_text(css(".book"), "Give a number")
  for typed in ["", "0", "-3", "+3", "2.5", "1e3", "12a", "4294967296"] {
    enter_number(player, typed)
    expect player.tab.texts(css("#go-to-refusal")) == ["Give a number from 1 to 4294967295."]
  }

  player.tab.press("escape")
  expect (player.saved(), player.unsaved_state(), player.tab.address()) == before
  player.tab.click("Book")
  enter_number(player, " 007 ")
  expect player.heading() == "Pineapple No. 7" and player.tab.address() == "/#pineapple-7"
  expect player.tab.count(css(".book")) == 0 and player.board() == no_marks
}

test "the book works by keys, and gives the focus back" {
  set_time_limit(120s)
  player = new_player(address: "/#bell-1")
  for number in [3, 5] {
    player.mark_elsewhere(
      PuzzleId { ornament: :bell, number: Number(number) },
      Ornament.bell.puzzle(1).answer.written(),
    )
  }

  player.tab.press_in("Book", "enter")
  for control in ["Close the book", "Go to No.", "Go", "No. 3, started", "No. 5, started"] {
    player.tab.press("tab")
    expect player.tab.is_focused(control)
  }

  (key, number) = each(("enter", 5), ("space", 5), ("escape", 1))
  player.tab.press(key)
  expect player.heading() == "Bell No. {number}" and player.tab.count(css(".book")) == 0
  expect player.tab.is_focused("Book")
}

test "a bad link that's pasted shuts the book, which would hide what the page says" {
  player = new_player()
  player.tab.click("Book")
  player.tab.visit("/#mango-3")
  expect player.tab.count(css(".book")) == 0
  expect player.status() == "That link doesn't name a puzzle."
}
