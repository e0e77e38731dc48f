// The pictures in the book, and how it looks on a phone.
import test_tabs { becomes_true, css, wait }
import ./links { Number, PuzzleId, last_number }
import ./ornaments { Ornament }
import ./playing {
  Device, Player, first_answer, magnified, new_player, pause, phone, pineapple, save_with,
  second_answer, still,
}
import ./shelf { Shelf }
import ./tracing { in_book, on_garland }

with test_tabs

fn expect_both_finished(player: Player) {
  expect player.book() == ["2 finished, 0 started", "No. 1, finished", "No. 2, finished"]
  expect on_garland(player).sources() == [2]
  player.tab.click("Book")
  expect in_book(player, 1).sources() == [1]
  expect in_book(player, 2).sources() == [2]
  player.tab.click("No. 1, finished")
}

test "a puzzle is pictured once it's fanned open, and keeps that picture whatever its marks become" {
  set_time_limit(240s)
  player = new_player(saved: save_with(first_answer), device: magnified(5.0))
  player.tab.click("Book")
  expect player.tab.texts(css(".entries li")) == ["No. 1, started"]
  expect player.tab.count(css(".book canvas")) == 0
  for control in ["Close the book", "Fan it open", "New puzzle"] { player.tab.click(control) }
  player.glue(second_answer)
  pause()
  player.tab.click("Fan it open")
  expect_both_finished(player)
  player.tab.click("Clear the marks")
  expect not player.tab.is_visible("Clear your marks?") and player.drawn(0) == "......."
  player.press(0, 1)
  player.tab.click("Fan it open")
  expect_both_finished(player)
  player.tab.click("Clear the marks")
  expect player.tab.is_visible("Clear your marks?")
}

test "a puzzle that another tab finishes is pictured in a book that's already open" {
  set_time_limit(120s)
  player = new_player(saved: save_with(first_answer, on: pineapple(2)), device: magnified(3.0))
  player.tab.click("Book")
  for number in [2, 1] {
    player.finish_elsewhere(pineapple(Number(number)))
    expect in_book(player, 1).sources() == [number]
  }
}

// Setting 500 puzzles would take too long, so all of these are finished with No. 1's glue.
fn many_queens() -> Shelf {
  puzzle = Ornament.queen.puzzle(1)
  var shelf = Shelf()
  for number in 1..=500 {
    id = PuzzleId { ornament: :queen, number: if number < 500 { u32(number) } else { last_number } }
    shelf.finish(id, puzzle.answer.written(), puzzle.clues)
  }

  shelf
}

test "a book of 500 Queen pineapples fits a phone, and draws just the ones in sight" {
  set_time_limit(120s)
  device = Device { ..phone, pixel_ratio: 3.0, is_still: false }
  player = new_player(address: "/#queen-1", saved: many_queens(), device: device, cells: 12)
  tab = player.tab
  tab.set_frame_rate(30)
  tab.click("Book")
  wait(1s)
  expect tab.texts(css("#tally")) == ["500 finished, 0 started"]
  expect tab.count(css(".entries li")) == 500
  drawn = css(".entries canvas")
  expect 9 <= tab.count(drawn) <= 18 and tab.count(css(".entries canvas:not([width])")) == 0
  tab.set_frame_rate(4)

  tab.focus("No. 4294967295, finished")
  answer = Ornament.queen.puzzle(1).answer.written()
  expect in_book(player, 500, ornament: :queen).is_made_from(answer)
  expect tab.count(drawn) <= 18
  box = tab.bounding_box(css(".book"))
  expect 0.0 <= box.x and box.x + box.width <= 390.0 and box.y + box.height <= 800.0
  expect not tab.overflows_horizontally(css(".book, .entries, .entries button"))
  expect tab.bounding_box("Close the book").y >= 0.0
}

test "a picture in the book stays sharp as the window and its screen change" {
  set_time_limit(120s)
  tab = new_player(saved: save_with("", finished: [pineapple(1)]), device: still).tab
  tab.click("Book")
  canvas = css(".entries canvas")
  for (width, pixel_ratio) in [(1280, 1.0), (1280, 2.0), (340, 2.0)] {
    tab.resize(width, 800, pixel_ratio: pixel_ratio)
    expect becomes_true(2s, () => {
      pixels = tab.attribute(canvas, "width")?.to_float() else 0.0
      (pixels - tab.bounding_box(canvas).width * pixel_ratio).abs() <= pixel_ratio
    })
  }
}
