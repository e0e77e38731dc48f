// When Clear the marks asks first, and what each answer does.
import test_tabs { css, role }
import ./links { Number, PuzzleId }
import ./playing { first_answer, new_player, no_marks, one_slip, pineapple, save_with, still }
import ./shelf { Attempt }

with test_tabs

test "one slip on Clear doesn't lose the marks, even after a visit elsewhere or a reload" {
  set_time_limit(120s)
  player = new_player()
  player.glue(".o..oo. ..oo...")
  player.tab.click("Clear the marks")
  if each(true, false) {
    player.tab.reload()
  } else {
    player.tab.press("escape")
    for ornament in ["Bell", "Pineapple"] { player.tab.click(role(:tab, ornament)) }
  }

  expect (player.drawn(0), player.drawn(1)) == (".o..oo.", "..oo...")
}

// This finds the buttons for itself, so it covers any that's added.
test "no one press of any button on the worktop changes the saved marks" {
  set_time_limit(120s)
  player = new_player(saved: save_with(one_slip), device: still)
  buttons = player.tab.bounding_boxes(css(".worktop button"))
  expect buttons.size >= 9
  for button in buttons {
    card = player.tab.bounding_box(css(".worktop"))
    (x, y) = (button.x + button.width / 2.0, button.y + button.height / 2.0)
    player.tab.point_at(css(".worktop"), x - card.x, y - card.y)
    player.tab.pointer_down()
    player.tab.pointer_up()
    player.tab.reload()
    expect player.saved_marks(pineapple(1)) == one_slip
  }
}

test "Clear asks unless the puzzle is finished and the glue on show is right" {
  set_time_limit(120s)
  (number, marks, is_first_finished, asks) = each(
    (1, one_slip, false, true),
    (1, "x...... ....... ....... .......", false, true),
    (1, first_answer, false, true),
    (1, one_slip, true, true),
    (2, first_answer, true, true),
    (1, first_answer, true, false),
    (1, first_answer.replace(".", "x"), true, false),
  )

  id = pineapple(Number(number))
  finished: List<PuzzleId> = if is_first_finished { [pineapple(1)] } else { [] }
  player = new_player(saved: save_with(marks, on: id, finished: finished), device: still)
  player.tab.click("Clear the marks")
  expect player.tab.is_visible("Keep working") == asks
  expect player.saved_marks(id) == if asks { marks } else { no_marks }
}

test "Clear waits for a yes, and then one Undo brings the marks back" {
  set_time_limit(120s)
  player = new_player()
  player.glue(".o..o..")
  player.tab.click("Clear the marks")
  expect player.tab.is_visible("Clear your marks?")
  player.tab.click("Keep working")
  expect player.drawn(0) == ".o..o.."
  player.tab.click("Clear the marks")
  player.tab.reload()
  expect player.drawn(0) == ".o..o.."
  player.clear()
  expect player.board() == no_marks and player.saved_marks(pineapple(1)) == no_marks
  player.tab.click("Undo")
  expect player.drawn(0) == ".o..o.." and player.tab.is_disabled("Undo")
}

test "Keep working and Escape leave the hint, the open stack, Undo and Redo as they were" {
  set_time_limit(120s)
  player = new_player()
  player.glue(".o..oo.")
  player.tab.click("Undo")
  player.tab.click(each("Hint", "Fan it open"))
  before = (player.unsaved_state(), player.saved())
  player.tab.click("Clear the marks")
  if each(true, false) { player.tab.click("Keep working") } else { player.tab.press("escape") }
  expect not player.tab.is_visible("Clear your marks?")
  expect (player.unsaved_state(), player.saved()) == before
}

test "marks that have been hung are cleared without asking, and the ornament stays up" {
  set_time_limit(120s)
  player = new_player()
  player.glue(first_answer)
  player.tab.click("Fan it open")
  player.tab.click("Clear the marks")
  expect player.saved().attempt(pineapple(1)) == Attempt { marks: no_marks, finished: first_answer }
  expect not player.tab.is_visible("Clear your marks?")
  expect player.tab.has_text(css("[role=tab]:first-child"), ", finished")
}
