// What happens to a player's work when two tabs share one save.
import test_tabs { css, role }
import ./links { PuzzleId }
import ./ornaments { Ornament }
import ./playing {
  first_answer, new_player, no_marks, one_slip, one_spot, pineapple, second_answer, two_spots,
}

with test_tabs

const bell = PuzzleId { ornament: :bell, number: 2 }

test "two tabs share their marks, and neither can undo the other's" {
  (one, other) = (new_player(), new_player())
  one.press(0, 2)
  other.press(0, 5)
  expect one.drawn(0) == ".o..o.." and one.tab.is_disabled("Undo")
}

test "two tabs each work on their own puzzle, also through a reload" {
  set_time_limit(120s)
  a = new_player()
  a.press(0, 2)
  b = new_player(address: "/#pineapple-2")
  before = a.saved()
  b.glue(second_answer)
  b.tab.click("Fan it open")

  // To have missed B's saves, A hears the save as it was, and then doesn't hear it put back.
  if each(true, false) {
    after = b.saved()
    a.save_elsewhere(before)
    a.save_elsewhere(after, is_heard: false)
  }

  a.press(0, 5)
  expect a.board() == two_spots and a.saved().is_finished(pineapple(2))
  expect a.tab.has_text(css("[role=tab]:first-child"), ", finished")
  for _ in 0..2 { a.tab.click("Undo") }
  expect a.board() == no_marks
  for _ in 0..2 { a.tab.click("Redo") }
  for player in [a, b] { player.tab.reload() }
  expect (a.heading(), a.board()) == ("Pineapple No. 1", two_spots)
  expect (b.heading(), b.board()) == ("Pineapple No. 2", second_answer)
  a.tab.click("Clear the marks")
  a.tab.visit("/#pineapple-2")
  expect not a.tab.is_visible("Clear your marks?") and a.board() == second_answer
  expect a.saved_marks(pineapple(1)) == two_spots
}

test "a press in a tab that missed a save brings that work up, and doesn't replace it" {
  player = new_player()
  player.mark_elsewhere(pineapple(1), one_slip, is_heard: false)
  player.press(0, 3)
  expect player.saved_marks(pineapple(1)) == one_slip
  expect player.drawn(0) == ".o..oo."
}

test "New puzzle keeps marks that this tab missed, on the puzzle that it leaves and on the next" {
  player = new_player()
  player.press(0, 3)
  id = pineapple(each(1, 2))
  player.mark_elsewhere(id, one_slip, is_heard: false)
  player.tab.click("New puzzle")
  expect player.saved_marks(id) == one_slip and player.board() == no_marks
}

test "agreeing to clear doesn't touch marks that another tab has saved since" {
  set_time_limit(120s)
  player = new_player()
  player.press(0, 2)
  player.tab.click("Clear the marks")
  newer = ".o..... ....... .....o. ......."

  // It may have heard of that save, or of none, or of just an earlier one.
  (hears_earlier, is_heard) = each((false, true), (false, false), (true, false))
  if hears_earlier { player.mark_elsewhere(pineapple(1), one_slip) }
  player.mark_elsewhere(pineapple(1), newer, is_heard: is_heard)
  player.tab.click("Clear them")
  expect player.saved_marks(pineapple(1)) == newer and player.board() == newer
  expect player.tab.is_visible("No. 1") and player.tab.is_disabled("Undo")
}

test "two tabs can both be asking, and the second yes doesn't clear what came after the first" {
  set_time_limit(120s)
  (one, other) = (new_player(), new_player())
  one.press(0, 2)
  one.tab.click("Clear the marks")
  other.clear()
  other.press(0, 5)
  one.tab.click("Clear them")
  expect (one.drawn(0), other.drawn(0)) == ("....o..", "....o..")
}

test "a save of another puzzle while Clear is asking doesn't stop it, or its Undo" {
  set_time_limit(120s)
  player = new_player()
  player.press(0, 2)
  player.tab.click("Clear the marks")
  other = each(bell, pineapple(2))
  player.mark_elsewhere(other, one_slip, is_heard: each(true, false))
  player.tab.click("Clear them")
  expect player.drawn(0) == "......." and player.saved_marks(other) == one_slip
  player.tab.click("Undo")
  expect player.drawn(0) == ".o....."
}

test "no control changes marks that a tab missed, and the player can carry on from them" {
  set_time_limit(120s)
  player = new_player()
  controls = each("Undo", "Clear the marks,Clear them", "Hint,Remove it")
  player.press(0, 3)
  player.mark_elsewhere(pineapple(1), one_slip, is_heard: false)
  for control in controls.split(',') { player.tab.click(control) }

  expect player.saved_marks(pineapple(1)) == one_slip
  expect player.tab.is_disabled("Undo") and player.tab.is_disabled("Redo")
  player.press(0, 7)
  expect player.drawn(0) == ".o..ooo"
}

test "cleared marks can be brought back after another tab has visited a different ornament" {
  set_time_limit(120s)
  (one, other) = (new_player(), new_player())
  one.press(0, 2)
  one.clear()
  other.tab.click(role(:tab, "Bell"))
  one.tab.press("ctrl+z")
  expect one.drawn(0) == ".o....."
}

test "only a save of this puzzle's marks disturbs what's on the table" {
  set_time_limit(120s)
  player = new_player()
  player.glue(".o..o..")
  player.tab.click("Undo")
  player.tab.click("Fan it open")
  if each(true, false) { player.tab.click("Hint") }
  before = player.unsaved_state()
  for ornament in Ornament.all {
    player.finish_elsewhere(PuzzleId { ornament, number: 1 })
    player.mark_elsewhere(PuzzleId { ornament, number: 2 }, one_slip)
    expect player.unsaved_state() == before and player.heading() == "Pineapple No. 1"
  }

  player.mark_elsewhere(pineapple(1), first_answer)
  expect player.status().starts_with("Press a dot") and player.tab.is_visible("Fan it open")
  expect player.tab.is_disabled("Undo") and player.tab.is_disabled("Redo")
}

test "a press that turns up a missed save of another puzzle is kept, and can be undone" {
  player = new_player()
  player.press(0, 2)
  other = each(bell, pineapple(2))
  player.mark_elsewhere(other, one_slip, is_heard: false)
  player.press(0, 5)
  expect player.drawn(0) == ".o..o.." and player.saved_marks(other) == one_slip
  for _ in 0..2 { player.tab.click("Undo") }
  expect player.drawn(0) == "......."
}

test "Undo is wiped even if another tab changes the marks and puts them back, behind this one" {
  player = new_player()
  player.press(0, 2)
  own = player.board()
  player.tab.hide()
  for marks in [Text(one_slip), own] { player.mark_elsewhere(pineapple(1), marks) }
  player.tab.show()
  expect player.board() == own and player.tab.is_disabled("Undo")
}

test "a press can't be undone if a save that this tab missed had made the very same mark" {
  player = new_player()
  player.mark_elsewhere(pineapple(1), one_spot, is_heard: false)
  player.press(0, 2)
  expect player.drawn(0) == ".o....." and player.tab.is_disabled("Undo")
}

test "a finish that turns up newer marks is kept, and those marks come up shut" {
  set_time_limit(120s)
  player = new_player()
  player.glue(first_answer)
  player.mark_elsewhere(pineapple(1), one_slip, is_heard: false)
  player.tab.click("Fan it open")
  expect player.status().starts_with("Press a dot") and player.tab.is_visible("Fan it open")
  expect player.board() == one_slip and player.tab.is_disabled("Undo")
  expect player.hung() == first_answer
}

test "a tab that missed another's saves doesn't take its finished ornament down" {
  player = new_player()
  player.finish_elsewhere(pineapple(each(1, 2)), is_heard: false)
  if each(true, false) { player.press(0, 2) } else { player.tab.click("New puzzle") }
  player.tab.reload()
  expect player.is_first_drawn_open()
}
