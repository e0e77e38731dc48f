// What happens to a player's work when two tabs share one save.
import json
import test_tabs { role }
import ./ornaments { Ornament }
import ./playing { Player, first_answer, new_player, one_slip }
import ./progress { Work }

with test_tabs

fn save_in_other_tab(player: Player, work: Work, is_heard: Bool) {
  var progress = player.saved()
  progress.works["pineapple"] = work
  player.tab.store(:local, "paper-pineapple", json.encode(progress), is_heard: is_heard)
}

test "a press in a tab that missed a save brings that work up, and doesn't replace it" {
  player = new_player()
  newer = Work { number: 2, marks: one_slip }
  save_in_other_tab(player, newer, false)
  player.press(0, 3)
  expect player.saved().work_on(:pineapple) == newer
  expect player.drawn(0) == ".o..oo."
}

test "agreeing to leave one puzzle doesn't throw away the next, which another tab has begun" {
  player = new_player()
  player.press(0, 3)
  player.tab.click("New puzzle")
  newer = Work { number: 2, marks: one_slip }
  save_in_other_tab(player, newer, true)
  player.tab.click("Start a new one")
  expect player.saved().work_on(:pineapple) == newer
}

test "agreeing to clear doesn't touch marks or a puzzle that another tab has saved since" {
  set_time_limit(120s)
  player = new_player()
  player.press(0, 2)
  player.tab.click("Clear the marks")
  newer = each(
    Work { marks: ".o..... ....... .....o. ......." },
    Work { number: 2, marks: ".o..... ....... ....... ......." },
  )

  // It may have heard of that save, or of none, or of just an earlier one.
  (hears_earlier, is_heard) = each((false, true), (false, false), (true, false))
  if hears_earlier { save_in_other_tab(player, Work { marks: one_slip }, true) }
  save_in_other_tab(player, newer, is_heard)
  player.tab.click("Clear them")
  expect player.saved().work_on(:pineapple) == newer and player.board() == newer.marks
  expect player.tab.is_visible("No. {newer.number}") and player.tab.is_disabled("Undo")
}

test "two tabs can both be asking, and the second yes doesn't clear what came after the first" {
  set_time_limit(120s)
  (one, other) = (new_player(), new_player())
  one.press(0, 2)
  one.tab.click("Clear the marks")
  other.clear()
  other.press(0, 5)
  one.tab.click("Clear them")
  expect (one.drawn(0), other.drawn(0)) == ("....o..", "....o..")
}

test "a save of another ornament while Clear is asking doesn't stop it, or its Undo" {
  set_time_limit(120s)
  player = new_player()
  player.press(0, 2)
  player.tab.click("Clear the marks")
  var progress = player.saved()
  progress.works["bell"] = Work { number: 2 }
  player.tab.store(:local, "paper-pineapple", json.encode(progress), is_heard: each(true, false))
  player.tab.click("Clear them")
  expect player.drawn(0) == "......." and player.saved().work_on(:bell).number == 2
  player.tab.click("Undo")
  expect player.drawn(0) == ".o....."
}

test "no control changes marks that a tab missed, and the player can carry on from them" {
  set_time_limit(120s)
  player = new_player()
  controls =
    each("Undo", "Clear the marks,Clear them", "Hint,Remove it", "New puzzle,Start a new one")
  player.press(0, 3)
  save_in_other_tab(player, Work { marks: one_slip }, false)
  for control in controls.split(',') { player.tab.click(control) }

  expect player.saved().work_on(:pineapple) == Work { marks: one_slip }
  expect player.tab.is_disabled("Undo") and player.tab.is_disabled("Redo")
  player.press(0, 7)
  expect player.drawn(0) == ".o..ooo"
}

test "cleared marks can be brought back after another tab has looked at a different ornament" {
  set_time_limit(120s)
  (one, other) = (new_player(), new_player())
  one.press(0, 2)
  one.clear()
  other.tab.click(role(:tab, "Bell"))
  one.tab.press("ctrl+z")
  expect one.drawn(0) == ".o....."
}

test "only a save of this ornament's puzzle or marks disturbs what's on the table" {
  set_time_limit(120s)
  player = new_player()
  player.glue(".o..o..")
  player.tab.click("Undo")
  player.tab.click("Fan it open")
  if each(true, false) { player.tab.click("Hint") }
  before = player.unsaved_state()
  var progress = player.saved()
  for ornament in Ornament.all {
    progress.latest = ornament.name
    progress.hang(ornament, ornament.puzzle(1).answer.written())
    if ornament != :pineapple {
      progress.works[ornament.name] = Work { number: 2, marks: one_slip }
    }

    player.tab.store(:local, "paper-pineapple", json.encode(progress))
    expect player.unsaved_state() == before
  }

  here = progress.work_on(:pineapple)
  changed = if each(true, false) {
    Work { ..here, number: 2 }
  } else {
    Work { ..here, marks: first_answer }
  }

  save_in_other_tab(player, changed, true)
  expect player.status().starts_with("Press a dot") and player.tab.is_visible("Fan it open")
  expect player.tab.is_disabled("Undo") and player.tab.is_disabled("Redo")
}

test "a press that turns up a missed save of another ornament is kept, and can be undone" {
  player = new_player()
  player.press(0, 2)
  var progress = player.saved()
  progress.works["bell"] = Work { number: 2 }
  player.tab.store(:local, "paper-pineapple", json.encode(progress), is_heard: false)
  player.press(0, 5)
  expect player.drawn(0) == ".o..o.." and player.saved().work_on(:bell).number == 2
  for _ in 0..2 { player.tab.click("Undo") }
  expect player.drawn(0) == "......."
}
