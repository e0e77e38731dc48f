// The save itself, and what happens to work while the browser has no room for it.
import random
import test_tabs { wait }
import ./links { Number }
import ./playing {
  Player, blank_player, first_answer, new_player, one_spot, pineapple, save_with, second_answer,
  shelf_key, still, third_answer, two_spots, with_two_finished,
}
import ./shelf { Shelf }

with test_tabs

// Players have saves like this one, so if its test fails, mend the code and keep the text.
const stored_text = `{"latest":"pineapple","books":{"pineapple":{"visited":3,"hung":"..o.o.o ...o.o. .o..o.. ..o..o.","attempts":[[2,{"marks":"","finished":"..o.o.o ...o.o. .o..o.. ..o..o."}],[3,{"marks":"ox..... ....... ....... .......","finished":""}]]}},"taken_in":{"latest":"","works":{}}}`

test "a save is read, and written again, in the form that it has always had" {
  set_time_limit(120s)
  player = blank_player()
  player.tab.store(:local, shelf_key, stored_text)
  player.tab.visit("/")
  expect player.heading() == "Pineapple No. 3" and player.tab.is_visible("Fan it open")
  expect player.board() == "ox..... ....... ....... ......." and player.hung() == second_answer
  expect player.book() == ["1 finished, 1 started", "No. 2, finished", "No. 3, started"]
  player.press(0, 3)
  expect player.tab.stored(:local, shelf_key) == stored_text.replace("ox.....", "oxo....")
}

test "saved marks that don't fit are ignored" {
  marks = each("o. .o", "o...... o...... ....... .......", "nonsense")
  player = new_player(saved: save_with(marks, on: pineapple(7)), device: still)
  expect player.heading() == "Pineapple No. 7" and player.drawn(0) == "......."
}

test "it can still be played when nothing can be saved" {
  player = new_player()
  player.tab.set_storage_full(true)
  player.glue(".o..o..")
  expect player.drawn(0) == ".o..o.."
}

test "puzzles keep their marks for the visit when nothing can be saved" {
  set_time_limit(120s)
  player = new_player()
  player.tab.set_storage_full(true)
  player.press(0, 2)
  player.tab.click("New puzzle")
  player.tab.back()
  expect player.board() == one_spot
}

test "marks that the browser had no room to save can still be cleared and brought back" {
  set_time_limit(120s)
  player = new_player()
  player.press(0, 2)
  player.tab.set_storage_full(true)
  player.press(0, 5)
  expect player.drawn(0) == ".o..o.."
  player.clear()
  expect player.drawn(0) == "......."
  player.tab.click("Undo")
  expect player.drawn(0) == ".o..o.."
}

fn is_warned(player: Player) -> Bool {
  player.tab.is_visible("Your changes couldn't be saved on this device.")
}

test "the warning comes back with the next mark that isn't saved" {
  set_time_limit(120s)
  player = new_player()
  player.tab.set_storage_full(true)
  for joint in [1, 3] {
    expect not is_warned(player)
    player.press(0, joint)
    wait(30s)
    expect is_warned(player)
    player.tab.click("Dismiss")
  }
}

test "OK dismisses the warning, and a look saves the work that was waiting" {
  set_time_limit(120s)
  player = with_two_finished()
  player.tab.set_storage_full(true)
  player.press(0, 1)
  player.tab.click("OK")
  wait(1s)
  expect not is_warned(player)
  player.press(0, 3)
  expect is_warned(player)
  player.tab.set_storage_full(false)
  player.pick("No. 1, finished")
  wait(1s)
  expect player.heading() == "Pineapple No. 1" and player.tab.is_visible("Fold it shut")
  expect not is_warned(player)
  player.tab.reload()
  expect player.book()[0] == "2 finished, 1 started" and player.hung() == second_answer
  expect player.saved_marks(pineapple(3)) == "o.o.... ....... ....... ......."
}

test "once there's room the work that was waiting is saved, though another tab has saved since" {
  set_time_limit(120s)
  player = with_two_finished()
  player.tab.set_storage_full(true)
  for joint in [1, 3] { player.press(0, joint) }
  player.tab.set_storage_full(false)
  other = new_player(address: "/#pineapple-9")
  (stays, tally) = each((false, "3 finished, 1 started"), (true, "3 finished, 2 started"))
  if stays { other.press(0, 1) } else { other.tab.close() }

  player.glue("....o.. .o....o ..oo... .o...o.")
  for control in ["Fan it open", "New puzzle"] { player.tab.click(control) }
  player.press(0, 1)
  expect player.book()[0] == tally
  player.tab.reload()
  expect player.book()[0] == tally and player.hung() == third_answer
  if stays { expect other.book()[0] == tally }
}

// The marks of Nos. 1 and 2, the finished numbers in rising order, and the one that hangs.
data Books { marks: List<Text>, finished: List<Int> = [], hung: Int? = none }

fn Books.finish(edit self, number: Int) {
  if not @finished.has(number) { @finished = (@finished + [number]).sorted() }
  @hung = number
}

fn books_of(shelf: Shelf) -> Books {
  finished = shelf.entries(:pineapple).filter(it => it.glue is not none)
  Books {
    marks: [1, 2].map(number => shelf.attempt(pineapple(Number(number))).marks),
    finished: finished.map(it => Int(it.number)),
    hung: finished.first_where(it => it.glue == shelf.hung(:pineapple)).map(it => Int(it.number)),
  }
}

// Neither puzzle has glue at these joints of its first gap, so a cross there leaves it right.
const spare_joints = [1, 4]

fn with_cross_toggled(marks: Str, joint: Int) -> Text {
  "{marks[..joint - 1]}{if marks[joint - 1] == 'x' { "." } else { "x" }}{marks[joint..]}"
}

test "however room comes and goes, each change is saved or warned of, and no tab's work is lost" {
  set_time_limit(240s)
  var rng = random.new(each(1, 2, 3))
  player = new_player()
  tab = player.tab
  var saved = Books { marks: [first_answer, second_answer] }
  for i, marks in saved.marks { player.mark_elsewhere(pineapple(Number(i + 1)), marks) }
  tab.click("Cross out")
  var seen = copy saved, shown = 0, is_full = false
  for step in 0..40 {
    if rng.chance(0.3) { is_full = not is_full }
    tab.set_storage_full(is_full)
    (joint, kind) = (spare_joints[rng.below(2)], rng.below(6))
    match kind {
      0 | 1 => {
        player.press(0, joint)
        seen.marks[shown] = with_cross_toggled(seen.marks[shown], joint)
      }
      2 => {
        for _ in 0..2 { tab.press("o") }
        seen.finish(shown + 1)
      }
      3 => {
        shown = 1 - shown
        tab.visit("/#pineapple-{shown + 1}")
      }
      4 => {
        i = rng.below(2)
        saved.marks[i] = with_cross_toggled(saved.marks[i], joint)
        seen.marks[i] = saved.marks[i]
        is_heard = i == shown or rng.chance(0.5)
        player.mark_elsewhere(pineapple(Number(i + 1)), saved.marks[i], is_heard: is_heard)
      }
      else => {
        player.finish_elsewhere(pineapple(Number(10 + step)), is_heard: rng.chance(0.5))
        saved.finish(10 + step)
        seen.finish(10 + step)
      }
    }

    if kind <= 3 and not is_full { saved = copy seen }

    // A change that puts back just what's saved may need no room.
    if kind <= 2 and (seen != saved or not is_full) { expect is_warned(player) == is_full }
    if is_warned(player) { tab.click("Dismiss") }
    expect books_of(player.saved()) == saved and player.drawn(0) == seen.marks[shown][..7]
  }
}

test "another tab's marks beat those that were waiting on the same puzzle, but not a finish" {
  set_time_limit(120s)
  player = new_player()
  player.tab.set_storage_full(true)
  player.glue(first_answer)
  player.tab.click("Fan it open")
  player.tab.set_storage_full(false)

  // These are the marks that this tab had after its first press.
  newer = one_spot
  is_heard = each(true, false)
  player.mark_elsewhere(pineapple(1), newer, is_heard: is_heard)
  if not is_heard { player.tab.click("Undo") }
  expect player.board() == newer and player.tab.is_disabled("Undo")
  player.press(0, 5)
  expect player.saved_marks(pineapple(1)) == two_spots
  expect player.saved().is_finished(pineapple(1)) and player.hung() == first_answer
}

test "Undo, a hint and Clear bring the warning back too, but a visit or a refused spot doesn't" {
  set_time_limit(120s)
  player = new_player()
  player.tab.set_storage_full(true)
  player.press(0, 2)
  player.tab.click("Dismiss")
  for controls in ["Undo", "Redo", "Hint,Mark it", "Clear the marks,Clear them", "Undo"] {
    for control in controls.split(',') { player.tab.click(control) }
    expect is_warned(player)
    player.tab.click("Dismiss")
  }

  player.press(1, 2)
  player.tab.click("New puzzle")
  expect not is_warned(player)
}

test "the warning goes once a save works, even if that's of the very change that failed" {
  set_time_limit(120s)
  player = new_player()
  player.glue(first_answer)
  for is_full in [true, false] {
    player.tab.set_storage_full(is_full)
    for _ in 0..2 { player.tab.press("o") }
    expect is_warned(player) == is_full and player.saved().is_finished(pineapple(1)) != is_full
  }
}

test "a tab saves all of its books again, if it was the save itself that was cleared to make room" {
  set_time_limit(120s)
  player = new_player()
  player.finish_elsewhere(pineapple(2))
  player.tab.set_storage_full(true)
  player.press(0, 2)
  player.tab.set_storage_full(false)
  player.tab.store(:local, shelf_key, none)
  player.press(0, 5)
  player.tab.reload()
  expect player.drawn(0) == ".o..o.." and player.book()[0] == "1 finished, 1 started"
}

test "a change that puts back what's saved leaves nothing to warn of" {
  player = new_player()
  player.press(0, 2)
  player.tab.set_storage_full(true)
  player.press(0, 5)
  expect is_warned(player)
  player.tab.click("Undo")
  expect not is_warned(player) and player.saved_marks(pineapple(1)) == player.board()
}

test "a change is saved over another tab's, even if it puts back what this tab last saved" {
  player = new_player()
  player.press(0, 2)
  player.tab.set_storage_full(true)
  player.press(0, 5)
  player.tab.set_storage_full(false)
  player.mark_elsewhere(pineapple(1), ".o....o ....... ....... .......")
  player.press(0, 7)
  expect player.saved_marks(pineapple(1)) == one_spot
}
