// What happens to a player's work while the browser has no room for it, and afterward.
import random
import test_tabs { css }
import ./links { Number }
import ./shelf { Shelf }
import ./playing {
  Player, first_answer, new_player, pause, pineapple, second_answer, third_answer,
  with_two_finished,
}

with test_tabs

fn is_warned(player: Player) -> Bool {
  player.tab.is_visible("Your changes couldn't be saved on this device.")
}

test "the warning comes back with the next mark that isn't saved" {
  set_time_limit(120s)
  player = new_player()
  player.tab.set_storage_full(true)
  for joint in [1, 3] {
    expect not is_warned(player)
    player.press(0, joint)
    expect is_warned(player)
    player.tab.click("Dismiss")
  }
}

test "once there's room the work that was waiting is saved, though another tab has saved since" {
  set_time_limit(120s)
  player = with_two_finished()
  player.tab.set_storage_full(true)
  for joint in [1, 3] { player.press(0, joint) }
  player.tab.set_storage_full(false)
  other = new_player(address: "/#pineapple-9")
  (stays, tally) = each((false, "3 finished, 1 started"), (true, "3 finished, 2 started"))
  if stays { other.press(0, 1) } else { other.tab.close() }

  player.glue("....o.. .o....o ..oo... .o...o.")
  for control in ["Fan it open", "New puzzle"] { player.tab.click(control) }
  player.press(0, 1)
  expect player.book()[0] == tally
  player.tab.reload()
  expect player.book()[0] == tally and player.hung() == third_answer
  if stays { expect other.book()[0] == tally }
}

// The marks of Nos. 1 and 2, the finished numbers in rising order, and the one that hangs.
data Books { marks: List<Text>, finished: List<Int> = [], hung: Int? = none }

fn Books.finish(edit self, number: Int) {
  if not @finished.has(number) { @finished = (@finished + [number]).sorted() }
  @hung = number
}

fn books_of(shelf: Shelf) -> Books {
  finished = shelf.entries(:pineapple).filter(it => it.glue is not none)
  Books {
    marks: [1, 2].map(number => shelf.attempt(pineapple(Number(number))).marks),
    finished: finished.map(it => Int(it.number)),
    hung: finished.first_where(it => it.glue == shelf.hung(:pineapple)).map(it => Int(it.number)),
  }
}

// Neither puzzle has glue at these joints of its first gap, so a cross there leaves it right.
const spare_joints = [1, 4]

fn with_cross_toggled(marks: Str, joint: Int) -> Text {
  "{marks[..joint - 1]}{if marks[joint - 1] == 'x' { "." } else { "x" }}{marks[joint..]}"
}

test "however room comes and goes, each change is saved or warned of, and no tab's work is lost" {
  set_time_limit(240s)
  var rng = random.new(each(1, 2, 3))
  player = new_player()
  tab = player.tab
  var saved = Books { marks: [first_answer, second_answer] }
  for i, marks in saved.marks { player.mark_elsewhere(pineapple(Number(i + 1)), marks) }
  tab.click("Cross out")
  var seen = copy saved, shown = 0, is_full = false
  for step in 0..40 {
    if rng.chance(0.3) { is_full = not is_full }
    tab.set_storage_full(is_full)
    (joint, kind) = (spare_joints[rng.below(2)], rng.below(6))
    match kind {
      0 | 1 => {
        player.press(0, joint)
        seen.marks[shown] = with_cross_toggled(seen.marks[shown], joint)
      }
      2 => {
        for _ in 0..2 { tab.press("o") }
        seen.finish(shown + 1)
      }
      3 => {
        shown = 1 - shown
        tab.visit("/#pineapple-{shown + 1}")
      }
      4 => {
        i = rng.below(2)
        saved.marks[i] = with_cross_toggled(saved.marks[i], joint)
        seen.marks[i] = saved.marks[i]
        is_heard = i == shown or rng.chance(0.5)
        player.mark_elsewhere(pineapple(Number(i + 1)), saved.marks[i], is_heard: is_heard)
      }
      else => {
        player.finish_elsewhere(pineapple(Number(10 + step)), is_heard: rng.chance(0.5))
        saved.finish(10 + step)
        seen.finish(10 + step)
      }
    }

    if kind <= 3 and not is_full { saved = copy seen }
    if kind <= 2 { expect is_warned(player) == is_full }
    if is_warned(player) { tab.click("Dismiss") }
    expect books_of(player.saved()) == saved and player.drawn(0) == seen.marks[shown][..7]
  }
}
