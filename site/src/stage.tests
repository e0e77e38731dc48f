// The ornament on the stage: what it's made from, and pulling and spinning it.
import test_tabs { TestColor, becomes_true, css, wait }
import ./clues { faults, one_per_pocket }
import ./links { PuzzleId }
import ./ornaments { Ornament }
import ./playing {
  Player, first_answer, magnified, new_player, no_marks, one_slip, pineapple, save_with, still,
}
import ./samples { stack_of }
import ./tracing { Picture, on_stage }

with test_tabs

fn has_purple(pixels: [TestColor]) -> Bool { pixels.any(it => it.b > it.g and it.r > it.g) }

test "the ornament swings round to fill its outline, and folds back" {
  set_time_limit(120s)
  player = new_player()
  player.glue(first_answer)
  expect player.left_half().all(pixel => pixel.a == 0)
  player.tab.click("Fan it open")
  wait(5s)
  expect player.left_half().all(pixel => pixel.a == 255)
  expect not has_purple(player.left_half(down: 0.2))
  player.tab.click("Fold it shut")
  wait(2s)
  expect player.left_half().all(pixel => pixel.a == 0)
}

test "a gaping pocket shows on the ornament at its own height" {
  player = new_player()
  player.glue(one_slip)
  player.tab.click("Fan it open")
  wait(2s)
  expect has_purple(player.left_half(down: 0.2)) and not has_purple(player.left_half())
}

test "with reduced motion, it opens at once and stays still" {
  player = new_player()
  player.tab.set_reduced_motion(true)
  player.glue(first_answer)
  player.tab.click("Fan it open")
  wait(300ms)
  opened = player.left_half()
  wait(1s)
  expect opened.all(pixel => pixel.a == 255) and player.left_half() == opened
}

test "a short pull springs back, a long one opens it, a spin leaves it open and a tap shuts it" {
  player = new_player()
  player.drag_ornament(300.0, 270.0)
  expect player.tab.is_visible("Fan it open")
  player.drag_ornament(300.0, 120.0)
  expect player.tab.is_visible("Fold it shut")
  player.drag_ornament(120.0, 300.0)
  expect player.tab.is_visible("Fold it shut")
  player.drag_ornament(200.0, 200.0)
  expect player.tab.is_visible("Fan it open")
}

test "an open ornament can be spun from the keyboard" {
  player = new_player(saved: save_with(one_slip), device: still)
  player.tab.press("o")
  wait(1s)
  front = player.left_half()
  player.tab.press("s")
  wait(1s)
  expect player.left_half() != front and player.tab.is_visible("Fold it shut")
}

test "whatever a pointer can do to the ornament, a key can do too" {
  set_time_limit(120s)
  player = new_player(saved: save_with(one_slip), device: still)
  is_by_keys = each(false, true)
  steps = [("o", 300.0, 120.0, true), ("s", 200.0, 170.0, true), ("o", 200.0, 200.0, false)]
  for (key, from, to, is_open) in steps {
    before = player.left_half()
    if is_by_keys { player.tab.press(key) } else { player.drag_ornament(from, to) }
    wait(1s)
    expect player.left_half() != before and player.tab.is_visible("Fold it shut") == is_open
  }
}

test "a pull that's interrupted lets the ornament fall shut" {
  player = new_player()
  player.tab.finger_down(css("#stage"), 330.0, 380.0)
  player.tab.finger_move(css("#stage"), 100.0, 380.0)
  wait(1s)
  expect player.left_half().all(pixel => pixel.a == 255)
  player.tab.cancel_touch()
  wait(2s)
  expect player.left_half().all(pixel => pixel.a == 0)
}

test "a new puzzle comes up shut, and doesn't fold from the last one's fan" {
  set_time_limit(120s)
  player = new_player()
  player.tab.click("Fan it open")
  wait(5s)
  expect player.left_half().all(pixel => pixel.a == 255)
  player.tab.click("New puzzle")
  expect player.left_half().all(pixel => pixel.a == 0)
}

test "Back drops a pull that's under way, so it doesn't finish the puzzle that comes up" {
  set_time_limit(120s)
  player = new_player(saved: save_with(first_answer), device: still)
  player.tab.click("New puzzle")
  player.tab.point_at(css("#stage"), 330.0, 380.0)
  player.tab.pointer_down()
  if each(true, false) { player.tab.point_at(css("#stage"), 200.0, 380.0) }
  player.tab.back()
  if each(true, false) { player.tab.point_at(css("#stage"), 20.0, 380.0) }
  player.tab.pointer_up()
  expect player.tab.is_visible("Fan it open") and not player.saved().is_finished(pineapple(1))
  player.drag_ornament(300.0, 120.0)
  expect player.saved().is_finished(pineapple(1))
}

test "confetti falls beside a finished ornament, but not a flawed one" {
  set_time_limit(120s)
  player = new_player()
  marks = each(first_answer, one_slip)
  player.glue(marks)
  player.tab.click("Fan it open")
  wait(2s)
  expect player.has_confetti() == (marks == first_answer)
}

test "on a phone, a finished ornament is brought into sight" {
  player = new_player()
  player.tab.resize(390, 800)
  player.glue(first_answer)
  expect player.tab.bounding_box(css("#stage")).y > 600.0
  player.tab.click("Fan it open")
  expect becomes_true(10s, () => player.tab.bounding_box(css("#stage")).y < 330.0)
}

test "the ornament takes up the player's glue as it's marked, and ignores crosses" {
  player = new_player()
  blank = folded_edges(player)
  player.point(1, 3.0)
  player.tab.right_click(css("#board"))
  expect folded_edges(player) == blank
  player.press(1, 3)
  expect folded_edges(player) != blank
}

fn folded_edges(player: Player) -> List<TestColor> {
  List.filled_by(20, i => player.tab.color_at(css("#stage"), 240.0 + 3.0 * F64(i), 280.0))
}

const wild_guess = "o..o.x. .o...o. xx..... ..o...o"

test "the ornament is made from the marks and not the answer, whether folded, held or open" {
  set_time_limit(120s)
  marks = each(no_marks, wild_guess, one_slip)
  player = new_player(saved: save_with(marks, finished: [pineapple(1)]), device: magnified(3.0))
  folded = on_stage(player, spread: :folded)
  expect folded.is_made_from(marks) and not folded.is_made_from(first_answer)

  player.tab.finger_down(css("#stage"), 330.0, 380.0)
  player.tab.finger_move(css("#stage"), 10.0, 380.0)
  wait(1s)
  fanned = Picture { ..folded, spread: :fanned }
  expect fanned.is_made_from(marks) and not fanned.is_made_from(first_answer)

  player.tab.finger_up()
  wait(1s)
  flawed = one_per_pocket(faults(stack_of(marks), Ornament.pineapple.puzzle(1).clues))
  expect player.tab.is_visible("Fold it shut")
  expect fanned.is_made_from(marks, flawed: flawed)
    and not fanned.is_made_from(first_answer, flawed: flawed)
}

test "every ornament opens with the glue that's marked" {
  set_time_limit(120s)
  ornament = each(Ornament.all)
  marks = ornament.puzzle(1).answer.written()
  saved = save_with(marks, on: PuzzleId { ornament, number: 1 })
  player = new_player(saved: saved, device: magnified(2.0), cells: ornament.cells)
  player.tab.click("Fan it open")
  stage = on_stage(player, ornament: ornament)
  expect stage.is_made_from(marks) and not stage.is_made_from(marks.replace("o", "."))
}

test "just the faulty pockets are tinted on the ornament, each by its flaw" {
  set_time_limit(120s)
  player = new_player(saved: save_with(one_slip), device: magnified(3.0))
  player.tab.click("Fan it open")
  flawed = one_per_pocket(faults(stack_of(one_slip), Ornament.pineapple.puzzle(1).clues))
  expect on_stage(player).tints(one_slip, flawed) == "........ ........ ........ gggggpp."
}
