// Hints on the page. hints.tests has the rule that finds them.
import test_tabs { TestColor, css, role, wait }
import ./playing { Player, first_answer, new_player, no_marks, pineapple, save_with, still }

with test_tabs

test "a hint shows its spots and says why, and marks them as one step" {
  player = new_player()
  player.tab.click("Hint")
  expect player.status().starts_with("The glowing clue's pocket has to be 1 cell long,")
  expect player.status().ends_with("Every way to do that needs glue at the red rings.")
  expect player.color(0, 5.0 - 13.0 / 60.0) == (209, 20, 60) and player.drawn(0) == "......."
  player.tab.click("Mark it")
  expect player.drawn(0) == "....oo."
  player.tab.press("h")
  expect player.status().ends_with("needs glue at the red ring and leaves the red crosses dry.")
  expect player.color(1, 2.0) == (209, 20, 60)
  player.tab.press("h")
  expect player.drawn(1) == "xxo...."
  player.tab.click("Undo")
  expect player.drawn(0) == "....oo." and player.drawn(1) == "......."
}

test "a hint goes when the marks change, and then points out a mistake" {
  player = new_player()
  player.tab.click("Hint")
  player.press(2, 1)
  player.tab.click("Hint")
  expect player.status() == "The ringed glue doesn't belong."
  player.tab.click("Remove it")
  expect player.drawn(2) == "......."
}

test "a hint doesn't outlast its marks or its puzzle" {
  player = new_player()
  player.press(0, 2)
  player.tab.click("Hint")
  expect player.tab.is_visible("Mark it")
  match each("undo", "clear", "ornament", "new puzzle", "other tab") {
    "undo" => player.tab.click("Undo")
    "clear" => player.clear()
    "ornament" => player.tab.click(role(:tab, "Strawberry"))
    "new puzzle" => player.tab.click("New puzzle")
    else => player.mark_elsewhere(pineapple(1), no_marks)
  }

  player.tab.click("Hint")
  for gap in 0..4 { expect not player.drawn(gap).has('o') }
}

test "a hint points out a wrong cross, and says when all the glue is there" {
  player = new_player(saved: save_with(".o..oo. ..oo... .o...o. ...x..o"), device: still)
  player.tab.click("Hint")
  expect player.status() == "The ringed spot shouldn't be crossed out."
  expect player.color(3, 4.0 - 13.0 / 60.0) == (209, 20, 60)
  player.tab.click("Remove it")
  expect player.drawn(3) == "......o"
  player.press(3, 4)
  player.tab.click("Hint")
  expect player.status() == "That's all the glue. Fan it open!"
}

test "a hint folds a finished ornament shut, and leaves it hanging" {
  player = new_player()
  player.glue(first_answer)
  player.tab.click("Fan it open")
  wait(1s)
  player.tab.press("h")
  expect player.status() == "That's all the glue. Fan it open!"
  expect player.tab.attribute(css("#stage"), "aria-label") == "Pineapple, folded shut"
  expect player.tab.texts(css(".actions button")) == ["Hint", "Fan it open"]
  expect player.hung() == first_answer
}

// Reads a hint's red rings as "o", and its red crosses as "x". A diamond may cover a ring's side.
fn hinted(player: Player, gap: Int) -> Text {
  var text = ""
  for joint in 1..8 {
    if is_red(player, gap, F64(joint), 0.0) {
      text.add("x")
    } else {
      text.add(if is_red(player, gap, F64(joint), 13.0) { "o" } else { "." })
    }
  }

  text
}

fn is_red(player: Player, gap: Int, across: F64, up: F64) -> Bool {
  color_above(player, gap, across, up) == TestColor { r: 209, g: 20, b: 60, a: 255 }
}

fn color_above(player: Player, gap: Int, across: F64, up: F64) -> TestColor {
  (x, y) = player.place(gap, across)
  player.tab.color_at(css("#board"), x, y - up * x / (8.0 + 60.0 * across))
}

// The color just above each cell's clue, in reading order.
fn above_clues(player: Player) -> List<TestColor> {
  List.filled_by(32, i => color_above(player, i / 8, F64(i % 8) + 0.5, 26.0))
}

test "a step lights just its own clue, and points at just the marks that it adds" {
  set_time_limit(120s)
  player = new_player(saved: save_with("....oo. ....... ....... ......."), device: still)
  unlit = above_clues(player)
  player.tab.click("Hint")
  expect player.status().starts_with("The glowing clue's pocket has to be 3 cells long,")
  expect [0, 1, 2, 3].map(gap => hinted(player, gap)).join(" ") == "....... xxo.... ....... ......."
  lit = above_clues(player)
  expect List.filled_by(32, i => i).filter(i => lit[i] != unlit[i]).map(i => (i / 8, i % 8))
    == [(1, 0)]
}
