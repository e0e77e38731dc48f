import test_tabs { TestColor, css, role }
import ./links { PuzzleId }
import ./playing {
  Player, first_answer, magnified, new_player, no_marks, one_slip, pause, pineapple, save_with,
  second_answer, still,
}
import ./tracing { Picture, on_garland }

with test_tabs

fn is_first_drawn_open(player: Player) -> Bool {
  miniature = css("[role=tab]:first-child canvas")
  box = player.tab.bounding_box(miniature)
  player.tab.color_at(miniature, 0.35 * box.width, 0.6 * box.height).a > 200
}

test "only a sound ornament is hung, and it stays through a new puzzle and a reload" {
  set_time_limit(120s)
  player = new_player()
  player.glue(one_slip)
  player.tab.click("Fan it open")
  expect not is_first_drawn_open(player)
  player.clear()
  player.glue(first_answer)
  player.tab.click("Fan it open")
  expect is_first_drawn_open(player) and player.tab.is_visible("Next: Strawberry")
  player.tab.click("New puzzle")
  player.tab.reload()
  expect player.heading() == "Pineapple No. 2" and player.drawn(0) == "......."
  expect is_first_drawn_open(player)
}

test "each ornament keeps its own marks, and undo doesn't cross between them" {
  player = new_player()
  player.press(0, 2)
  player.tab.click(role(:tab, "Strawberry"))
  expect player.drawn(0) == "......." and player.tab.is_disabled("Undo")
  player.press(4, 7)
  player.tab.reload()
  expect player.heading() == "Strawberry No. 1" and player.drawn(4) == "......o"
  player.tab.click(role(:tab, "Pineapple"))
  expect player.drawn(0) == ".o....."
}

test "presses reach the corners of the largest board" {
  player = Player { tab: new_player().tab, cells: 12 }
  player.tab.click(role(:tab, "Queen pineapple"))
  player.press(0, 1)
  player.press(7, 11)
  expect player.drawn(0) == "o.........." and player.drawn(7) == "..........o"
}

test "New puzzle doesn't ask, keeps the marks, and skips puzzles that are marked or finished" {
  set_time_limit(120s)
  player = new_player()
  player.press(0, 2)
  is_heard = each(true, false)
  player.mark_elsewhere(pineapple(2), one_slip, is_heard: is_heard)
  player.finish_elsewhere(pineapple(3), is_heard: is_heard)
  player.tab.click("New puzzle")
  expect player.heading() == "Pineapple No. 4" and player.tab.is_disabled("Undo")
  expect player.board() == no_marks and player.saved_marks(pineapple(1)).starts_with(".o..... ")
}

test "another ornament comes up at the puzzle that any tab visited last" {
  player = new_player()
  player.mark_elsewhere(PuzzleId { ornament: :bell, number: 12 }, "", is_heard: each(true, false))
  player.tab.click("New puzzle")
  for (ornament, number) in [("Bell", 12), ("Lantern", 1), ("Pineapple", 2)] {
    player.tab.click(role(:tab, ornament))
    expect player.heading() == "{ornament} No. {number}"
  }
}

test "the whole garland can be finished by following Next" {
  set_time_limit(120s)
  player = new_player()
  tab = player.tab
  for ornament in Ornament.all {
    player.mark_elsewhere(PuzzleId { ornament, number: 1 }, ornament.puzzle(1).answer.written())
  }

  for ornament in Ornament.all {
    if ornament != :pineapple { tab.click("Next: {ornament.title}") }
    pause()
    tab.click("Fan it open")
    pause()
  }

  expect tab.has_text(css("#status"), "The whole garland is up!")
  tab.click("Make another")
  expect player.heading() == "Queen pineapple No. 2"
}

test "two tabs share their marks, and neither can undo the other's" {
  (one, other) = (new_player(), new_player())
  one.press(0, 2)
  other.press(0, 5)
  expect one.drawn(0) == ".o..o.." and one.tab.is_disabled("Undo")
}

test "saved marks that don't fit are ignored" {
  marks = each("o. .o", "o...... o...... ....... .......", "nonsense")
  player = new_player(saved: save_with(marks, on: pineapple(7)), device: still)
  expect player.heading() == "Pineapple No. 7" and player.drawn(0) == "......."
}

test "it can still be played when nothing can be saved" {
  player = new_player()
  player.tab.set_storage_full(true)
  player.glue(".o..o..")
  expect player.drawn(0) == ".o..o.."
}

// The puzzles are pinned in native code, but the page sets them in JavaScript.
test "the page gives a saved number the clues that are pinned for it" {
  set_time_limit(120s)
  ornament = each(Ornament.all)
  number = u32.max_value()
  var expected = List.filled_by(ornament.gaps, gap => "Gap {gap + 1} has {ornament.cells} cells.")
  for clue in ornament.puzzle(number).clues {
    expected[clue.gap].add(" Cell {clue.cell + 1}: {clue.what.name} {clue.number}.")
  }

  saved = save_with("", on: PuzzleId { ornament, number })
  expect new_player(saved: saved, device: still).tab.texts(css("#gaps li")) == expected
}

test "each ornament hangs with the glue that finished it, though its board is blank" {
  set_time_limit(120s)
  player = new_player(device: magnified(5.0))
  for ornament in Ornament.all {
    player.finish_elsewhere(PuzzleId { ornament, number: 2 })
    (picture, hung) = (on_garland(player, ornament: ornament), ornament.puzzle(2).answer.written())
    expect picture.is_made_from(hung) and not picture.is_made_from(hung.replace("o", "."))
  }
}

// A line down the edges of the first ornament's sheets, where they lie when it's folded.
fn folded_edges(picture: Picture) -> List<TestColor> {
  List.filled_by(20, i => picture.tab.color_at(picture.canvas, 38.0, 36.0 + 1.7 * F64(i)))
}

// Its sheets are too close together to trace, so this compares two puzzles.
test "an unfinished ornament on the garland looks the same whatever its answer is" {
  set_time_limit(120s)
  player = new_player(device: magnified(5.0))
  first = folded_edges(on_garland(player))
  player.tab.click("New puzzle")
  player.tab.reload()
  expect player.heading() == "Pineapple No. 2" and first.all(pixel => pixel.a == 255)
  expect folded_edges(on_garland(player)) == first
}

test "a hung ornament is replaced by the next sound one, and not by a flawed one" {
  set_time_limit(120s)
  marks = each(second_answer, one_slip)
  saved = save_with(marks, on: pineapple(2), finished: [pineapple(1)])
  player = new_player(saved: saved, device: magnified(5.0))
  expect on_garland(player).is_made_from(first_answer)
  player.tab.click("Fan it open")
  picture = on_garland(player)
  expect picture.is_made_from(marks) == (marks == second_answer)
  expect picture.is_made_from(first_answer) == (marks == one_slip)
}

test "a tab that missed another's saves doesn't take its finished ornament down" {
  player = new_player()
  player.finish_elsewhere(pineapple(each(1, 2)), is_heard: false)
  if each(true, false) { player.press(0, 2) } else { player.tab.click("New puzzle") }
  player.tab.reload()
  expect is_first_drawn_open(player)
}
