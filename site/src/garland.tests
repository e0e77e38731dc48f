// What hangs on the garland.
import test_tabs { TestColor, css }
import ./links { PuzzleId }
import ./playing {
  first_answer, magnified, new_player, one_slip, pause, pineapple, save_with, second_answer,
}
import ./tracing { Picture, on_garland }

with test_tabs

test "only a sound ornament is hung, and it stays through a new puzzle and a reload" {
  set_time_limit(120s)
  player = new_player()
  player.glue(one_slip)
  player.tab.click("Fan it open")
  expect not player.is_first_drawn_open()
  player.clear()
  player.glue(first_answer)
  player.tab.click("Fan it open")
  expect player.is_first_drawn_open() and player.tab.is_visible("Next: Strawberry")
  player.tab.click("New puzzle")
  player.tab.reload()
  expect player.heading() == "Pineapple No. 2" and player.drawn(0) == "......."
  expect player.is_first_drawn_open()
}

test "the whole garland can be finished by following Next" {
  set_time_limit(120s)
  player = new_player()
  tab = player.tab
  for ornament in Ornament.all {
    player.mark_elsewhere(PuzzleId { ornament, number: 1 }, ornament.puzzle(1).answer.written())
  }

  for ornament in Ornament.all {
    if ornament != :pineapple { tab.click("Next: {ornament.title}") }
    pause()
    tab.click("Fan it open")
    pause()
  }

  expect tab.has_text(css("#status"), "The whole garland is up!")
  tab.click("Make another")
  expect player.heading() == "Queen pineapple No. 2"
}

test "each ornament hangs with the glue that finished it, though its board is blank" {
  set_time_limit(120s)
  player = new_player(device: magnified(5.0))
  for ornament in Ornament.all {
    player.finish_elsewhere(PuzzleId { ornament, number: 2 })
    (picture, hung) = (on_garland(player, ornament: ornament), ornament.puzzle(2).answer.written())
    expect picture.is_made_from(hung) and not picture.is_made_from(hung.replace("o", "."))
  }
}

// A line down the edges of the first ornament's sheets, where they lie when it's folded.
fn folded_edges(picture: Picture) -> List<TestColor> {
  List.filled_by(20, i => picture.tab.color_at(picture.canvas, 38.0, 36.0 + 1.7 * F64(i)))
}

// Its sheets are too close together to trace, so this compares two puzzles.
test "an unfinished ornament on the garland looks the same whatever its answer is" {
  set_time_limit(120s)
  player = new_player(device: magnified(5.0))
  first = folded_edges(on_garland(player))
  player.tab.click("New puzzle")
  player.tab.reload()
  expect player.heading() == "Pineapple No. 2" and first.all(pixel => pixel.a == 255)
  expect folded_edges(on_garland(player)) == first
}

test "a hung ornament is replaced by the next sound one, and not by a flawed one" {
  set_time_limit(120s)
  marks = each(second_answer, one_slip)
  saved = save_with(marks, on: pineapple(2), finished: [pineapple(1)])
  player = new_player(saved: saved, device: magnified(5.0))
  expect on_garland(player).is_made_from(first_answer)
  player.tab.click("Fan it open")
  picture = on_garland(player)
  expect picture.is_made_from(marks) == (marks == second_answer)
  expect picture.is_made_from(first_answer) == (marks == one_slip)
}
