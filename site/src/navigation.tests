// Moving between puzzles: links, Back and Forward, the garland and New puzzle.
import test_tabs { css, role }
import ./links { Number }
import ./playing { Player, new_player, no_marks, one_slip, one_spot, pineapple }

with test_tabs

const bad_link = "That link doesn't name a puzzle."

fn whereabouts(player: Player) -> (Text, Text) { (player.heading(), player.tab.address()) }

test "Back and Forward retrace the puzzles, and each has its own marks" {
  set_time_limit(120s)
  player = new_player()
  expect player.tab.address() == "/#pineapple-1" and player.status().starts_with("Press a dot")
  player.press(0, 2)
  player.tab.click("New puzzle")
  expect whereabouts(player) == ("Pineapple No. 2", "/#pineapple-2")
  expect player.board() == no_marks and player.tab.is_disabled("Undo")
  player.tab.click("Cross out")
  player.press(3, 1)
  player.tab.click(role(:tab, "Bell"))
  expect whereabouts(player) == ("Bell No. 1", "/#bell-1")
  for _ in 0..2 { player.tab.back() }
  expect whereabouts(player) == ("Pineapple No. 1", "/#pineapple-1") and player.board() == one_spot
  player.tab.forward()
  expect player.board() == "....... ....... ....... x......"
  player.tab.back()
  player.tab.click("New puzzle")
  expect whereabouts(player) == ("Pineapple No. 3", "/#pineapple-3")
}

test "a link shows its puzzle with the reader's own marks" {
  set_time_limit(120s)
  player = new_player(address: "/#bell-12", cells: 10)
  gaps = player.tab.texts(css("#gaps li"))
  expect player.heading() == "Bell No. 12" and gaps.join("").split_text("Cell ").list().size == 21
  expect gaps[0].starts_with("Gap 1 has 10 cells. Cell 1: neighbors 2.")
  player.press(0, 3)
  friend = new_player(address: player.tab.address(), browser: "friend", cells: 10)
  expect friend.heading() == "Bell No. 12" and friend.tab.texts(css("#gaps li")) == gaps
  expect new_player(address: "/#bell-12", cells: 10).drawn(0) == "..o......"
}

test "a link that isn't exact shows the most recently visited puzzle, and says so" {
  set_time_limit(120s)
  first = new_player(address: "/#bell-12", cells: 10)
  first.press(0, 3)
  is_pasted = each(true, false)
  links = "bell-0 bell-012 Bell-12 bell mango-3 bell-4294967296 bell%2D12 %zz"
  for link in links.split(' ') {
    player = if is_pasted { copy first } else { new_player(address: "/#{link}", cells: 10) }
    if is_pasted { player.tab.visit("/#{link}") }
    expect whereabouts(player) == ("Bell No. 12", "/#bell-12")
    expect player.drawn(0) == "..o......" and player.status() == bad_link
  }
}

test "the sentence about a bad link goes with the next mark or puzzle" {
  player = new_player(address: "/#mango-3")
  expect player.status() == bad_link and player.heading() == "Pineapple No. 1"
  if each(true, false) { player.press(0, 2) } else { player.tab.visit("/#bell-12") }
  expect player.status().starts_with("Press a dot")
}

test "with nothing after the #, the puzzle that any tab visited last comes up" {
  player = new_player(address: "/?from=friend#lantern-5")
  player.mark_elsewhere(PuzzleId { ornament: :bell, number: 12 }, "", is_heard: each(true, false))
  player.tab.visit(each("/?from=friend", "/?from=friend#"))
  expect whereabouts(player) == ("Bell No. 12", "/?from=friend#bell-12")
  expect player.status().starts_with("Press a dot")
}

test "each ornament keeps its own marks, and undo doesn't cross between them" {
  player = new_player()
  player.press(0, 2)
  player.tab.click(role(:tab, "Strawberry"))
  expect player.drawn(0) == "......." and player.tab.is_disabled("Undo")
  player.press(4, 7)
  player.tab.reload()
  expect player.heading() == "Strawberry No. 1" and player.drawn(4) == "......o"
  player.tab.click(role(:tab, "Pineapple"))
  expect player.drawn(0) == ".o....."
}

test "another ornament comes up at the puzzle that any tab visited last" {
  player = new_player()
  player.mark_elsewhere(PuzzleId { ornament: :bell, number: 12 }, "", is_heard: each(true, false))
  player.tab.click("New puzzle")
  for (ornament, number) in [("Bell", 12), ("Lantern", 1), ("Pineapple", 2)] {
    player.tab.click(role(:tab, ornament))
    expect player.heading() == "{ornament} No. {number}"
  }
}

test "New puzzle doesn't ask, keeps the marks, and skips puzzles that are marked or finished" {
  set_time_limit(120s)
  player = new_player()
  player.press(0, 2)
  is_heard = each(true, false)
  player.mark_elsewhere(pineapple(2), one_slip, is_heard: is_heard)
  player.finish_elsewhere(pineapple(3), is_heard: is_heard)
  player.tab.click("New puzzle")
  expect player.heading() == "Pineapple No. 4" and player.tab.is_disabled("Undo")
  expect player.board() == no_marks and player.saved_marks(pineapple(1)).starts_with(".o..... ")
}

test "New puzzle wraps round from the last number to the first that's fresh" {
  set_time_limit(120s)
  player = new_player()
  is_first_marked = each(false, true)
  if is_first_marked { player.press(0, 2) }
  player.go_to("4294967295")
  expect player.heading() == "Pineapple No. 4294967295"
  player.tab.click("New puzzle")
  expect player.heading() == "Pineapple No. {if is_first_marked { 2 } else { 1 }}"
}

test "a puzzle comes up shut, with no hint, faults, Undo or Redo" {
  set_time_limit(120s)
  player = new_player()
  player.mark_elsewhere(pineapple(2), one_slip)
  player.mark_elsewhere(pineapple(1), one_slip)
  fresh = player.unsaved_state()
  player.tab.click("Cross out")
  for joint in [1, 2] { player.press(3, joint) }
  for control in ["Undo", "Fan it open"] { player.tab.click(control) }
  if each(true, false) { player.tab.click("Hint") }
  player.tab.visit("/#pineapple-2")
  expect player.unsaved_state() == fresh
  player.tab.back()
  expect player.unsaved_state() == fresh
}

test "Back drops a stroke that's under way, and neither puzzle gets it" {
  set_time_limit(120s)
  player = new_player()
  player.tab.click("New puzzle")
  player.point(0, 2.0)
  player.tab.pointer_down()
  if each(true, false) { player.point(0, 4.0) }
  player.tab.back()
  player.point(0, 5.0)
  player.tab.pointer_up()
  expect player.heading() == "Pineapple No. 1" and player.board() == no_marks
  player.tab.forward()
  expect player.board() == no_marks
}

test "Back or a pasted link drops Clear's question, and neither puzzle loses a mark" {
  set_time_limit(120s)
  player = new_player(address: "/#pineapple-2")
  player.press(0, 2)
  player.tab.visit("/#pineapple-1")
  player.press(0, 2)
  player.tab.click("Clear the marks")
  expect player.tab.is_visible("Clear your marks?")
  if each(true, false) { player.tab.back() } else { player.tab.visit("/#pineapple-2") }
  expect not player.tab.is_visible("Clear your marks?") and player.heading() == "Pineapple No. 2"
  expect [1, 2].all(number => player.saved_marks(pineapple(Number(number))) == one_spot)
  player.clear()
  expect player.board() == no_marks and player.saved_marks(pineapple(1)) == one_spot
}

test "Copy link copies the whole address, which has no marks in it" {
  player = new_player(address: "/?from=friend#bell-11", cells: 10)
  player.tab.click("New puzzle")
  player.press(0, 3)
  player.tab.click("Copy link")
  (scheme, rest) = (player.tab.copied() else "").cut_text("://")
  expect scheme.starts_with("http") and rest?.cut('/').1 == "?from=friend#bell-12"
  expect player.tab.is_visible("Link copied.")
}
