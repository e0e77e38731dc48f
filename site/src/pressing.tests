// Presses that mustn't act: the second half of a double one, and a touch on a gliding page.
import math { tau }
import random { Rng }
import test_tabs { BoundingBox, css, role, wait }
import ./drawing { Point }
import ./links { Number }
import ./playing {
  Device, Player, finished_sentence, first_answer, new_player, no_marks, pause, phone, pineapple,
  second_answer, still, third_answer, with_two_finished,
}
import ./shelf { Shelf }

with test_tabs

type Pointer = mouse | finger

// Points are measured from the corner of the window, so they stay put when the page scrolls.
fn middle_of(box: BoundingBox) -> Point {
  Point { x: box.x + box.width / 2.0, y: box.y + box.height / 2.0 }
}

fn middle(player: Player, target: Str) -> Point { middle_of(player.tab.bounding_box(target)) }

fn spot(player: Player, gap: Int, joint: Int) -> Point {
  (box, (x, y)) = (player.tab.bounding_box(css("#board")), player.place(gap, F64(joint)))
  Point { x: box.x + x, y: box.y + y }
}

// A step needs an element to measure from, and can't use one that's behind a dialog.
fn in_front(player: Player, at: Point) -> (Text, F64, F64) {
  front = css(if player.tab.count(css("dialog[open]")) > 0 { "dialog[open]" } else { "html" })
  box = player.tab.bounding_box(front)
  (front, at.x - box.x, at.y - box.y)
}

fn Pointer.land(self, player: Player, at: Point) {
  (front, x, y) = in_front(player, at)
  if self == :finger { return player.tab.finger_down(front, x, y) }
  player.tab.point_at(front, x, y)
  player.tab.pointer_down()
}

fn Pointer.slide(self, player: Player, to: Point) {
  (front, x, y) = in_front(player, to)
  if self == :finger {
    player.tab.finger_move(front, x, y)
  } else {
    player.tab.point_at(front, x, y)
  }
}

fn Pointer.lift(self, player: Player) {
  if self == :finger { player.tab.finger_up() } else { player.tab.pointer_up() }
}

fn Pointer.press(self, player: Player, at: Point) {
  @land(player, at)
  @lift(player)
}

fn Pointer.double_press(self, player: Player, at: Point, apart: Duration = 150ms) {
  @press(player, at)
  wait(apart)
  @press(player, at)
  wait(1s)
}

test "a double click in the book doesn't press what was behind it" {
  set_time_limit(120s)
  player = with_two_finished()
  tab = player.tab
  player.glue(third_answer)
  for control in ["New puzzle", "Book"] { tab.click(control) }
  entry = tab.bounding_box("No. 3, started")
  words = Point { x: entry.x + entry.width / 2.0, y: entry.y + entry.height - 8.0 }
  Pointer.mouse.double_press(player, words)
  expect player.board() == third_answer and player.saved_marks(pineapple(3)) == third_answer

  tab.click("Book")
  Pointer.mouse.double_press(player, middle(player, "No. 1, finished"))
  expect player.heading() == "Pineapple No. 1" and player.status() == finished_sentence

  tab.click("Book")
  tab.type("Go to No.", "9")
  Pointer.mouse.double_press(player, middle(player, "Go"))
  expect player.heading() == "Pineapple No. 9" and player.board() == no_marks
  expect player.book()[0] == "2 finished, 1 started"

  tab.visit("/#pineapple-1")
  tab.click("Book")
  Pointer.mouse.double_press(player, middle(player, "Close the book"))
  expect tab.is_visible("Fan it open") and player.hung() == second_answer
}

test "a double tap on Keep working keeps all the glue" {
  set_time_limit(120s)
  player = new_player(address: "/#pineapple-3", device: phone)
  player.glue(third_answer)
  player.tab.tap("Clear the marks")
  Pointer.finger.double_press(player, middle(player, "Keep working"))
  expect player.board() == third_answer
}

test "a double tap on Clear them leaves a blank board, and one step to undo" {
  set_time_limit(120s)
  player = new_player(device: phone)
  player.glue(first_answer)
  player.tab.tap("Clear the marks")
  Pointer.finger.double_press(player, middle(player, "Clear them"))
  expect player.board() == no_marks
  player.tab.tap("Undo")
  expect player.board() == first_answer
}

test "a double tap on Got it leaves the garland alone" {
  set_time_limit(120s)
  player = with_two_finished(device: phone)
  player.tab.visit("/#pineapple-1")
  player.tab.tap("How to play")
  player.tab.focus("Got it")
  Pointer.finger.double_press(player, middle(player, "Got it"))
  expect player.tab.is_visible("Fan it open") and player.hung() == second_answer
}

test "a double click on Fan it open doesn't skip past the finished ornament" {
  player = new_player()
  player.glue(first_answer)
  player.tab.double_click("Fan it open")
  expect player.status() == finished_sentence
}

test "a double tap on Fan it open leaves the finished ornament open" {
  set_time_limit(120s)
  player = new_player(device: Device { ..phone, is_still: each(true, false) })
  player.glue(first_answer)
  button = middle(player, "Fan it open")
  Pointer.finger.double_press(player, button, apart: each(80ms, 150ms, 250ms))
  expect player.status() == finished_sentence
}

test "a double tap on Next leaves the next puzzle blank" {
  set_time_limit(120s)
  player = new_player(device: Device { ..phone, width: 820, height: 1180 })
  player.glue(first_answer)
  player.tab.tap("Fan it open")
  wait(1s)
  Pointer.finger.double_press(player, middle(player, "Next: Strawberry"))
  expect player.heading() == "Strawberry No. 1" and player.book() == ["0 finished, 0 started"]
}

test "a double click on a look only folds it" {
  set_time_limit(120s)
  player = with_two_finished()
  player.pick("No. 1, finished")
  wait(1s)
  Pointer.mouse.double_press(player, each(middle(player, css("#stage")), spot(player, 0, 2)))
  expect player.tab.is_visible("Fan it open") and player.board() == first_answer
  expect player.hung() == second_answer
}

test "other quick presses all count" {
  set_time_limit(120s)
  player = with_two_finished()
  for joint in [1, 3, 5] {
    player.press(0, joint)
    wait(150ms)
  }

  expect player.drawn(0) == "o.o.o.."
  Pointer.mouse.double_press(player, middle(player, "Undo"))
  expect player.drawn(0) == "o......"
  Pointer.mouse.double_press(player, spot(player, 0, 7))
  for marks in ["o......", "o.....o"] {
    expect player.drawn(0) == marks
    player.tab.click("Undo")
  }

  for control in ["Clear the marks", "Keep working"] { player.tab.click(control) }
  wait(150ms)
  player.press(0, 1)
  expect player.board() == no_marks

  pause()
  for control in ["Undo", "Clear the marks"] { player.tab.click(control) }
  button = middle(player, "Keep working")
  Pointer.mouse.double_press(player, button, apart: 600ms)
  expect player.board().bytes.count(letter => letter == 'o') == 2
}

// No. 1 is finished and No. 2's glue hangs. No. 3 is on show, with its right glue still unopened.
fn about_to_finish(pointer: Pointer) -> Player {
  player = if pointer == :finger {
    new_player(address: "/#pineapple-3", device: phone)
  } else {
    new_player(device: still)
  }

  for number in [1, 2] { player.finish_elsewhere(pineapple(Number(number))) }
  player.mark_elsewhere(pineapple(3), third_answer)
  player.tab.visit("/#pineapple-3")
  player
}

// All that a press can change. A mouse also measures the pocket under it, just by being there.
fn Pointer.effects(self, player: Player) -> (List<Text>, (List<Text>, Bool, Bool), Shelf, F64) {
  measure = if self == :finger { "#readout, " } else { "" }
  shown = player.tab.texts(css("{measure}h2, #gaps, [aria-pressed=true], button:focus"))
  (shown, player.unsaved_state(), player.saved(), player.tab.bounding_box(css("html")).y)
}

// Presses once, and then taps, drags each way and holds, all soon after and near by. The time stays
// clear of the limit, since the page allows for the real milliseconds that a press took to reach
// it.
fn Pointer.expect_no_second_press(self, player: Player, at: Point, edit rng: Rng) {
  pause()
  @press(player, at)
  wait(Duration.from_ms(rng.below(300)))
  once = @effects(player)
  across = if at.x > 150.0 { -90.0 } else { 90.0 }
  along = if at.y > 150.0 { -90.0 } else { 90.0 }
  for (right, down, time) in [(0.0, 0.0, 0s), (across, 0.0, 0s), (0.0, along, 0s), (0.0, 0.0, 1s)] {
    (reach, angle) = (29.0 * rng.float(), tau * rng.float())
    near = Point { x: at.x + reach * angle.cos(), y: at.y + reach * angle.sin() }
    @land(player, near)
    @slide(player, Point { x: near.x + right, y: near.y + down })
    wait(time)
    @lift(player)
    expect @effects(player) == once
  }
}

// This finds each dialog's buttons for itself, so it covers any that's added.
test "however a press shuts a dialog, no tap, drag or hold just after it does anything" {
  set_time_limit(240s)
  pointer = each(Pointer.all)
  player = about_to_finish(pointer)
  tab = player.tab
  var rng = random.new(Int(pointer))
  for opener in ["How to play", "Book", "Clear the marks"] {
    tab.click(opener)
    for i in 0..tab.count(css("dialog[open] button")) {
      if tab.count(css("dialog[open]")) == 0 { tab.click(opener) }
      if opener == "Book" { tab.type("Go to No.", "3") }
      if opener == "How to play" { tab.focus("Got it") }
      box = tab.bounding_boxes(css("dialog[open] button"))[i]
      pointer.expect_no_second_press(player, middle_of(box), edit rng)
      expect tab.count(css("dialog[open]")) == 0
    }
  }

  // A press outside the book shuts it too.
  tab.click("Book")
  pointer.expect_no_second_press(player, middle(player, "Copy link"), edit rng)
  expect tab.count(css("dialog[open]")) == 0
}

test "however a press finishes a puzzle, ends a look or moves on, none just after it does anything" {
  set_time_limit(240s)
  pointer = each(Pointer.all)
  player = about_to_finish(pointer)
  player.tab.resize(820, 1400)
  var rng = random.new(Int(pointer))
  for target in ["Fan it open", css("#stage")] {
    if player.status() == finished_sentence { player.tab.press("o") }
    pointer.expect_no_second_press(player, middle(player, target), edit rng)
    expect player.status() == finished_sentence
  }

  pointer.expect_no_second_press(player, middle(player, "Next: Strawberry"), edit rng)
  expect player.heading() == "Strawberry No. 1"
  for target in ["Fold it shut", "New puzzle", css("#board"), css("#stage"), role(:tab, "Bell")] {
    player.tab.visit("/#pineapple-3")
    player.pick("No. 1, finished")
    wait(1s)
    pointer.expect_no_second_press(player, middle(player, target), edit rng)
    expect player.tab.is_visible("Fan it open") and player.hung() == third_answer
  }
}

test "a press counts once it's over half a second or 30 pixels from the first" {
  set_time_limit(120s)
  pointer = each(Pointer.all)
  player = about_to_finish(pointer)
  for (apart, right, down, counts) in [
    (300ms, 21.0, 21.0, false),
    (700ms, 0.0, 0.0, true),
    (0ms, 22.0, 22.0, true),
  ] {
    player.pick("No. 1, finished")
    wait(1s)
    first = middle(player, css("#stage"))
    pointer.press(player, first)
    wait(apart)
    pointer.press(player, Point { x: first.x + right, y: first.y + down })
    expect player.tab.is_visible("Fold it shut") == counts
  }
}

test "a key is never dropped, and holds up no press" {
  set_time_limit(120s)
  player = about_to_finish(:mouse)
  tab = player.tab
  stage = middle(player, css("#stage"))
  for _ in 0..2 { Pointer.mouse.press(player, stage) }
  expect player.status() == finished_sentence
  tab.press_in("Fold it shut", "enter")
  expect tab.is_visible("Fan it open")

  // Each of these keys does what would hold a press up, just after a press at the same point.
  joint = spot(player, 0, 1)
  for keys in ["o,o", "book,escape", "o,next"] {
    Pointer.mouse.press(player, joint)
    tab.press("ctrl+z")
    for key in keys.split(',') {
      match key {
        "book" => tab.press_in("Book", "enter")
        "next" => tab.press_in("Next: Strawberry", "enter")
        else => tab.press(key)
      }
    }

    Pointer.mouse.press(player, joint)
    expect tab.is_enabled("Undo")
    tab.press("ctrl+z")
  }
}

// This finds the buttons and canvases for itself. test/gliding.mjs has a real flick.
test "while the page is moving, no tap, drag or hold on anything acts" {
  set_time_limit(240s)
  player = about_to_finish(:finger)
  tab = player.tab
  tab.resize(390, 1000)
  before = Pointer.finger.effects(player)
  for box in tab.bounding_boxes(css(".worktop button, main canvas")) {
    for (right, time) in [(0.0, 0s), (-90.0, 0s), (0.0, 1s)] {
      for down in [5.0, -5.0] { tab.scroll_by(css(".key"), 0.0, down) }
      at = middle_of(box)
      Pointer.finger.land(player, at)
      Pointer.finger.slide(player, Point { x: max(at.x + right, 1.0), y: at.y })
      wait(time)
      Pointer.finger.lift(player)
      expect Pointer.finger.effects(player) == before
    }
  }
}

test "a touch on a moving page can scroll it, and a mouse or a later touch presses as usual" {
  set_time_limit(120s)
  player = new_player(device: phone)
  tab = player.tab
  tab.set_frame_rate(60)
  tab.scroll_by(css(".key"), 0.0, 5.0)
  start = spot(player, 3, 2)
  Pointer.finger.land(player, start)
  Pointer.finger.slide(player, Point { ..start, y: start.y - 100.0 })
  Pointer.finger.lift(player)
  expect spot(player, 3, 2).y < start.y - 50.0
  Pointer.mouse.press(player, spot(player, 0, 1))
  wait(90ms)
  Pointer.finger.press(player, spot(player, 0, 3))
  wait(40ms)
  Pointer.finger.press(player, spot(player, 0, 5))
  expect player.board() == "o...o.. ....... ....... ......."
}
