// What the board draws, and marking it by mouse and keys.
import test_tabs { css, role, wait }
import ./clues { Fault, faults, one_per_pocket }
import ./digits { read_digit }
import ./honeycomb { sheets_of, steps_per_cell, warped }
import ./ornaments { Ornament }
import ./playing {
  Player, first_answer, magnified, new_player, no_marks, one_slip, save_with, still,
}
import ./samples { clues_written, stack_of }

with test_tabs

test "each clue is drawn in its own cell, on a tag or a diamond by its kind" {
  player = new_player()
  var drawn = List<Text>()
  for gap in 0..4 {
    for cell in 0..8 {
      beside_digit = player.color(gap, F64(cell) + 0.3)
      if beside_digit == (255, 250, 240) { drawn.push("{gap} {cell} length") }
      if beside_digit == (20, 83, 79) { drawn.push("{gap} {cell} neighbors") }
    }
  }

  expect drawn == Ornament.pineapple.puzzle(1).clues.map(it => "{it.gap} {it.cell} {it.what.name}")
}

// How dark each point of a small grid is, over the digit on a light tag.
fn digit_in(player: Player, gap: Int, cell: Int) -> List<Int> {
  (x, y) = player.place(gap, F64(cell) + 0.5)
  List.filled_by(35, i => {
    (right, down) = (3.0 * F64(i % 5 - 2), 3.0 * F64(i / 5 - 3))
    255 - player.tab.color_at(css("#board"), x + right, y + down).r
  })
}

fn difference(a: [Int], b: [Int]) -> Int { List.filled_by(a.size, i => (a[i] - b[i]).abs()).sum() }

// Fonts differ between machines, so digits are compared with each other. The tests below that read
// them need a sharper screen, so only this one sees them on an ordinary one.
test "clues look alike if they have the same number, wherever they are" {
  set_time_limit(120s)
  player = new_player()
  (three, other_three) = (digit_in(player, 0, 2), digit_in(player, 3, 6))
  (four, other_four) = (digit_in(player, 2, 2), digit_in(player, 3, 1))
  expect difference(three, other_three) < difference(three, four)
  expect difference(four, other_four) < difference(other_three, other_four)
}

// Reads every clue from the pixels, and writes them as `clues_written` does.
fn read_clues(player: Player, gaps: Int) -> Text {
  rows =
    List.filled_by(gaps, gap => List.filled_by(player.cells, cell => read_clue(player, gap, cell)))
  rows.map(row => row.join("")).join(" ")
}

fn read_clue(player: Player, gap: Int, cell: Int) -> Text {
  beside_digit = player.color(gap, F64(cell) + 0.3)
  is_diamond = beside_digit == (20, 83, 79)
  if not is_diamond and beside_digit != (255, 250, 240) { return "." }
  (x, y) = player.place(gap, F64(cell) + 0.5)
  unit = (player.place(gap, F64(cell) + 1.5).0 - x) / 60.0
  inked = List.filled_by(17, down => List.filled_by(14, right => {
    pixel = player.tab.color_at(
      css("#board"),
      x + (F64(right) - 6.5) * unit,
      y + (F64(down) - 8.5) * unit,
    )
    (pixel.r > 140) == is_diamond
  }))

  digit = read_digit(inked) else return "?"
  if is_diamond { "<{digit}>" } else { "[{digit}]" }
}

test "the first puzzle's numbers can be read from the board" {
  set_time_limit(120s)
  expect read_clues(new_player(device: magnified(3.0)), 4)
    == "..[3]..[1].. [3].<4><2>[4]<5>.. ..[4]...[2]<3> .[4]....[3]."
}

// Between them these have every length, and counts of neighbors from 1 to 5, and 7.
test "the numbers of other puzzles can be read from the board" {
  set_time_limit(120s)
  number = u32(each(231, 240))
  player = new_player(address: "/#lantern-{number}", device: magnified(3.0), cells: 10)
  expect read_clues(player, 5) == clues_written(Ornament.lantern.puzzle(number))
}

test "an 8, which is rare, can be read from the board" {
  set_time_limit(120s)
  eight = Ornament.bell.puzzle(73).clues.first_where(it => it.number == 8) else panic("it has one")
  player = new_player(address: "/#bell-73", device: magnified(3.0), cells: 10)
  expect read_clue(player, eight.gap, eight.cell) == "<8>"
}

test "a press glues a spot, a second lifts it, and the other button or tool crosses out" {
  player = new_player()
  player.glue("o.o...o")
  player.press(0, 3)
  player.point(0, 4.0)
  player.tab.right_click(css("#board"))
  player.tab.click("Cross out")
  player.press(0, 5)
  expect player.drawn(0) == "o..xx.o"
}

test "presses reach the corners of the largest board" {
  player = Player { tab: new_player().tab, cells: 12 }
  player.tab.click(role(:tab, "Queen pineapple"))
  player.press(0, 1)
  player.press(7, 11)
  expect player.drawn(0) == "o.........." and player.drawn(7) == "..........o"
}

test "glue below glue is refused, and the page says why" {
  player = new_player()
  player.glue(".o..... .o.....")
  expect player.drawn(1) == "......."
  expect player.status() == "Glue never sits directly above or below other glue."
  expect player.color(0, 2.0 - 13.0 / 60.0) == (209, 20, 60)
  player.tab.click("Undo")
  expect player.drawn(0) == "......." and player.status().starts_with("Press a dot")
}

test "a drag is one step to undo and redo, and so is clearing" {
  player = new_player()
  player.press(2, 3)
  player.point(2, 2.0)
  player.tab.pointer_down()
  player.point(3, 5.0)
  player.tab.pointer_up()
  expect player.drawn(2) == ".xoxx.." and player.drawn(3) == "......."
  player.tab.press("ctrl+z")
  expect player.drawn(2) == "..o...."
  player.tab.click("Redo")
  player.clear()
  expect player.drawn(2) == "......."
  player.tab.click("Undo")
  expect player.drawn(2) == ".xoxx.."
}

test "a drag that comes back to its start, or goes straight down, leaves the glue alone" {
  set_time_limit(120s)
  player = new_player()
  player.press(0, 2)
  player.point(0, 2.0)
  player.tab.pointer_down()
  for across in [5.0, 2.0] { player.point(0, across) }
  player.tab.pointer_up()
  player.point(1, 6.0)
  player.tab.pointer_down()
  player.point(3, 6.0)
  player.tab.pointer_up()
  expect (player.drawn(0), player.drawn(1)) == (".o.....", ".....x.")
}

test "a touch that's interrupted leaves no mark" {
  player = new_player()
  (x, y) = player.place(1, 3.0)
  player.tab.finger_down(css("#board"), x, y)
  expect player.drawn(1) == "..o...."
  player.tab.cancel_touch()
  expect player.drawn(1) == "......." and player.tab.is_disabled("Undo")
}

test "Escape drops a drag that's under way" {
  player = new_player()
  player.point(0, 2.0)
  player.tab.pointer_down()
  player.point(0, 5.0)
  expect player.drawn(0) == ".xxxx.."
  player.tab.press("escape")
  player.tab.pointer_up()
  expect player.board() == no_marks and player.tab.is_disabled("Undo")
}

test "the keys move and mark, and stop at the edge" {
  player = new_player()
  player.tab.focus(css("#board"))
  for key in ["down", "left", "down", "x", "right", "right", "space"] { player.tab.press(key) }
  expect player.drawn(1) == "x.o...."
  expect player.tab.texts(css("#cursor")) == ["Gap 2, after cell 3: glue."]
}

test "the first key only shows the cursor, up goes up, and the keys can redo" {
  player = new_player()
  player.tab.focus(css("#board"))
  player.tab.press("space")
  expect player.drawn(0) == "......."
  for key in ["down", "down", "up", "enter", "ctrl+z"] { player.tab.press(key) }
  expect player.drawn(1) == "......."
  player.tab.press("ctrl+shift+z")
  expect player.drawn(1) == "o......"
}

test "pointing at a pocket measures it" {
  player = new_player()
  player.glue(".o.o... o...o.. ..o..o.")
  player.point(1, 2.5)
  expect player.tab.texts(css("#readout")) == ["This pocket is 4 cells long and borders 5 pockets."]
  player.point(0, 2.5)
  expect player.tab.texts(css("#readout")) == ["This pocket is 2 cells long and borders 1 pocket."]
}

test "the measure goes when the mouse leaves the board" {
  player = new_player()
  player.press(0, 2)
  player.point(0, 3.5)
  expect player.tab.texts(css("#readout")) == ["This pocket is 6 cells long and borders 1 pocket."]
  player.tab.hover(css("h1"))
  expect player.readout() == ""
}

test "pointing at a gaping pocket doesn't give the measures of the one that it has pushed aside" {
  player = new_player(saved: save_with(one_slip), device: still)
  player.tab.click("Fan it open")
  wait(1s)
  expect player.color(2, 1.2) == (225, 164, 208)
  player.point(2, 1.2)
  expect player.readout() == ""
}

test "pointing at a pocket tints just the pockets that border it" {
  player = new_player()
  player.glue(".o.o... o...o.. ..o..o.")
  player.point(1, 6.5)
  expect player.greenness(0) == "....gggg" and player.greenness(2) == "...ggggg"
  expect player.greenness(3) == "........"
}

test "a pocket is measured just when it's lit, by the pointer or the keys, shut or open" {
  set_time_limit(120s)
  player = new_player(saved: save_with(each(first_answer, one_slip)), device: still)
  for is_open in [false, true, false] {
    for is_by_keys in [false, true] {
      if is_by_keys { player.tab.press_in(css("#board"), "right") } else { player.point(1, 4.5) }
      wait(1s)
      is_lit = player.greenness(2).has('g')
      is_measured = player.readout() != ""
      expect (is_lit, is_measured) == (not is_open, not is_open)
    }

    player.tab.press("o")
  }
}

test "each gap is also given in words" {
  player = new_player()
  player.glue("....... ....... .o...o.")
  expect player.tab.texts(css("#gaps li"))[2]
    == "Gap 3 has 8 cells. Cell 3: length 4. Cell 7: length 2. Cell 8: neighbors 3. Glue after cell 2. Glue after cell 6."
}

// A sheet is brown, or the color of a fault, or is hidden under glue.
const sheet_colors = [(159, 102, 29), (176, 23, 155), (31, 111, 229), (168, 72, 13)]

// Whether the sheets cross every joint at the heights that this glue would give them.
fn has_sheets_of(player: Player, marks: Str, stretch: F64, flawed: [Fault]) -> Bool {
  scale = player.tab.bounding_box(css("#board")).width / 496.0
  warped(sheets_of(stack_of(marks), stretch), flawed, stretch).all(heights => {
    [1, 2, 3, 4, 5, 6, 7].all(joint => {
      (x, y) = (8.0 + 60.0 * F64(joint), 8.0 + 64.0 * heights[joint * steps_per_cell])
      pixel = player.tab.color_at(css("#board"), x * scale, y * scale)
      sheet_colors.has((pixel.r, pixel.g, pixel.b))
    })
  })
}

test "the board's sheets follow the marks and not the answer, whether shut or open" {
  set_time_limit(120s)
  marks = each(no_marks, one_slip)
  player = new_player(saved: save_with(marks), device: magnified(2.0))
  expect has_sheets_of(player, marks, 0.0, []) and not has_sheets_of(player, first_answer, 0.0, [])
  player.tab.click("Fan it open")
  wait(1s)
  flawed = one_per_pocket(faults(stack_of(marks), Ornament.pineapple.puzzle(1).clues))
  expect has_sheets_of(player, marks, 1.0, flawed)
  expect not has_sheets_of(player, first_answer, 1.0, flawed)
}
