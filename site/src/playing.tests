// Setups and steps for page tests to share. They work out places on the board for themselves.
import json
import test_tabs { BrowserTab, TestColor, css, open_blank_tab, wait }
import ./links { Number, PuzzleId }
import ./shelf { Shelf }

pub const no_marks = "....... ....... ....... ......."
pub const one_spot = ".o..... ....... ....... ......."
pub const two_spots = ".o..o.. ....... ....... ......."

// The glue of the puzzle that the page starts with.
pub const first_answer = ".o..oo. ..oo... .o...o. ...o..o"

pub const second_answer = "..o.o.o ...o.o. .o..o.. ..o..o."
pub const third_answer = "o.o.o.. .o....o ..oo... .o...o."

// The answer, but with the first spot of the last gap one place too far to the right.
pub const one_slip = ".o..oo. ..oo... .o...o. ....o.o"

pub const finished_sentence = "Every pocket holds. Your pineapple is finished."

pub fn pineapple(number: Number) -> PuzzleId { PuzzleId { ornament: :pineapple, number } }

// A save that's on one puzzle, with these marks. Any `finished` puzzles were finished in that
// order.
pub fn save_with(marks: Str, on: PuzzleId = pineapple(1), finished: [PuzzleId] = []) -> Shelf {
  var shelf = Shelf()
  for id in finished {
    puzzle = id.ornament.puzzle(id.number)
    shelf.finish(id, puzzle.answer.written().replace("x", "."), puzzle.clues)
  }

  shelf.visit(on)
  shelf.keep_marks(on, "", marks)
  shelf
}

// Waits until a press in the same place would no longer be the second half of a double one.
pub fn pause() { wait(750ms) }

// A page with the size of the stack that it's showing.
pub data Player { tab: BrowserTab, cells: Int = 8 }

// A device that `is_still` asks for reduced motion, which keeps the pictures still.
pub data Device {
  width: Int = 1280,
  height: Int = 800,
  pixel_ratio: F64 = 1.0,
  has_touch: Bool = false,
  is_still: Bool = false,
}

pub const still = Device { is_still: true }

// The page is taller than this phone, so a finger can scroll it.
pub const phone = Device { width: 390, has_touch: true, is_still: true }

// Fine lines can only be read back from a picture that's still, and has more pixels.
pub fn magnified(pixel_ratio: F64) -> Device { Device { pixel_ratio, is_still: true } }

pub const shelf_key = "paper-pineapple-books"

// A tab that hasn't loaded the page yet. Few frames are enough, and each takes real time to draw.
pub fn blank_player(device: Device = Device {}, browser: Str = "tab", cells: Int = 8) -> Player {
  player = Player { tab: open_blank_tab(browser: browser), cells }
  if device.has_touch { player.tab.add_touch_screen() }
  player.switch_to(device)
  player.tab.set_frame_rate(4)
  player
}

fn Player.switch_to(self, device: Device) {
  @tab.resize(device.width, device.height, pixel_ratio: device.pixel_ratio)
  @tab.set_reduced_motion(device.is_still)
}

pub fn new_player(
  address: Str = "/",
  saved: Shelf? = none,
  device: Device = Device {},
  browser: Str = "tab",
  cells: Int = 8,
) -> Player {
  player = blank_player(device: device, browser: browser, cells: cells)
  if saved is some(shelf) { player.save_elsewhere(shelf) }
  player.tab.visit(address)
  player
}

// Nos. 1 and 2 have been played and finished, so No. 2's glue hangs, and a blank No. 3 is on show.
pub fn with_two_finished(device: Device = still) -> Player {
  player = new_player(device: Device { ..still, has_touch: device.has_touch })
  for answer in [first_answer, second_answer] {
    player.glue(answer)
    for control in ["Fan it open", "New puzzle"] { player.tab.click(control) }
    pause()
  }

  player.switch_to(device)
  player
}

// A place on the board in pixels, from a number of cells across and a gap.
pub fn Player.place(self, gap: Int, across: F64) -> (F64, F64) {
  scale = @tab.bounding_box(css("#board")).width / (F64(@cells) * 60.0 + 16.0)
  ((8.0 + across * 60.0) * scale, (8.0 + (F64(gap) + 0.5) * 64.0) * scale)
}

pub fn Player.color(self, gap: Int, across: F64) -> (Int, Int, Int) {
  (x, y) = @place(gap, across)
  pixel = @tab.color_at(css("#board"), x, y)
  (pixel.r, pixel.g, pixel.b)
}

pub fn Player.point(self, gap: Int, across: F64) {
  (x, y) = @place(gap, across)
  @tab.point_at(css("#board"), x, y)
}

pub fn Player.press(self, gap: Int, joint: Int) {
  @point(gap, F64(joint))
  @tab.pointer_down()
  @tab.pointer_up()
}

// Presses each "o" of a stack that's written as in `Stack.written`.
pub fn Player.glue(self, text: Str) {
  for gap, word in text.split(' ').list() {
    for i, letter in word.bytes {
      if letter == 'o' { @press(gap, i + 1) }
    }
  }
}

pub fn Player.clear(self) {
  @tab.click("Clear the marks")
  @tab.click("Clear them")
}

pub fn Player.pick(self, entry: Str) {
  for control in ["Book", entry] { @tab.click(control) }
}

pub fn Player.go_to(self, number: Str) {
  @tab.click("Book")
  @tab.type("Go to No.", number)
  @tab.click("Go")
}

// Reads the glue and the player's crosses in a gap back from the pixels.
pub fn Player.drawn(self, gap: Int) -> Text {
  var text = ""
  for joint in 1..@cells {
    text.add(match @color(gap, F64(joint)) {
      (168, 72, 13) => "o"
      (51, 38, 28) => "x"
      else => "."
    })
  }

  text
}

// The glue and crosses of a pineapple, as `Stack.written` gives them.
pub fn Player.board(self) -> Text { [0, 1, 2, 3].map(gap => @drawn(gap)).join(" ") }

// Has a "g" for each cell that's tinted green, judging by a point that's clear of any clue.
pub fn Player.greenness(self, gap: Int) -> Text {
  var text = ""
  for cell in 0..@cells {
    (x, y) = @place(gap, F64(cell) + 0.35)
    scale = y / (40.0 + 64.0 * F64(gap))
    pixel = @tab.color_at(css("#board"), x, y - 17.0 * scale)
    text.add(if pixel.g > pixel.r { "g" } else { "." })
  }

  text
}

pub fn Player.drag_ornament(self, from: F64, to: F64) {
  @tab.point_at(css("#stage"), from, 380.0)
  @tab.pointer_down()
  @tab.point_at(css("#stage"), to, 380.0)
  @tab.pointer_up()
}

// Pixels across the left half of the ornament, at a share of the way down its body. They're clear
// when it's shut.
pub fn Player.left_half(self, down: F64 = 0.5) -> List<TestColor> {
  scale = @tab.bounding_box(css("#stage")).width / 460.0
  List.filled_by(24, i => {
    @tab.color_at(css("#stage"), (125.0 + 4.0 * F64(i)) * scale, (210.0 + 330.0 * down) * scale)
  })
}

pub fn Player.has_confetti(self) -> Bool {
  beside = List.filled_by(40, i => @tab.color_at(css("#stage"), 72.0, 140.0 + 6.0 * F64(i)))
  beside.any(pixel => pixel.a > 0)
}

// Whether the first ornament on the garland hangs open.
pub fn Player.is_first_drawn_open(self) -> Bool {
  miniature = css("[role=tab]:first-child canvas")
  box = @tab.bounding_box(miniature)
  @tab.color_at(miniature, 0.35 * box.width, 0.6 * box.height).a > 200
}

pub fn Player.status(self) -> Text { @tab.texts(css("#status")).join("") }

pub fn Player.readout(self) -> Text { @tab.texts(css("#readout")).join("") }

pub fn Player.heading(self) -> Text { @tab.texts(css(".title > h2")).join("") }

pub fn Player.saved(self) -> Shelf {
  json.decode<Shelf>(@tab.stored(:local, shelf_key) else "\{}")
}

pub fn Player.saved_marks(self, id: PuzzleId) -> Text { @saved().attempt(id).marks }

pub fn Player.hung(self) -> Text? { @saved().hung(:pineapple)?.written() }

// These three save as another tab would, and this one may miss it.
pub fn Player.save_elsewhere(self, shelf: Shelf, is_heard: Bool = true) {
  @tab.store(:local, shelf_key, json.encode(shelf), is_heard: is_heard)
}

pub fn Player.mark_elsewhere(self, id: PuzzleId, marks: Str, is_heard: Bool = true) {
  var shelf = @saved()
  shelf.visit(id)
  shelf.keep_marks(id, @saved_marks(id), marks)
  @save_elsewhere(shelf, is_heard: is_heard)
}

pub fn Player.finish_elsewhere(self, id: PuzzleId, is_heard: Bool = true) {
  puzzle = id.ornament.puzzle(id.number)
  var shelf = @saved()
  shelf.visit(id)
  shelf.finish(id, puzzle.answer.written(), puzzle.clues)
  @save_elsewhere(shelf, is_heard: is_heard)
}

// The sentence, the buttons and the steps to undo and redo, none of which are in the save.
pub fn Player.unsaved_state(self) -> (List<Text>, Bool, Bool) {
  (@tab.texts(css(".worktop > footer")), @tab.is_enabled("Undo"), @tab.is_enabled("Redo"))
}

// The tally and then each entry, read from the book.
pub fn Player.book(self) -> List<Text> {
  @tab.click("Book")
  lines = @tab.texts(css("#tally, .entries li"))
  @tab.press("escape")
  lines
}
