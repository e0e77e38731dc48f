// Saves from before the book. No other tests use one.
import json
import test_tabs { becomes_true, css }
import ./links { Number, PuzzleId, last_number }
import ./ornaments { Ornament }
import ./playing {
  Device, Player, blank_player, first_answer, magnified, new_player, no_marks, one_slip, one_spot,
  pineapple, second_answer, still,
}
import ./samples { scattered, stack_of }
import ./shelf { Attempt, OldSave, Shelf, Work }
import ./tracing { on_garland }

fn save_of(ornament: Ornament, work: Work) -> OldSave {
  var save = OldSave { latest: ornament.name }
  save.works[ornament.name] = work
  save
}

test "an old save keeps its number, marks and garland" (id: PuzzleId, seed: u32) {
  (marked, hung) = (scattered(id.ornament, seed), scattered(id.ornament, seed +% 1))
  work = Work { number: id.number, marks: marked.written(), hung: hung.written() }
  var shelf = Shelf()
  shelf.take_in(save_of(id.ornament, work))
  expect shelf.latest_puzzle() == id and shelf.attempt(id).marks == work.marks
  expect shelf.hung(id.ornament) == hung
}

test "what hung in an old save finishes the saved number only if it's right for that puzzle" {
  number = each(0, 1, 2)
  hung = first_answer.replace(".", each(".", "x"))
  var shelf = Shelf()
  shelf.take_in(save_of(:pineapple, Work { number: u32(number), hung }))
  expect shelf.is_finished(pineapple(1)) == (number == 1) and not shelf.is_finished(pineapple(2))
  expect shelf.hung(:pineapple) == stack_of(hung)
}

test "an old save's marks on No. 0 aren't put on another puzzle" {
  var shelf = Shelf()
  shelf.take_in(save_of(:pineapple, Work { number: 0, marks: one_slip }))
  expect shelf.latest_puzzle() == pineapple(1) and shelf.attempt(pineapple(1)) == Attempt {}
}

test "an old save that's read again undoes nothing that was done since" {
  save = save_of(:pineapple, Work { number: 2, marks: one_slip, hung: first_answer })
  var shelf = Shelf()
  shelf.take_in(save)
  shelf.keep_marks(pineapple(2), one_slip, no_marks)
  shelf.finish(
    pineapple(3),
    Ornament.pineapple.puzzle(3).answer.written(),
    Ornament.pineapple.clues(3),
  )
  shelf.visit(PuzzleId { ornament: :bell, number: 5 })
  before = copy shelf
  shelf.take_in(save)
  expect shelf == before
}

test "later marks from the old page are taken in, unless the book has newer ones for that puzzle" {
  var shelf = Shelf()
  shelf.take_in(save_of(:pineapple, Work { marks: one_slip }))
  (number, has_newer) = (each(Number(1), Number(2)), each(false, true))
  id = pineapple(number)
  newer = "x...... ....... ....... ......."
  if has_newer { shelf.keep_marks(id, shelf.attempt(id).marks, newer) }
  shelf.take_in(save_of(:pineapple, Work { number, marks: first_answer }))
  expect shelf.attempt(id).marks == if has_newer { newer } else { first_answer }
  expect number == 1 or shelf.attempt(pineapple(1)).marks == one_slip
}

fn with_old_save(text: Str, device: Device = Device {}, cells: Int = 8) -> Player {
  player = blank_player(device: device, cells: cells)
  player.tab.store(:local, "paper-pineapple", text)
  player.tab.visit("/")
  player
}

fn with_old_work(work: Work, device: Device = still) -> Player {
  with_old_save(json.encode(save_of(:pineapple, work)), device: device)
}

// This is written out, as the old page wrote it.
fn hanging_first_answer(work: Str) -> Text {
  `{"latest":"","works":{"pineapple":{` + work + `,"hung":"` + first_answer + `"}}}`
}

test "the page comes up on an old save's ornament and number, with its marks" with test_tabs {
  set_time_limit(120s)
  ornament = each(Ornament.all)
  work = Work { number: last_number, marks: scattered(ornament, 1).written() }
  text = json.encode(save_of(ornament, work))
  player = with_old_save(text, device: magnified(2.0), cells: ornament.cells)
  expect player.heading() == "{ornament.title} No. 4294967295"
  expect List.filled_by(ornament.gaps, gap => player.drawn(gap)).join(" ") == work.marks
}

test "an old save's marks that don't fit are ignored" with test_tabs {
  marks = each("o. .o", "o...... o...... ....... .......", "nonsense")
  player = with_old_work(Work { number: 7, marks })
  expect player.heading() == "Pineapple No. 7" and player.drawn(0) == "......."
}

test "an old save's marks can be fanned open to finish, and every ornament that it hung still hangs"
    with test_tabs {
  set_time_limit(120s)
  var save = OldSave { latest: "queen" }
  for it in Ornament.all {
    answer = it.puzzle(1).answer.written()
    save.works[it.name] = Work { marks: answer, hung: if it == :queen { "" } else { answer } }
  }

  player = with_old_save(json.encode(save), device: still)
  expect player.tab.count(css("[role=tab]"), showing: ", finished") == 5
  player.tab.click("Fan it open")
  expect player.status().ends_with("The whole garland is up!")
}

test "an ornament that an old save hung from an earlier puzzle hangs, but isn't in the book"
    with test_tabs {
  set_time_limit(120s)
  marks = "..o.... ....... ....... ......."
  player = with_old_save(hanging_first_answer(`"number":2,"marks":"` + marks + `"`))
  for _ in ["at first", "afterward"] {
    expect player.heading() == "Pineapple No. 2" and player.board() == marks
    expect player.tab.has_text(css("[role=tab]:first-child"), ", finished")
    expect player.book() == ["0 finished, 1 started", "No. 2, started"]
    player.tab.click("New puzzle")
    player.tab.back()
    player.tab.reload()
  }
}

test "an ornament that an old save hung from its own puzzle is in the book" with test_tabs {
  player = with_old_save(hanging_first_answer(`"number":1,"marks":""`))
  expect player.heading() == "Pineapple No. 1" and player.board() == no_marks
  expect player.book() == ["1 finished, 0 started", "No. 1, finished"]
  player.tab.click("Book")
  expect becomes_true(2s, () => player.tab.count(css(".entries canvas[width]")) == 1)
}

test "glue that an old save hung is replaced by the next sound ornament, and not by a flawed one"
    with test_tabs {
  set_time_limit(120s)
  marks = each(second_answer, one_slip)
  player = with_old_work(Work { number: 2, marks, hung: first_answer }, device: magnified(5.0))
  expect on_garland(player).is_made_from(first_answer)
  player.tab.click("Fan it open")
  picture = on_garland(player)
  expect picture.is_made_from(marks) == (marks == second_answer)
  expect picture.is_made_from(first_answer) == (marks == one_slip)
}

test "Clear asks about an old save's marks, unless they're right and it hung that puzzle"
    with test_tabs {
  set_time_limit(120s)
  (work, asks) = each(
    (Work { marks: first_answer }, true),
    (Work { marks: one_slip, hung: first_answer }, true),
    (Work { number: 2, marks: first_answer, hung: first_answer }, true),
    (Work { marks: first_answer, hung: first_answer }, false),
    (Work { marks: first_answer.replace(".", "x"), hung: first_answer }, false),
  )

  player = with_old_work(work)
  player.tab.click("Clear the marks")
  expect player.tab.is_visible("Keep working") == asks
  expect player.saved_marks(pineapple(Number(work.number)))
    == if asks { work.marks } else { no_marks }
}

test "a tab that still has the old page open can't erase the books, and its work is taken in"
    with test_tabs {
  set_time_limit(120s)
  player = new_player()
  player.press(0, 2)
  player.tab.store(
    :local,
    "paper-pineapple",
    `{"works":{"pineapple":{"number":2,"marks":"` + one_slip + `"}}}`,
  )
  player.tab.reload()
  expect player.board() == one_spot and player.saved_marks(pineapple(2)) == one_slip
}

test "work on an old save waits for room, and isn't undone when another tab takes that save in"
    with test_tabs {
  set_time_limit(120s)
  var earlier = OldSave {}
  earlier.works["pineapple"] = Work { marks: one_spot }
  player = blank_player()
  player.tab.store(:local, "paper-pineapple", json.encode(earlier))
  player.tab.set_storage_full(true)
  player.tab.visit("/")
  player.press(0, 5)
  player.tab.set_storage_full(false)
  _ = new_player(address: "/#bell-1")
  player.press(0, 6)
  expect player.saved_marks(pineapple(1)) == ".o..oo. ....... ....... ......."
}
