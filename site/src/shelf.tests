import json
import ./playing { first_answer, no_marks, one_slip, pineapple }
import ./samples { scattered, stack_of }

fn clues_of(id: PuzzleId) -> List<Clue> { id.ornament.clues(id.number) }

test "marks of every size come back from a save as they went in" (id: PuzzleId, seed: u32) {
  marked = scattered(id.ornament, seed)
  var shelf = Shelf()
  shelf.visit(id)
  shelf.keep_marks(id, "", marked.written())
  loaded = json.decode<Shelf>(json.encode(shelf))
  expect read_stack(id.ornament, loaded.attempt(id).marks) == marked
  expect loaded.latest_puzzle() == id
}

test "glue of every size that finished a puzzle comes back from a save" {
  id = PuzzleId { ornament: each(Ornament.all), number: last_number }
  puzzle = id.ornament.puzzle(id.number)
  var shelf = Shelf()
  shelf.finish(id, puzzle.answer.written(), puzzle.clues)
  loaded = json.decode<Shelf>(json.encode(shelf))
  expect loaded.finished_glue(id) == puzzle.answer and loaded.hung(id.ornament) == puzzle.answer
}

test "only a puzzle's own right glue finishes it, and later marks don't undo that" {
  (first, second) = (pineapple(1), pineapple(2))
  var shelf = Shelf()
  shelf.finish(first, one_slip, clues_of(first))
  shelf.finish(second, first_answer, clues_of(second))
  expect shelf == Shelf()
  shelf.finish(first, first_answer, clues_of(first))
  shelf.keep_marks(first, "", one_slip)
  shelf.finish(first, one_slip, clues_of(first))
  expect shelf.finished_glue(first) == stack_of(first_answer) and not shelf.is_finished(second)
}

test "the next fresh puzzle skips glue, crosses and finished ones, and wraps round to 1" {
  var shelf = Shelf()
  expect shelf.next_fresh(pineapple(last_number)) == pineapple(1)
  shelf.finish(pineapple(1), first_answer, clues_of(pineapple(1)))
  shelf.keep_marks(pineapple(2), "", one_slip)
  shelf.keep_marks(pineapple(3), "", "x...... ....... ....... .......")
  shelf.keep_marks(pineapple(4), "", each(no_marks, "nonsense"))
  shelf.keep_marks(pineapple(last_number), "", one_slip)
  expect shelf.next_fresh(pineapple(last_number - 1)) == pineapple(4)
  expect shelf.next_fresh(pineapple(4)) == pineapple(5)
  expect shelf.next_fresh(PuzzleId { ornament: :bell, number: 1 }).number == 2
}

fn save_of(ornament: Ornament, work: Work) -> OldSave {
  var save = OldSave { latest: ornament.name }
  save.works[ornament.name] = work
  save
}

test "an old save keeps its number, marks and garland" (id: PuzzleId, seed: u32) {
  (marked, hung) = (scattered(id.ornament, seed), scattered(id.ornament, seed +% 1))
  work = Work { number: id.number, marks: marked.written(), hung: hung.written() }
  var shelf = Shelf()
  shelf.take_in(save_of(id.ornament, work))
  expect shelf.latest_puzzle() == id and shelf.attempt(id).marks == work.marks
  expect shelf.hung(id.ornament) == hung
}

test "what hung in an old save finishes the saved number only if it's right for that puzzle" {
  number = each(0, 1, 2)
  hung = first_answer.replace(".", each(".", "x"))
  var shelf = Shelf()
  shelf.take_in(save_of(:pineapple, Work { number: u32(number), hung }))
  expect shelf.is_finished(pineapple(1)) == (number == 1) and not shelf.is_finished(pineapple(2))
  expect shelf.hung(:pineapple) == stack_of(hung)
}

test "an old save's marks on No. 0 aren't put on another puzzle" {
  var shelf = Shelf()
  shelf.take_in(save_of(:pineapple, Work { number: 0, marks: one_slip }))
  expect shelf.latest_puzzle() == pineapple(1) and shelf.attempt(pineapple(1)) == Attempt {}
}

test "an old save that's read again undoes nothing that was done since" {
  save = save_of(:pineapple, Work { number: 2, marks: one_slip, hung: first_answer })
  var shelf = Shelf()
  shelf.take_in(save)
  shelf.keep_marks(pineapple(2), one_slip, no_marks)
  shelf.finish(pineapple(3), Ornament.pineapple.puzzle(3).answer.written(), clues_of(pineapple(3)))
  shelf.visit(PuzzleId { ornament: :bell, number: 5 })
  before = copy shelf
  shelf.take_in(save)
  expect shelf == before
}

test "later marks from the old page are taken in, unless the book has newer ones for that puzzle" {
  var shelf = Shelf()
  shelf.take_in(save_of(:pineapple, Work { marks: one_slip }))
  (number, has_newer) = (each(Number(1), Number(2)), each(false, true))
  id = pineapple(number)
  newer = "x...... ....... ....... ......."
  if has_newer { shelf.keep_marks(id, shelf.attempt(id).marks, newer) }
  shelf.take_in(save_of(:pineapple, Work { number, marks: first_answer }))
  expect shelf.attempt(id).marks == if has_newer { newer } else { first_answer }
  expect number == 1 or shelf.attempt(pineapple(1)).marks == one_slip
}
