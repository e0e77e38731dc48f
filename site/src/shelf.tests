import json
import ./playing { first_answer, no_marks, one_slip, pineapple }
import ./samples { scattered, stack_of }

fn clues_of(id: PuzzleId) -> List<Clue> { id.ornament.clues(id.number) }

test "marks of every size come back from a save as they went in" (id: PuzzleId, seed: u32) {
  marked = scattered(id.ornament, seed)
  var shelf = Shelf()
  shelf.visit(id)
  shelf.keep_marks(id, "", marked.written())
  loaded = json.decode<Shelf>(json.encode(shelf))
  expect read_stack(id.ornament, loaded.attempt(id).marks) == marked
  expect loaded.latest_puzzle() == id
}

test "glue of every size that finished a puzzle comes back from a save" {
  id = PuzzleId { ornament: each(Ornament.all), number: last_number }
  puzzle = id.ornament.puzzle(id.number)
  var shelf = Shelf()
  shelf.finish(id, puzzle.answer.written(), puzzle.clues)
  loaded = json.decode<Shelf>(json.encode(shelf))
  expect loaded.finished_glue(id) == puzzle.answer and loaded.hung(id.ornament) == puzzle.answer
}

test "only a puzzle's own right glue finishes it, and later marks don't undo that" {
  (first, second) = (pineapple(1), pineapple(2))
  var shelf = Shelf()
  shelf.finish(first, one_slip, clues_of(first))
  shelf.finish(second, first_answer, clues_of(second))
  expect shelf == Shelf()
  shelf.finish(first, first_answer, clues_of(first))
  shelf.keep_marks(first, "", one_slip)
  shelf.finish(first, one_slip, clues_of(first))
  expect shelf.finished_glue(first) == stack_of(first_answer) and not shelf.is_finished(second)
}

test "the next fresh puzzle skips glue, crosses and finished ones, and wraps round to 1" {
  var shelf = Shelf()
  expect shelf.next_fresh(pineapple(last_number)) == pineapple(1)
  shelf.finish(pineapple(1), first_answer, clues_of(pineapple(1)))
  shelf.keep_marks(pineapple(2), "", one_slip)
  shelf.keep_marks(pineapple(3), "", "x...... ....... ....... .......")
  shelf.keep_marks(pineapple(4), "", each(no_marks, "nonsense"))
  shelf.keep_marks(pineapple(last_number), "", one_slip)
  expect shelf.next_fresh(pineapple(last_number - 1)) == pineapple(4)
  expect shelf.next_fresh(pineapple(4)) == pineapple(5)
  expect shelf.next_fresh(PuzzleId { ornament: :bell, number: 1 }).number == 2
}
