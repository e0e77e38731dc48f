// What's kept in the browser from one visit to the next: a book of puzzles for each ornament.
import json { Json }
import ./clues { Clue, faults, solves }
import ./links { Number, PuzzleId, last_number }
import ./ornaments { Ornament }
import ./stack { Stack }

part old_save

// Stacks are kept as `Stack.written` gives them. `finished` is the one that finished the puzzle.
pub data Attempt { marks: Text = "", finished: Text = "" }
pub Attempt is Json

// `visited` is the puzzle that came up last, and `hung` is the stack that was finished last.
data Book { visited: Number = 1, hung: Text = "", attempts: Map<Number, Attempt> = Map() }
pub Book is Json

// Ornaments are kept by name, so that adding one at the end loses nothing else.
// `taken_in` is the save from before the book, as it was when it was last read.
pub type Shelf {
  latest: Text = "",
  books: Map<Text, Book> = Map(),
  pub readonly taken_in: OldSave = OldSave {},
}
  // A puzzle that's finished stays finished.
  claim every method {
    every id: PuzzleId { not (old self).is_finished(id) or @is_finished(id) }
  }

pub Shelf is Json

pub fn Shelf.new() -> Shelf { Shelf {} }

pub fn Shelf.attempt(self, id: PuzzleId) -> Attempt {
  book = @books.get(id.ornament.name) else return Attempt {}
  book.attempts.get(id.number) else Attempt {}
}

pub fn Shelf.finished_glue(self, id: PuzzleId) -> Stack? {
  read_stack(id.ornament, @attempt(id).finished)
}

pub fn Shelf.is_finished(self, id: PuzzleId) -> Bool { @finished_glue(id) is not none }

fn Shelf.is_marked(self, id: PuzzleId) -> Bool {
  marked = read_stack(id.ornament, @attempt(id).marks) else return false
  marked != Stack(marked.gaps, marked.cells)
}

fn Shelf.is_in_book(self, id: PuzzleId) -> Bool { @is_finished(id) or @is_marked(id) }

pub fn Shelf.hung(self, ornament: Ornament) -> Stack? {
  read_stack(ornament, (try @books.get(ornament.name)).hung)
}

pub fn Shelf.last_visited(self, ornament: Ornament) -> PuzzleId {
  PuzzleId { ornament, number: @books.get(ornament.name)?.visited else 1 }
}

pub fn Shelf.latest_puzzle(self) -> PuzzleId {
  @last_visited(Ornament.from_name(@latest) else Ornament.pineapple)
}

pub fn Shelf.visit(edit self, id: PuzzleId) {
  claim @latest_puzzle() == id
  claim every other: Ornament {
    @last_visited(other) == if other == id.ornament { id } else { (old self).last_visited(other) }
  }

  // Moving about loses nothing.
  claim every other: PuzzleId { @attempt(other) == (old self).attempt(other) }
  claim every other: Ornament { @hung(other) == (old self).hung(other) }

  @latest = id.ornament.name
  @books.get_or_insert(id.ornament.name, Book {}).visited = id.number
}

// `seen` is what the player was looking at. Returns false if another tab has changed that since.
pub fn Shelf.keep_marks(edit self, id: PuzzleId, seen: Str, marks: Str) -> ignorable Bool {
  // Marks that the player hasn't seen are never replaced, and those that they have always are.
  spec found = (old self).attempt(id)
  claim result == (found.marks == seen)
  claim @attempt(id) == if found.marks == seen { Attempt { ..found, marks } } else { found }
  claim every other: PuzzleId { other == id or @attempt(other) == (old self).attempt(other) }
  claim every other: Ornament { @hung(other) == (old self).hung(other) }

  if @attempt(id).marks != seen { return false }
  edit book = @books.get_or_insert(id.ornament.name, Book {})
  book.attempts.get_or_insert(id.number, Attempt {}).marks = marks
  true
}

// Marks have been fanned open on the puzzle that has these clues. They finish it if they're right.
pub fn Shelf.finish(edit self, id: PuzzleId, marks: Str, clues: [Clue]) {
  spec is_right = read_stack(id.ornament, marks) is some(opened) and solves(opened, clues)
  claim if is_right {
    @attempt(id) == Attempt { ..(old self).attempt(id), finished: marks }
      and @is_finished(id)
      and @hung(id.ornament) == read_stack(id.ornament, marks)
  } else {
    identical(self, old self)
  }

  claim every other: PuzzleId { other == id or @attempt(other) == (old self).attempt(other) }
  claim every other: Ornament {
    other == id.ornament or @hung(other) == (old self).hung(other)
  }

  glue = read_stack(id.ornament, marks) else return
  if not faults(glue, clues).is_empty() { return }
  edit book = @books.get_or_insert(id.ornament.name, Book {})
  book.attempts.get_or_insert(id.number, Attempt {}).finished = marks
  book.hung = marks
}

// Adds the work that took one tab from `base` to `unsaved`. Other tabs have since taken `base` to
// this shelf, so where both have changed something, this one's stays.
pub fn Shelf.add_unsaved(edit self, base: Shelf, unsaved: Shelf) {
  claim every id: PuzzleId {
    if unsaved.has_attempt(id) {
      is_merged(id, @attempt(id), (old self).attempt(id), base.attempt(id), unsaved.attempt(id))
    } else {
      @attempt(id) == (old self).attempt(id)
    }
  }

  ids = unsaved.attempted()
  for i, id in ids {
    invariant every it: PuzzleId {
      if ids[..i].has(it) {
        is_merged(it, @attempt(it), (old self).attempt(it), base.attempt(it), unsaved.attempt(it))
      } else {
        @attempt(it) == (old self).attempt(it)
      }
    }

    @add_unsaved_attempt(id, base.attempt(id), unsaved.attempt(id))
  }

  for ornament in Ornament.all {
    @add_unsaved_book(ornament, base.book(ornament), unsaved.book(ornament))
  }

  if @latest == base.latest { @latest = unsaved.latest }
  if @taken_in == base.taken_in { @taken_in = unsaved.taken_in }
}

// Marks that were waiting are kept unless another tab has changed them, and a finish always is.
spec fn is_merged(
  id: PuzzleId,
  now: Attempt,
  theirs: Attempt,
  base: Attempt,
  ours: Attempt,
) -> Bool {
  is_new_finish =
    ours.finished != base.finished and read_stack(id.ornament, ours.finished) is not none
  now.marks == (if theirs.marks == base.marks { ours.marks } else { theirs.marks })
    and now.finished == if is_new_finish { ours.finished } else { theirs.finished }
}

fn Shelf.book(self, ornament: Ornament) -> Book { @books.get(ornament.name) else Book {} }

spec fn Shelf.has_attempt(self, id: PuzzleId) -> Bool {
  @books.get(id.ornament.name) is some(book) and book.attempts.has(id.number)
}

fn Shelf.attempted(self) -> List<PuzzleId> {
  claim every id: PuzzleId { result.has(id) == @has_attempt(id) }

  Ornament.all.flat_map(ornament => {
    @book(ornament).attempts.keys().map(number => PuzzleId { ornament, number })
  })
}

fn Shelf.add_unsaved_attempt(edit self, id: PuzzleId, base: Attempt, unsaved: Attempt) {
  claim is_merged(id, @attempt(id), (old self).attempt(id), base, unsaved)
  claim every other: PuzzleId { other == id or @attempt(other) == (old self).attempt(other) }

  @keep_marks(id, base.marks, unsaved.marks)
  if unsaved.finished == base.finished { return }
  if read_stack(id.ornament, unsaved.finished) is none { return }
  edit book = @books.get_or_insert(id.ornament.name, Book {})
  book.attempts.get_or_insert(id.number, Attempt {}).finished = unsaved.finished
}

fn Shelf.add_unsaved_book(edit self, ornament: Ornament, base: Book, unsaved: Book) {
  claim every id: PuzzleId { @attempt(id) == (old self).attempt(id) }

  edit book = @books.get_or_insert(ornament.name, Book {})
  if book.hung == base.hung { book.hung = unsaved.hung }
  if book.visited == base.visited { book.visited = unsaved.visited }
}

// The next puzzle after `from` that's neither marked nor finished.
pub fn Shelf.next_fresh(self, from: PuzzleId) -> PuzzleId {
  claim result.ornament == from.ornament and not @is_in_book(result)
  claim every number: Number {
    not is_passed(from.number, number, result.number) or @is_in_book(PuzzleId { ..from, number })
  }

  var next = copy from
  loop {
    next.number = if next.number == last_number { 1 } else { next.number + 1 }
    if not @is_in_book(next) { return next }
  }
}

// Whether counting up from one number to another, and wrapping round to 1, goes through `number`.
spec fn is_passed(from: Number, number: Number, to: Number) -> Bool {
  if from < to { from < number < to } else { from < number or number < to }
}

// A line of a book. It has `glue` if the puzzle is finished, and otherwise it's only started.
pub data Entry { number: Number, glue: Stack? }

pub fn Shelf.entries(self, ornament: Ornament) -> List<Entry> {
  claim result.map(entry => entry.number) == @numbers_in_book(ornament)

  // A book shows no glue but what finished that very puzzle.
  claim every entry in result {
    entry.glue == @finished_glue(PuzzleId { ornament, number: entry.number })
  }

  @numbers_in_book(ornament)
    .map(number => Entry { number, glue: @finished_glue(PuzzleId { ornament, number }) })
}

fn Shelf.numbers_in_book(self, ornament: Ornament) -> List<Number> {
  claim every number: Number {
    result.has(number) == @is_in_book(PuzzleId { ornament, number })
  }

  claim every i in 1..result.size { result[i - 1] < result[i] }

  book = @books.get(ornament.name) else return []
  book.attempts.keys().filter(number => @is_in_book(PuzzleId { ornament, number })).sorted()
}

// Saved text that isn't a stack of the right size counts as nothing.
pub fn read_stack(ornament: Ornament, text: Str) -> Stack? {
  claim if result is some(stack) {
    stack.gaps == ornament.gaps and stack.cells == ornament.cells
  }

  parsed = try Stack.parse(text)
  if parsed.gaps == ornament.gaps and parsed.cells == ornament.cells { parsed } else { none }
}
