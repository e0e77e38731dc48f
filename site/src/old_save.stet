// What the page saved before it had a book, and how that's taken onto the shelf.
part of shelf

// It's only read. A tab that still has the old page open writes it, and would erase anything newer.
pub const old_save_key = "paper-pineapple"

// Stacks are kept as `Stack.written` gives them. `hung` is the latest one that was finished.
pub data Work { number: u32 = 1, marks: Text = "", hung: Text = "" }
Work is Json

// `latest` and the keys of `works` are ornaments' names.
pub data OldSave { latest: Text = "", works: Map<Text, Work> = Map() }
OldSave is Json

fn OldSave.work_on(self, ornament: Ornament) -> Work { @works.get(ornament.name) else Work {} }

// Takes in what's new in the old save. The first time that's all of it, and after that it's
// whatever was done in a tab that still had the old page open.
pub fn Shelf.take_in(edit self, save: OldSave) {
  for ornament in Ornament.all {
    (was, work) = (@taken_in.work_on(ornament), save.work_on(ornament))
    if work != was { @take_in_work(ornament, was, work) }
  }

  if save.latest != @taken_in.latest { @latest = save.latest }
  @taken_in = save
}

fn Shelf.take_in_work(edit self, ornament: Ornament, was: Work, work: Work) {
  is_newly_hung = work.hung != was.hung
  if is_newly_hung {
    @books.get_or_insert(ornament.name, Book {}).hung = work.hung
  }

  // The old page counted on from the last number to 0, which is no longer a puzzle.
  id = PuzzleId { ornament, number: Number.of(work.number) else return }
  @books.get_or_insert(ornament.name, Book {}).visited = id.number
  @keep_marks(id, if work.number == was.number { was.marks } else { "" }, work.marks)
  if is_newly_hung { @finish(id, work.hung, ornament.clues(id.number)) }
}

// Another tab that has only taken in the old save hasn't changed any marks itself. So before work
// that's `unsaved` is added to that tab's save, it takes in the same, and so does its `base`.
pub fn Shelf.share_old_save(self, edit base: Shelf, edit unsaved: Shelf) {
  if @taken_in == base.taken_in { return }
  base.take_in(@taken_in)
  unsaved.take_in(@taken_in)
}
