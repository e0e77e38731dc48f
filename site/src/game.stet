// The puzzle that's on the table, and how it stands. Only this file sees the answer, or saves the
// player's work. navigation.stet picks the puzzle, and edits.stet works out new marks.
import ./clues { Clue, Fault, faults, one_per_pocket }
import ./hints { Hint, hint_for }
import ./links { PuzzleId }
import ./ornaments { Ornament }
import ./saves
import ./shelf { Shelf, read_stack }
import ./stack { Spot, Stack }
import ./stroking

// This is the tab's own, and no save changes it. The address replaces it before anything is drawn.
pub var shown = PuzzleId { ornament: :pineapple, number: 1 }
pub live ornament = @shown.ornament
pub live number = @shown.number
pub live next_ornament = Ornament.all.first_where(it => saves.shelf.hung(it) is none)

live puzzle = @ornament.puzzle(@number)
pub live clues = @puzzle.clues
pub live blank = @puzzle.blank()

// A puzzle, and the marks that are saved for it.
pub data Draft { id: PuzzleId, marks: Text }

pub fn draft_of(shelf: Shelf, id: PuzzleId) -> Draft {
  Draft { id, marks: shelf.attempt(id).marks }
}

pub live draft = draft_of(saves.shelf, @shown)

// The draft as this tab last left it, which Undo, the hint and the faults belong to.
var own_draft = @draft

// The player's marks, without any stroke that's under way.
pub live settled = read_stack(@ornament, @draft.marks) else @blank
pub live has_marks = @settled != @blank

// How many times a puzzle has come up, even if it was the one on show.
pub var visits = 0

// That, and how many times another tab's marks have replaced the ones on show.
pub var fresh_starts = 0

// A look is open on the glue that finished the puzzle. The marks may have changed since, so that
// glue is shown in their place, and is never saved.
type Pose = shut | open | look(glue: Stack)

var pose = Pose.shut
pub live is_open = @pose != :shut
pub live is_looking = @pose is :look(_)

// The stack that's on show.
pub live marked = match @pose {
  :shut => stroking.stroke?.applied_to(@settled) else @settled
  :open => @settled
  :look(glue) => glue
}

// The page's answer to what the player last did. A refusal is of glue above or below glue.
type Remark = hint(Hint) | refusal(Spot) | bad_link

var remark: Remark? = none
pub live refused = if @remark is some(:refusal(spot)) { some(spot) } else { none }
pub live is_link_bad = @remark is some(:bad_link)

// A stroke only hides the hint at first, since it may yet turn out to be a hold.
pub live hint = match @remark {
  some(:hint(offered)) if not stroking.is_marking => some(offered)
  else => none
}

live current_faults = faults(@marked, @clues)

// Whether the right glue is open now. The shelf says whether the puzzle has ever been finished.
pub live is_finished = @is_open and @current_faults.is_empty()

// Only opening the ornament reveals a fault, but it then stays in sight until it changes.
var revealed = List<Fault>()
pub live flawed = one_per_pocket(@current_faults.filter(fault => @revealed.has(fault)))

// The proofs are about `hint_for` and `faults`. These check that the page shows their answers for
// the puzzle and the marks that are on the table, and not for earlier ones.
tested claim if @hint is some(shown) { shown == hint_for(@puzzle, @marked) }

tested claim if @is_open {
  glue = if @pose is :look(finished) { finished } else { @settled }
  @flawed == one_per_pocket(faults(glue, @puzzle.clues))
}

// A look is only ever at a finished puzzle, and it's open with the right glue.
tested claim if @is_looking { @is_finished and saves.shelf.is_finished(@shown) }

// A finished puzzle's marks may have changed since, so their glue has to be right too.
pub fn has_unfinished_marks() -> Bool {
  @has_marks and not (saves.shelf.is_finished(@shown) and faults(@settled, @clues).is_empty())
}

pub fn bring_up(id: PuzzleId) {
  @shown = id
  @visits += 1
  saves.change(it => it.visit(id), is_quiet: true)
  start_afresh()
}

pub fn save_marks(marks: Stack) {
  shut()
  seen = copy @draft
  is_kept = saves.change(
    it => it.keep_marks(seen.id, seen.marks, marks.written()),
    is_quiet: marks == @settled,
  )

  // They aren't kept if the change turns up newer marks, which this tab had missed.
  if is_kept { @own_draft = @draft } else { start_afresh() }
}

// However this tab learns that another has changed these marks, it starts again from the new ones.
task catch_up {
  run while @draft != @own_draft

  start_afresh()
}

fn start_afresh() {
  shut()
  @revealed.clear()
  @own_draft = @draft
  @fresh_starts += 1
}

pub fn shut() { set_pose(:shut) }

pub fn open() {
  set_pose(:open)
  @revealed = @current_faults
  if @is_finished { finish(@draft, @clues) }
}

fn finish(opened: Draft, its_clues: [Clue]) {
  saves.change(it => it.finish(opened.id, opened.marks, its_clues))
}

pub fn toggle_open() {
  if @is_open { shut() } else { open() }
}

pub fn start_look() {
  if saves.shelf.finished_glue(@shown) is some(glue) { set_pose(:look(glue)) }
}

// A stroke and a remark are about the stack as it was, so they go even if the pose is the same.
fn set_pose(pose: Pose) {
  @pose = pose
  @remark = none
  stroking.stop()
}

pub fn offer_hint() {
  shut()
  @remark = :hint(hint_for(@puzzle, @settled))
}

pub fn withdraw_hint() {
  if @remark is some(:hint(_)) { @remark = none }
}

pub fn report_refusal(spot: Spot) { @remark = :refusal(spot) }

pub fn report_bad_link() { @remark = :bad_link }
