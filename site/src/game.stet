// The puzzle that's on the table, and what the player has done to it.
import extra/undo { History }
import ./clues { Clue, Fault, faults, one_per_pocket }
import ./hints { Hint, hint_for }
import ./links { PuzzleId }
import ./ornaments { Ornament }
import ./saves
import ./shelf { Shelf, read_stack }
import ./stack { Spot, Stack }
import ./strokes { Stroke, Tool }

// What's on the table: which puzzle it is, and the marks that are saved for it.
pub data Draft { id: PuzzleId, marks: Text }

fn draft_of(shelf: Shelf, id: PuzzleId) -> Draft { Draft { id, marks: shelf.attempt(id).marks } }

// This is the tab's own, and no save changes it. The address replaces it before anything is drawn.
pub var shown = PuzzleId { ornament: :pineapple, number: 1 }
pub live ornament = @shown.ornament
pub live number = @shown.number
pub live next_ornament = Ornament.all.first_where(it => saves.shelf.hung(it) is none)

// How many times a puzzle has come up, even if it was the one on show.
pub var visits = 0

pub live draft = draft_of(saves.shelf, @shown)
live puzzle = @ornament.puzzle(@number)
pub live clues = @puzzle.clues

// A stroke shows at once, but changes nothing until it ends, so it can always be dropped.
live settled = read_stack(@ornament, @draft.marks) else @puzzle.blank()
var stroke: Stroke? = none
pub live gesture = @stroke?.gesture
live is_marking = @gesture is some(:press | :drag)

// A look is open on the glue that finished the puzzle. The marks may have changed since, so that
// glue is shown in their place, and is never saved.
type Pose = shut | open | look(glue: Stack)

var pose = Pose.shut
pub live is_open = @pose != :shut
pub live is_looking = @pose is :look(_)

// The stack that's on show.
pub live marked = match @pose {
  :shut => @stroke?.applied_to(@settled) else @settled
  :open => @settled
  :look(glue) => glue
}

// The draft as this tab last left it, which the undo steps, the hint and the faults belong to.
var own_draft = @draft

var history = History<Stack>.new()
pub live can_undo = @history.can_undo()
pub live can_redo = @history.can_redo()
pub live has_marks = @settled != @puzzle.blank()

pub var tool = Tool.glue

// The page's answer to what the player last did. A refusal is of glue above or below glue.
type Remark = hint(Hint) | refusal(Spot) | bad_link

var remark: Remark? = none
pub live refused = if @remark is some(:refusal(spot)) { some(spot) } else { none }
pub live is_link_bad = @remark is some(:bad_link)

// A stroke only hides the hint at first, since it may yet turn out to be a hold.
pub live hint = if @remark is some(:hint(offered)) and not @is_marking {
  some(offered)
} else {
  none
}

live current_faults = faults(@marked, @clues)
pub live is_finished = @is_open and @current_faults.is_empty()

// Only opening the ornament reveals a fault, but it then stays in sight until it changes.
var revealed = List<Fault>()
pub live flawed = one_per_pocket(@current_faults.filter(fault => @revealed.has(fault)))

// The proofs are about `hint_for` and `faults`. These check that the page shows their answers for
// the puzzle and the marks that are on the table, and not for earlier ones.
tested claim if @hint is some(shown) { shown == hint_for(@puzzle, @marked) }

tested claim if @is_open {
  @flawed
    == one_per_pocket(faults(if @pose is :look(glue) { glue } else { @settled }, @puzzle.clues))
}

// A look is only ever at a finished puzzle, and it's open with the right glue.
tested claim if @is_looking { @is_finished and saves.shelf.is_finished(@shown) }

// A finished puzzle's marks may have changed since, so their glue has to be right too.
pub fn has_unfinished_marks() -> Bool {
  @has_marks and not (saves.shelf.is_finished(@shown) and faults(@settled, @clues).is_empty())
}

pub fn bring_up(id: PuzzleId) {
  @shown = id
  @visits += 1
  saves.change(it => it.visit(id), is_quiet: true)
  start_afresh()
}

pub fn start_look() {
  if saves.shelf.finished_glue(@shown) is some(glue) { set_pose(:look(glue)) }
}

pub fn report_bad_link() { @remark = :bad_link }

pub fn open() {
  set_pose(:open)
  @revealed = @current_faults
  if @is_finished { finish(@draft, @clues) }
}

pub fn toggle_open() {
  if @is_open { set_pose(:shut) } else { open() }
}

// Asking once shows a hint, and asking again carries it out.
pub fn ask_for_hint() {
  match copy @hint {
    some(:step(_, marks)) => settle(marks)
    some(:mistake(spot)) => {
      var marks = copy @settled
      if marks.put(spot, :blank) { settle(marks) }
    }
    some(:all_found) | none => {
      set_pose(:shut)
      @remark = :hint(hint_for(@puzzle, @settled))
    }
  }
}

pub fn choose_tool(chosen: Tool) { @tool = chosen }

pub fn begin_stroke(with_tool: Tool, start: Spot) { @stroke = Stroke(with_tool, start) }

pub fn extend_stroke(spot: Spot, is_wobble: Bool) {
  if edit @stroke is some(stroke) { stroke.reach(spot, is_wobble: is_wobble) }
}

pub fn linger() {
  if edit @stroke is some(stroke) { stroke.linger() }
}

pub fn drop_stroke() {
  if @is_marking and @remark is some(:hint(_)) { @remark = none }
  @stroke = none
}

pub fn end_stroke() {
  ended = @stroke.take() else return
  if ended.gesture == :hold { return }

  // The spots have moved in an open stack, so a press there only shuts it.
  if @is_open { return set_pose(:shut) }
  settle(ended.applied_to(@settled))
  if ended.is_refused_by(@settled) { @remark = :refusal(ended.start) }
}

// The player agreed to lose the marks that they saw, and not any that have been saved since.
pub fn clear(seen: Draft) {
  if saves.read(it => draft_of(it, @shown)) == seen { settle(@puzzle.blank()) }
}

pub fn step_back() {
  var marks = copy @settled
  if @history.undo(edit marks) { save_marks(marks) }
}

pub fn step_forward() {
  var marks = copy @settled
  if @history.redo(edit marks) { save_marks(marks) }
}

fn settle(marks: Stack) {
  if marks != @settled { @history.record(@settled) }
  save_marks(marks)
}

fn save_marks(marks: Stack) {
  set_pose(:shut)
  seen = copy @draft
  is_kept = saves.change(
    it => it.keep_marks(seen.id, seen.marks, marks.written()),
    is_quiet: marks == @settled,
  )

  // They aren't kept if the change turns up newer marks, which this tab had missed.
  if is_kept { @own_draft = @draft } else { start_afresh() }
}

fn finish(opened: Draft, its_clues: [Clue]) {
  saves.change(it => it.finish(opened.id, opened.marks, its_clues))
}

// Once another tab has changed this puzzle's marks, undoing here could erase its work.
task catch_up {
  run while @draft != @own_draft

  start_afresh()
}

fn start_afresh() {
  set_pose(:shut)
  @history.clear()
  @revealed.clear()
  @own_draft = @draft
}

// A stroke and a remark are about the stack as it was, so they go even if the pose is the same.
fn set_pose(pose: Pose) {
  @pose = pose
  @stroke = none
  @remark = none
}
