// The puzzle that's on the table, and what the player has done to it.
import extra/undo { History }
import ./clues { Fault, faults, one_per_pocket }
import ./ornaments { Ornament }
import ./stack { Spot, Stack }
import ./strokes { Stroke, Tool }

pub var ornament = Ornament.pineapple
pub var number: u32 = 1

live puzzle = @ornament.puzzle(@number)
pub live clues = @puzzle.clues

// A stroke shows at once, but changes nothing until it ends, so it can always be dropped.
var settled = @puzzle.blank()
var stroke: Stroke? = none

pub live marked = if @stroke is some(stroke) and not @is_open {
  stroke.applied_to(@settled)
} else {
  @settled
}

var history = History<Stack>.new()
pub live can_undo = @history.can_undo()
pub live can_redo = @history.can_redo()
pub live has_marks = @settled != @puzzle.blank()

pub var tool = Tool.glue

// Where the player last tried to put glue above or below glue.
pub var refused: Spot? = none

pub var is_open = false

live current_faults = faults(@marked, @clues)
pub live is_finished = @is_open and @current_faults.is_empty()

// Only opening the ornament reveals a fault, but it then stays in sight until it changes.
var revealed = List<Fault>()
pub live flawed = one_per_pocket(@current_faults.filter(fault => @revealed.has(fault)))

pub fn open() {
  shut()
  @revealed = @current_faults
  @is_open = true
}

pub fn toggle_open() {
  if @is_open { shut() } else { open() }
}

pub fn choose_tool(chosen: Tool) { @tool = chosen }

pub fn begin_stroke(with_tool: Tool, start: Spot) {
  @stroke = Stroke { tool: with_tool, start, end: start.joint }
}

pub fn extend_stroke(joint: Int) {
  if edit @stroke is some(stroke) { stroke.end = joint }
}

pub fn drop_stroke() { @stroke = none }

pub fn end_stroke() {
  ended = @stroke.take() else return

  // The spots have moved in an open stack, so a press there only shuts it.
  if @is_open { return shut() }
  settle(ended.applied_to(@settled))
  if ended.is_refused_by(@settled) { @refused = ended.start }
}

pub fn clear() { settle(@puzzle.blank()) }

pub fn step_back() {
  if @history.undo(edit @settled) { shut() }
}

pub fn step_forward() {
  if @history.redo(edit @settled) { shut() }
}

fn settle(take stack: Stack) {
  if stack != @settled { @history.record(replace(edit @settled, stack)) }
  shut()
}

// Every change to the marks ends here, since what was being shown no longer applies.
pub fn shut() {
  @stroke = none
  @refused = none
  @is_open = false
}
