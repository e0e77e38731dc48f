// Every way of changing the marks: a stroke, a hint, Clear, Undo and Redo.
import extra/undo { History }
import ./game { Draft, draft_of }
import ./saves
import ./stack { Stack }
import ./stroking

var history = History<Stack>.new()
pub live can_undo = @history.can_undo()
pub live can_redo = @history.can_redo()

// Older steps would put one puzzle's marks on another, or erase another tab's work.
task forget_steps {
  restart on game.fresh_starts

  @history.clear()
}

pub fn end_stroke() {
  ended = stroking.stop() else return
  if ended.gesture == :hold { return }

  // The spots have moved in an open stack, so a press there only shuts it.
  if game.is_open { return game.shut() }
  settle(ended.applied_to(game.settled))
  if ended.is_refused_by(game.settled) { game.report_refusal(ended.start) }
}

pub fn drop_stroke() {
  if stroking.is_marking { game.withdraw_hint() }
  stroking.stop()
}

// Asking once shows a hint, and asking again carries it out.
pub fn ask_for_hint() {
  match copy game.hint {
    some(:step(_, marks)) => settle(marks)
    some(:mistake(spot)) => {
      var marks = copy game.settled
      if marks.put(spot, :blank) { settle(marks) }
    }
    some(:all_found) | none => game.offer_hint()
  }
}

// The player agreed to lose the marks that they saw, and not any that have been saved since.
pub fn clear(seen: Draft) {
  if saves.read(it => draft_of(it, game.shown)) == seen { settle(game.blank) }
}

pub fn undo() {
  var marks = copy game.settled
  if @history.undo(edit marks) { game.save_marks(marks) }
}

pub fn redo() {
  var marks = copy game.settled
  if @history.redo(edit marks) { game.save_marks(marks) }
}

// Changes the marks, as one step to undo.
fn settle(marks: Stack) {
  if marks != game.settled { @history.record(game.settled) }
  game.save_marks(marks)
}
