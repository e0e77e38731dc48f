// Keeps the shelf in the browser, and holds on to work that it has no room for.
//
// A tab that was asleep may have missed another's saves. So `shelf` is only for showing, and
// whatever acts on it goes through `read` or `change`, which start from the newest save.
import json
import storage
import widgets/toasts
import ./shelf { OldSave, Shelf, old_save_key }

const key = "paper-pineapple-books"

live slot = storage.slot(key, Shelf(), shows_notice: false)

// The shelf as this tab has it, and the save that it was made from.
data Waiting { shelf: Shelf, base: Shelf }

// A slot whose save has failed stops hearing other tabs, and won't `change` what they've saved. So
// until a save works, the shelf is kept here, and brought up to date by hand.
var waiting: Waiting? = none
live other_tabs = storage.watch(key, on.outside_change: if @waiting is not none { refresh() })

pub live shelf = @waiting?.shelf else @slot.value

// Brings `shelf` up to date with any saves that this tab has missed.
pub fn refresh() {
  if edit @waiting is some(work) { take_newer_save(edit work) } else { @slot.read_again() }
}

pub fn read<Answer: Owned>(ask: fn(Shelf) -> Answer) -> Answer {
  refresh()
  ask(@shelf)
}

// Saves a change, along with any that are waiting. A quiet one doesn't repeat the warning.
pub fn change<Answer: Owned>(
  make_change: pure fn(edit Shelf) -> Answer,
  is_quiet: Bool = false,
) -> Answer {
  var work = @waiting.take() else return change_saved(make_change)
  take_newer_save(edit work)
  answer = make_change(edit work.shelf)
  @slot.set(work.shelf)
  if @slot.has_failed { @waiting = work }
  @is_warning = @slot.has_failed and (@is_warning or not is_quiet)
  answer
}

// Nothing is waiting, so if this fails it's the first to, and even a quiet change is warned of.
fn change_saved<Answer: Owned>(make_change: pure fn(edit Shelf) -> Answer) -> Answer {
  answer = @slot.change(make_change)
  if @slot.has_failed {
    @waiting = Waiting { shelf: @slot.value, base: stored() else Shelf() }
    @is_warning = true
  }

  answer
}

// Moves work that's waiting onto what other tabs have saved since.
fn take_newer_save(edit work: Waiting) {
  newest = stored() else return
  if newest == work.base { return }
  newest.share_old_save(edit work.base, edit work.shelf)
  var merged = copy newest
  merged.add_unsaved(work.base, work.shelf)
  work = Waiting { shelf: merged, base: newest }
}

fn stored() -> Shelf? { json.try_decode<Shelf>(try Storage.get(:local, key)) }

var is_warning = false

task warn {
  run while @is_warning

  message = "Your changes couldn't be saved on this device."
  _ = await toasts.show_with_button(message, "OK", kind: :error, duration: 0s)
  @is_warning = false
}

live old_slot = storage.slot(old_save_key, OldSave {})

// This runs before the tasks of any file that imports this one, so before a puzzle comes up.
task take_in_old_save {
  found = @old_slot.found else return
  if found != @shelf.taken_in { change(it => it.take_in(found)) }
}
