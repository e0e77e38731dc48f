// Keeps the books in the browser, and holds on to work that it has no room for.
import json
import storage
import widgets/toasts
import ./game
import ./shelf { OldSave, Shelf, old_save_key }

const key = "paper-pineapple-books"

live slot = storage.slot(key, Shelf(), shows_notice: false, on.outside_change: game.catch_up())

// The books as this tab has them, and the save that they were made from.
data Waiting { books: Shelf, base: Shelf }

// A slot whose save has failed stops hearing other tabs, and won't `change` what they've saved. So
// until a save works, the books are kept here, and brought up to date by hand.
var waiting: Waiting? = none
live other_tabs = storage.watch(key, on.outside_change: take_newer_save())

pub live books = @waiting?.books else @slot.value

live old_slot = storage.slot(old_save_key, OldSave {})

// This runs before the tasks of any file that imports this one, so before a puzzle comes up.
task take_in_old_save {
  found = @old_slot.found else return
  if found != @books.taken_in { change(it => it.take_in(found)) }
}

var is_warning = false

task warn {
  run while @is_warning

  message = "Your changes couldn't be saved on this device."
  _ = await toasts.show_with_button(message, "OK", kind: :error, duration: 0s)
  @is_warning = false
}

// A tab that was asleep may have missed another's saves.
pub fn read_again() {
  if @waiting is none { @slot.read_again() } else { take_newer_save() }
}

// Saves a change, along with any that are waiting. A quiet one doesn't repeat the warning.
pub fn change(make_change: pure fn(edit Shelf), is_quiet: Bool = false) {
  take_newer_save()
  if edit @waiting is some(work) { make_change(edit work.books) }
  if @waiting is none { @slot.change(make_change) } else { @slot.set(@books) }

  if not @slot.has_failed {
    @waiting = none
    @is_warning = false
  } else if @waiting is none {
    @waiting = Waiting { books: @slot.value, base: stored() else Shelf() }
    @is_warning = true
  } else if not is_quiet {
    @is_warning = true
  }
}

// Moves any work that's waiting onto what other tabs have saved since.
pub fn take_newer_save() {
  earlier = @waiting else return
  newest = stored() else return
  if newest == earlier.base { return }
  var work = copy earlier
  newest.share_old_save(edit work.base, edit work.books)
  var merged = copy newest
  merged.add_unsaved(work.base, work.books)
  @waiting = Waiting { books: merged, base: newest }
  game.catch_up()
}

fn stored() -> Shelf? { json.try_decode<Shelf>(try Storage.get(:local, key)) }
