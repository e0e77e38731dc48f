// Every way of moving between puzzles: the address, the garland, New puzzle and the book.
import router
import ./game
import ./links { PuzzleId, parse_link }
import ./ornaments { Ornament }
import ./saves
import ./shelf { Shelf }

// `router.fragment` would decode it, and so accept links that aren't exact.
live link = Text(router.url.cut('#').1 else "")

pub var is_book_open = false

// This brings up the first puzzle. After that, the address and the table only differ after Back,
// Forward or a pasted link.
task follow_address {
  loop {
    open_link()
    await until @link != game.shown.link()
  }
}

fn open_link() {
  linked = parse_link(@link)
  arrive_at(saves.read(it => linked else it.latest_puzzle()))
  if linked is none {
    if @link != "" { game.report_bad_link() }
    router.replace("#{game.shown.link()}")
  }
}

pub fn choose(ornament: Ornament) {
  if ornament != game.ornament { go_to(saves.read(it => it.last_visited(ornament))) }
}

pub fn next_puzzle() { go_to(saves.read(it => it.next_fresh(game.shown))) }

pub fn go_to(id: PuzzleId) {
  if id != game.shown { router.step("#{id.link()}") }
  arrive_at(id)
}

// Brings a finished puzzle up with its ornament open, just to look at.
pub fn look_at(id: PuzzleId) {
  // All that a look adds to the save is its visit, which changes no marks and nothing that hangs.
  // Like any save, it also carries earlier work that was waiting for room.
  claim never uses Shelf.finish except [saves.take_newer_save]
  claim never uses Shelf.keep_marks except [saves.take_newer_save]
  claim never uses Shelf.take_in except [saves.take_newer_save]

  go_to(id)
  game.start_look()
}

fn arrive_at(id: PuzzleId) {
  close_book()
  game.bring_up(id)
}

pub fn open_book() {
  saves.refresh()
  @is_book_open = true
}

pub fn close_book() { @is_book_open = false }
