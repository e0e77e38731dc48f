// The book, which lists the puzzles of one ornament that are marked or finished.
import icons { Icon }
import widgets/dialog
import ./game
import ./links { Number, PuzzleId }

pub view BookButton() {
  var is_open = false

  // Back, Forward and a pasted link shut it too.
  task shut_on_moving {
    restart on game.shown

    @is_open = false
  }

  <button
    class="ghost"
    on.click={
      game.read_saves()
      @is_open = true
    }
  >
    <Icon name={icons.book_open}/>"Book"
  </button>
  if @is_open { <Book on.close={@is_open = false}/> }
}

view Book(on.close) {
  live entries = game.shelf.entries(game.ornament)
  live finished = @entries.count(entry => entry.glue is not none)

  fn turn_to(number: Number) {
    game.go_to(PuzzleId { ornament: game.ornament, number })
    on.close()
  }

  <dialog.Dialog class="book" aria-label="{game.ornament.title} book" on.close={on.close()}>
    <header>
      <hgroup>
        <h2 tabindex="-1" autofocus>"{game.ornament.title} book"</h2>
        <p id="tally">"{@finished} finished, {@entries.size - @finished} started"</p>
      </hgroup>
      <button class="ghost icon" aria-label="Close the book" on.click={on.close()}>
        <Icon name={icons.x}/>
      </button>
    </header>
    <div class="entries" tabindex="-1">
      if @entries.is_empty() {
        <p class="empty">
          "Nothing here yet. Mark a spot on any puzzle, and this book will keep it."
        </p>
      }
      <ul>
        for entry in @entries key entry.number {
          <li>
            <button
              class="plain"
              aria-current={if entry.number == game.number { "true" }}
              on.click={turn_to(entry.number)}
            >
              <span class="plate"><Icon name={icons.droplet}/></span>
              "No. {entry.number}, {if entry.glue is none { "started" } else { "finished" }}"
            </button>
          </li>
        }
      </ul>
    </div>
  </dialog.Dialog>
}
