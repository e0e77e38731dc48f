// The book, which lists the puzzles of one ornament that are marked or finished.
import browser
import icons { Icon }
import widgets/dialog
import ./game
import ./links { Number, PuzzleId, last_number, parse_number }
import ./ornament_picture { draw_miniature }
import ./ornaments { Ornament }
import ./screen
import ./stack { Stack }

pub view BookButton() {
  var is_open = false

  // Back, Forward and a pasted link shut it too.
  task shut_on_moving {
    restart on game.shown

    @is_open = false
  }

  fn open() {
    game.read_saves()
    @is_open = true
  }

  <button class="ghost" on.click={open()}><Icon name={icons.book_open}/>"Book"</button>
  if @is_open { <Book on.close={@is_open = false}/> }
}

view Book(on.close) {
  live entries = game.shelf.entries(game.ornament)
  live finished = @entries.count(entry => entry.glue is not none)

  fn turn_to(number: Number) {
    game.go_to(PuzzleId { ornament: game.ornament, number })
    on.close()
  }

  <dialog.Dialog class="book" aria-label="{game.ornament.title} book" on.close={on.close()}>
    <header>
      <hgroup>
        <h2 tabindex="-1" autofocus>"{game.ornament.title} book"</h2>
        <p id="tally">"{@finished} finished, {@entries.size - @finished} started"</p>
      </hgroup>
      <button class="ghost icon" aria-label="Close the book" on.click={on.close()}>
        <Icon name={icons.x}/>
      </button>
    </header>
    <GoTo on.go={turn_to(value)}/>
    <div class="entries" tabindex="-1">
      if @entries.is_empty() {
        <p class="empty">
          "Nothing here yet. Mark a spot on any puzzle, and this book will keep it."
        </p>
      }
      <ul>
        for entry in @entries key entry.number {
          <li>
            <button
              class="plain"
              aria-current={if entry.number == game.number { "true" }}
              on.click={turn_to(entry.number)}
            >
              if entry.glue is some(glue) {
                <Picture ornament={game.ornament} glue={glue}/>
              } else {
                <span class="plate"><Icon name={icons.droplet}/></span>
              }
              "No. {entry.number}, {if entry.glue is none { "started" } else { "finished" }}"
            </button>
          </li>
        }
      </ul>
    </div>
  </dialog.Dialog>
}

view GoTo(on.go: Number) {
  var typed = ""
  var is_refused = false

  fn submit() {
    if parse_number(@typed) is some(number) { on.go(number) } else { @is_refused = true }
  }

  <form class="go-to" on.submit={submit()}>
    <label for="go-to">"Go to No."</label>
    <input
      id="go-to"
      inputmode="numeric"
      autocomplete="off"
      aria-invalid={@is_refused}
      aria-describedby="go-to-refusal"
      value={edit @typed}
      on.input={@is_refused = false}
    />
    <button class="primary">"Go"</button>
    <p id="go-to-refusal" class="danger" role="alert">
      if @is_refused { "Give a number from 1 to {last_number}." }
    </p>
  </form>
}

// A book may have thousands of these, so one has pixels only while it's in sight.
view Picture(ornament: Ornament, glue: Stack) {
  var is_in_sight = false
  var resizes = 0
  live look = (@is_in_sight, @resizes, screen.pixel_ratio)

  fn keep_drawn(canvas: HTMLCanvasElement) {
    IntersectionObserver(changes => for change in changes { @is_in_sight = change.is_intersecting })
      .observe(canvas)
    ResizeObserver(_ => @resizes += 1).observe(canvas)
    loop {
      drawn = @look
      if @is_in_sight { draw_miniature(canvas, ornament, glue) } else { canvas.width = 0 }
      await until @look != drawn
    }
  }

  <canvas class="plate" aria-hidden="true" on.mount={await keep_drawn(element)}></canvas>
}
