// The book, which lists the puzzles of one ornament that are marked or finished.
import browser
import icons { Icon }
import widgets/dialog
import ./game
import ./links { Number, PuzzleId, last_number, parse_number }
import ./navigation
import ./ornament_picture { MiniatureScene }
import ./ornaments { Ornament }
import ./painter { painter }
import ./saves
import ./shelf { Entry }
import ./stack { Stack }

pub view BookButton() {
  <button class="ghost" on.click={navigation.open_book()}>
    <Icon name={icons.book_open}/>"Book"
  </button>
  if navigation.is_book_open { <Book on.close={navigation.close_book()}/> }
}

view Book(on.close) {
  live entries = saves.shelf.entries(game.ornament)
  live finished = @entries.count(entry => entry.glue is not none)

  // A book may have thousands of entries, so only these have their pictures.
  var in_sight = Set<Number>()

  fn watch_plates(list: HTMLElement) {
    observer = IntersectionObserver(changes => for change in changes { note_sight(change) })
    loop {
      watched = @finished
      for plate in list.query_selector_all(".finished") { observer.observe(plate) }
      await until @finished != watched
      await next_draw()
    }
  }

  fn note_sight(change: IntersectionObserverEntry) {
    number = parse_number(change.target.get_attribute("data-number") else "") else return
    if change.is_intersecting {
      _ = @in_sight.add(number)
    } else {
      _ = @in_sight.swap_remove(number)
    }
  }

  fn turn_to(number: Number) {
    navigation.go_to(PuzzleId { ornament: game.ornament, number })
  }

  fn pick(entry: Entry) {
    if entry.glue is none { return turn_to(entry.number) }
    navigation.look_at(PuzzleId { ornament: game.ornament, number: entry.number })
  }

  <dialog.Dialog class="book" aria-label="{game.ornament.title} book" on.close={on.close()}>
    <header>
      <hgroup>
        <h2 tabindex="-1" autofocus>"{game.ornament.title} book"</h2>
        <p id="tally">"{@finished} finished, {@entries.size - @finished} started"</p>
      </hgroup>
      <button class="ghost icon" aria-label="Close the book" on.click={on.close()}>
        <Icon name={icons.x}/>
      </button>
    </header>
    <GoTo on.go={turn_to(value)}/>
    <div class="entries" tabindex="-1" on.mount={await watch_plates(element)}>
      if @entries.is_empty() {
        <p class="empty">
          "Nothing here yet. Mark a spot on any puzzle, and this book will keep it."
        </p>
      }
      <ul>
        for entry in @entries key entry.number {
          <li>
            <button
              class="plain"
              aria-current={if entry.number == game.number { "true" }}
              on.click={pick(entry)}
            >
              if entry.glue is some(glue) {
                <span class="plate finished" data-number={entry.number}>
                  if @in_sight.has(entry.number) { <Picture ornament={game.ornament} glue={glue}/> }
                </span>
              } else {
                <span class="plate started"><Icon name={icons.droplet}/></span>
              }
              "No. {entry.number}, {if entry.glue is none { "started" } else { "finished" }}"
            </button>
          </li>
        }
      </ul>
    </div>
  </dialog.Dialog>
}

view GoTo(on.go: Number) {
  var typed = ""
  var is_refused = false

  fn submit() {
    if parse_number(@typed) is some(number) { on.go(number) } else { @is_refused = true }
  }

  <form class="go-to" on.submit={submit()}>
    <label for="go-to">"Go to No."</label>
    <input
      id="go-to"
      inputmode="numeric"
      autocomplete="off"
      aria-invalid={@is_refused}
      aria-describedby="go-to-refusal"
      value={edit @typed}
      on.input={@is_refused = false}
    />
    <button class="primary">"Go"</button>
    <p id="go-to-refusal" class="danger" role="alert">
      if @is_refused { "Give a number from 1 to {last_number}." }
    </p>
  </form>
}

// Drawing a screenful of pictures at once would hold the book up, so they take a frame each.
view Picture(ornament: Ornament, glue: Stack) {
  live picture = painter(MiniatureScene { ornament, glue }, MiniatureScene.draw, takes_turns: true)

  <canvas aria-hidden="true" on.mount={@picture.attach(element)}></canvas>
}
