import widgets/tooltips
import ./board { Board }
import ./controls { Actions, Toolbar, press_shortcut }
import ./game
import ./stage { Stage }
import ./status { Status }

view Page() {
  <div class="page dark" on.keydown={press_shortcut(event)}>
    <header class="masthead">
      <h1>"Glue for a " <em>"Paper Pineapple"</em></h1>
      <p>"Find the hidden glue from the pockets it makes, then fan the ornament open."</p>
    </header>
    <main>
      <section class="worktop light" aria-label="Puzzle">
        <header>
          <h2>"{game.ornament.title} " <small>"No. {game.number}"</small></h2>
          <Toolbar/>
        </header>
        <Board/>
        <footer>
          <Status/>
          <Actions/>
        </footer>
      </section>
      <section class="stage" aria-label="Ornament"><Stage/></section>
    </main>
    <tooltips.Tooltips/>
  </div>
}
