import ./board { Board }
import ./game

view Page() {
  <div class="page dark">
    <header class="masthead">
      <h1>"Glue for a " <em>"Paper Pineapple"</em></h1>
      <p>"Find the hidden glue from the pockets it makes, then fan the ornament open."</p>
    </header>
    <main>
      <section class="worktop light" aria-label="Puzzle">
        <header><h2>"{game.ornament.title} " <small>"No. {game.number}"</small></h2></header>
        <Board/>
      </section>
    </main>
  </div>
}
