// The page, which lays out the other views.
import widgets/dialog
import widgets/tabs
import widgets/toasts
import widgets/tooltips
import ./board { Board }
import ./book { BookButton }
import ./controls { Actions, CopyLink, Toolbar, press_shortcut }
import ./edits
import ./game
import ./garland { Garland }
import ./help { Key }
import ./presses
import ./stage { Stage }
import ./status { Status }

// Undo doesn't outlast a reload, so no control may clear unfinished marks without a yes.
claim before edits.clear {
  game.has_unfinished_marks returned false or dialog.confirm returned true
}

view Page() {
  <div class="page light" on.mount={presses.drop_strays()} on.keydown={press_shortcut(event)}>
    <header class="masthead">
      <hgroup>
        <h1>"Glue for a " <em>"Paper Pineapple"</em></h1>
        <p>"Find the hidden glue from the pockets it makes, then fan the ornament open."</p>
      </hgroup>
      <Garland/>
    </header>
    <main>
      <tabs.Panel id="garland" class="table">
        <Worktop/>
        <Stage/>
      </tabs.Panel>
    </main>
    <tooltips.Tooltips/>
    <dialog.ConfirmDialog/>
    <toasts.ToastList/>
  </div>
}

view Worktop() {
  <section class="worktop" aria-label="Puzzle">
    <header>
      <div class="title">
        <h2>"{game.ornament.title} " <small>"No. {game.number}"</small></h2>
        <BookButton/>
        <CopyLink/>
      </div>
      <Toolbar/>
    </header>
    <Key/>
    <Board/>
    <footer>
      <Status/>
      <Actions/>
    </footer>
  </section>
}
