// The board, where the player marks the glue.
import browser
import ./board_layout { board_height, board_width }
import ./board_picture { BoardScene }
import ./game
import ./honeycomb { sheets_of }

live scene = BoardScene {
  ornament: game.ornament,
  marked: game.marked,
  clues: game.clues,
  sheets: sheets_of(game.marked, 0.0),
}

var resizes = 0

fn keep_drawn(canvas: HTMLCanvasElement) {
  ResizeObserver(_ => @resizes += 1).observe(canvas)
  loop {
    drawn = (@scene, @resizes)
    @scene.draw(canvas)
    await until (@scene, @resizes) != drawn
  }
}

pub view Board() {
  <canvas
    id="board"
    role="img"
    aria-label="The stack, edge on"
    style.aspect-ratio="{board_width(game.marked)} / {board_height(game.marked)}"
    on.mount={await keep_drawn(element)}
  ></canvas>
}
