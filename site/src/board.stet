// The board, where the player marks the glue.
import browser
import ./animation
import ./board_layout { Cursor, board_height, board_width, cursor_near }
import ./board_picture { BoardScene }
import ./game
import ./honeycomb { sheets_of, warped }
import ./readout { Readout }
import ./screen
import ./stack { Spot }
import ./strokes { Tool }

var pointed: Cursor? = none

// A cursor that's left over from a larger puzzle points at nothing.
live cursor = match @pointed {
  some(at) if game.marked.has_spot(at.spot.gap, at.spot.joint) => some(at)
  else => none
}

// The pockets have moved in an open stack, so none is lit or measured there.
live lit = if game.is_open { none } else { @cursor }

// If a second finger lands, it starts a stroke of its own, and the first is ignored.
var stroking_pointer = 0

live scene = BoardScene {
  ornament: game.ornament,
  marked: game.marked,
  clues: game.clues,
  sheets: warped(sheets_of(game.marked, animation.fan), game.flawed, animation.severity),
  flawed: game.flawed,
  stretch: animation.fan,
  cursor: @lit,
  refused: game.refused,
  hint: game.hint,
}

var resizes = 0

fn keep_drawn(canvas: HTMLCanvasElement) {
  ResizeObserver(_ => @resizes += 1).observe(canvas)
  loop {
    drawn = (@scene, @resizes, screen.pixel_ratio)
    @scene.draw(canvas)
    await until (@scene, @resizes, screen.pixel_ratio) != drawn
  }
}

fn point(event: PointerEvent) -> Spot {
  near = cursor_near(game.marked, event.x / event.width, event.y / event.height)
  @pointed = near
  near.spot
}

fn press(event: PointerEvent) {
  if event.button is not 0 | 2 { return }
  @stroking_pointer = event.id
  game.begin_stroke(if event.button == 2 or event.ctrl { :cross } else { game.tool }, point(event))
}

fn move(event: PointerEvent) {
  spot = point(event)
  if event.id == @stroking_pointer { game.extend_stroke(spot) }
}

fn press_key(event: KeyEvent) {
  if event.ctrl or event.meta or event.alt { return }
  match event.key {
    "ArrowUp" => step(-1, 0)
    "ArrowDown" => step(1, 0)
    "ArrowLeft" => step(0, -1)
    "ArrowRight" => step(0, 1)
    " " | "Enter" => if not event.repeat { mark_cursor(game.tool) }
    "x" | "X" => if not event.repeat { mark_cursor(:cross) }
    "Escape" => game.drop_stroke()
    else => return
  }

  event.prevent_default()
}

// The first key only brings the cursor into sight.
fn step(down: Int, right: Int) {
  @pointed = @cursor?.stepped(game.marked, down, right) else cursor_near(game.marked, 0.0, 0.0)
}

fn mark_cursor(tool: Tool) {
  at = @cursor else return step(0, 0)
  game.begin_stroke(tool, at.spot)
  game.end_stroke()
}

pub view Board() {
  <canvas
    id="board"
    tabindex="0"
    role="application"
    aria-label="The stack, edge on. The arrow keys move, Space marks and X crosses out."
    style.--shape={board_width(game.marked) / board_height(game.marked)}
    on.mount={await keep_drawn(element)}
    on.pointerdown={press(event)}
    on.pointermove={move(event)}
    on.pointerup={if event.id == @stroking_pointer { game.end_stroke() }}
    on.pointercancel={game.drop_stroke()}
    on.pointerleave={if not event.touch { @pointed = none }}
    on.contextmenu={event.prevent_default()}
    on.keydown={press_key(event)}
    on.blur={@pointed = none}
  ></canvas>
  <Readout cursor={@cursor} lit={@lit}/>
}
