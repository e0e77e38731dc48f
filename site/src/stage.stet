// The stage, where the ornament hangs.
import browser
import extra/gestures
import ./animation
import ./game
import ./honeycomb { sheets_of, warped }
import ./ornament_picture { OrnamentScene, picture_height, picture_width }
import ./painter { painter }
import ./ring { ring_of }

live stretched = sheets_of(game.marked, 1.0)
live shown_ring = ring_of(warped(@stretched, game.flawed, animation.severity))

live scene = OrnamentScene {
  ornament: game.ornament,
  ring: @shown_ring,
  flawed: game.flawed,
  fan: animation.fan,
  turn: animation.turn,
  cheer: animation.cheer,
}

// On a phone the stage is below the board, where its best moment would be missed.
task show_off {
  run while game.is_finished
  restart on game.visits

  await next_draw()
  Window.scroll_into_view("stage")
}

var pointers = gestures.Pointers.new()

// Otherwise a hand that was pulling one puzzle would go on to open the next, and one that was
// spinning the ornament as a look ended would fan it open again, and hang it.
task drop_pull {
  restart on game.visits, game.is_looking

  @pointers = gestures.Pointers.new()
  animation.lose_hold()
}

fn lift(event: PointerEvent) {
  if @pointers.lift(event) { game.toggle_open() } else { animation.let_go() }
}

fn cancel(event: PointerEvent) {
  @pointers.cancel(event)
  animation.lose_hold()
}

pub view Stage() {
  live picture = painter(@scene, OrnamentScene.draw)
  live state = if game.is_open { "fanned open" } else { "folded shut" }

  <figure class="stage">
    <canvas
      id="stage"
      role="img"
      aria-label="{game.ornament.title}, {@state}"
      style.aspect-ratio="{picture_width} / {picture_height}"
      on.mount={@picture.attach(element)}
      on.pointerdown={if event.button == 0 { @pointers.press(event) }}
      on.pointermove={
        if @pointers.move(event) is some(moved) { animation.pull(moved.dx, event.width) }
      }
      on.pointerup={lift(event)}
      on.pointercancel={cancel(event)}
    ></canvas>
    <figcaption>
      if game.is_open { "Drag to spin it." } else { "← Pull it open whenever you like." }
    </figcaption>
  </figure>
}
