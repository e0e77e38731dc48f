// The stage, where the ornament hangs.
import browser
import extra/gestures
import ./animation
import ./confetti { draw_confetti }
import ./drawing { Point, fresh_pen }
import ./game
import ./honeycomb { sheets_of, warped }
import ./ornament_picture { OrnamentScene, picture_height, picture_width }
import ./ring { ring_of }
import ./screen

live stretched = sheets_of(game.marked, 1.0)
live shown_ring = ring_of(warped(@stretched, game.flawed, animation.severity))

live scene = OrnamentScene {
  ornament: game.ornament,
  ring: @shown_ring,
  flawed: game.flawed,
  fan: animation.fan,
  turn: animation.turn,
}

// How often the canvas has been resized, or has come back blank after the graphics restarted.
var wipes = 0

fn keep_drawn(canvas: HTMLCanvasElement) {
  ResizeObserver(_ => @wipes += 1).observe(canvas)
  canvas.on_contextrestored(_ => @wipes += 1)
  loop {
    drawn = (@scene, animation.cheer, @wipes, screen.pixel_ratio)
    draw(canvas)
    await until (@scene, animation.cheer, @wipes, screen.pixel_ratio) != drawn
  }
}

fn draw(canvas: HTMLCanvasElement) {
  pen = fresh_pen(canvas, picture_width, picture_height) else return
  draw_confetti(pen, Point { x: picture_width / 2.0, y: 260.0 }, animation.cheer)
  @scene.draw(pen)
}

// On a phone the stage is below the board, where its best moment would be missed.
task show_off {
  run while game.is_finished
  restart on game.visits

  await next_draw()
  Window.scroll_into_view("stage")
}

var pointers = gestures.Pointers.new()

// Otherwise a hand that was pulling one puzzle would go on to open the next, and one that was
// spinning the ornament as a look ended would fan it open again, and hang it.
task drop_pull {
  restart on game.visits, game.is_looking

  @pointers = gestures.Pointers.new()
  animation.lose_hold()
}

fn lift(event: PointerEvent) {
  if @pointers.lift(event) { game.toggle_open() } else { animation.let_go() }
}

fn cancel(event: PointerEvent) {
  @pointers.cancel(event)
  animation.lose_hold()
}

pub view Stage() {
  live state = if game.is_open { "fanned open" } else { "folded shut" }

  <figure class="stage">
    <canvas
      id="stage"
      role="img"
      aria-label="{game.ornament.title}, {@state}"
      style.aspect-ratio="{picture_width} / {picture_height}"
      on.mount={await keep_drawn(element)}
      on.pointerdown={if event.button == 0 { @pointers.press(event) }}
      on.pointermove={
        if @pointers.move(event) is some(moved) { animation.pull(moved.dx, event.width) }
      }
      on.pointerup={lift(event)}
      on.pointercancel={cancel(event)}
    ></canvas>
    <figcaption>
      if game.is_open { "Drag to spin it." } else { "← Pull it open whenever you like." }
    </figcaption>
  </figure>
}
