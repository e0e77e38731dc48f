// The stage, where the ornament hangs.
import browser
import ./animation
import ./drawing { Point, fresh_pen, path_through, stroke }
import ./game
import ./honeycomb { sheets_of, warped }
import ./ornament_picture { OrnamentScene, picture_height, picture_width }
import ./ring { ring_of }

live stretched = sheets_of(game.marked, 1.0)
live shown_ring = ring_of(warped(@stretched, game.flawed, animation.severity))

live scene = OrnamentScene {
  ornament: game.ornament,
  ring: @shown_ring,
  flawed: game.flawed,
  fan: animation.fan,
  turn: animation.turn,
}

var resizes = 0

fn keep_drawn(canvas: HTMLCanvasElement) {
  ResizeObserver(_ => @resizes += 1).observe(canvas)
  loop {
    drawn = (@scene, @resizes)
    draw(canvas)
    await until (@scene, @resizes) != drawn
  }
}

fn draw(canvas: HTMLCanvasElement) {
  pen = fresh_pen(canvas, picture_width, picture_height) else return
  @scene.draw(pen)
}

pub view Stage() {
  live state = if game.is_open { "fanned open" } else { "folded shut" }

  <canvas
    id="stage"
    role="img"
    aria-label="{game.ornament.title}, {@state}"
    style.aspect-ratio="{picture_width} / {picture_height}"
    on.mount={await keep_drawn(element)}
  ></canvas>
}
