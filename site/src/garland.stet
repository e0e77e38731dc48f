// The garland, where the player picks an ornament, and where the finished ones hang open.
import browser
import widgets/tabs
import ./game
import ./navigation
import ./ornament_picture { draw_miniature, picture_height, picture_width }
import ./ornaments { Ornament }
import ./saves
import ./screen

pub view Garland() {
  <tabs.Tabs
    id="garland"
    class="garland"
    aria-label="Ornaments"
    items={Ornament.all}
    selected={game.ornament}
    on.select={navigation.choose(value)}
  >
    view label(ornament) {
      hung = saves.shelf.hung(ornament)
      <canvas
        key={hung?.written() else ""}
        class.unfinished={hung is none}
        style.aspect-ratio="{picture_width} / {picture_height}"
        on.mount={await keep_drawn(element, ornament)}
      ></canvas>
      <span>
        {ornament.title}
        if hung is not none { <span class="sr-only">", finished"</span> }
      </span>
    }
  </tabs.Tabs>
}

fn keep_drawn(canvas: HTMLCanvasElement, ornament: Ornament) {
  ResizeObserver(_ => draw(canvas, ornament)).observe(canvas)
  canvas.on_contextrestored(_ => draw(canvas, ornament))
  loop {
    await screen.next_pixel_ratio()
    draw(canvas, ornament)
  }
}

fn draw(canvas: HTMLCanvasElement, ornament: Ornament) {
  draw_miniature(canvas, ornament, saves.shelf.hung(ornament))
}
