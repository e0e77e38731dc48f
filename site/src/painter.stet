// Keeps a canvas drawn. Every picture on the page has one of these painters.
import browser
import ./screen

// A scene has all that it takes to draw a picture, so `draw` only runs again when that changes, or
// the canvas does. A painter that `takes_turns` waits for a frame that no other such one has taken.
pub helper painter<Scene: Equal + Copy + Owned>(
  scene: Scene,
  draw: later nonblocking fn(Scene, HTMLCanvasElement),
  takes_turns: Bool = false,
) {
  var canvas: HTMLCanvasElement? = none
  var width = 0

  // How often the canvas has come back blank, after the browser's graphics restarted.
  var restorations = 0

  // Call this from the canvas's `on.mount`.
  pub fn attach(canvas: HTMLCanvasElement) {
    @canvas = canvas
    @width = canvas.client_width
    ResizeObserver(_ => @width = canvas.client_width).observe(canvas)
    canvas.on_contextrestored(_ => @restorations += 1)
  }

  task keep_drawn {
    run while @canvas is some(canvas)
    restart on scene, @width, @restorations, screen.pixel_ratio

    if takes_turns { await take_frame() }
    draw(scene, canvas)
  }
}

var last_frame_taken = 0.0

fn take_frame() {
  loop {
    frame = await Window.next_frame()
    if replace(edit @last_frame_taken, frame) != frame { return }
  }
}
