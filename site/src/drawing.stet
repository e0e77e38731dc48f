// Small helpers for drawing on a canvas.
import browser
import colors { Color }
import math { tau }

pub type Pen = CanvasRenderingContext2D

pub data Point { x: F64, y: F64 }

pub fn Point.toward(self, other: Point, share: F64) -> Point {
  Point { x: @x + (other.x - @x) * share, y: @y + (other.y - @y) * share }
}

// Wipes a canvas, and returns a pen that's scaled so that a picture of this size fills it sharply.
pub fn fresh_pen(canvas: HTMLCanvasElement, width: F64, height: F64) -> Pen? {
  scale = F64(canvas.client_width) * window.device_pixel_ratio / width
  across = (width * scale).round().to_int_clamped(1, 8192)
  down = (height * scale).round().to_int_clamped(1, 8192)
  if canvas.width != across or canvas.height != down {
    canvas.width = across
    canvas.height = down
  }

  pen = try canvas.get_context("2d")
  pen.set_transform(F64(across) / width, 0, 0, F64(down) / height, 0, 0)
  pen.clear_rect(0, 0, width, height)
  pen.line_cap = :round
  pen.line_join = :round
  pen
}

pub fn path_through(pen: Pen, points: [Point]) {
  pen.begin_path()
  for point in points { pen.line_to(point.x, point.y) }
}

pub fn circle(pen: Pen, center: Point, radius: F64) {
  pen.begin_path()
  pen.arc(center.x, center.y, radius, 0, tau)
}

pub fn fill(pen: Pen, color: Color) {
  pen.fill_style = "{color}"
  pen.fill()
}

pub fn stroke(pen: Pen, color: Color, width: F64) {
  pen.stroke_style = "{color}"
  pen.line_width = width
  pen.stroke()
}
