// Draws the ornament, as a ring of sheets that fan out from an upright spine.
import browser
import colors { Color }
import math { pi, tau }
import ./clues { Fault, flaw_at }
import ./confetti { draw_confetti }
import ./drawing { Pen, Point, fill, fresh_pen, path_through, stroke }
import ./honeycomb { blend, sheets_of }
import ./inks { flaw_color, hex, mix, multiply, paper }
import ./ornaments { Ornament }
import ./outlines { outline_of }
import ./ring { Ring, levels_per_cell, ring_of }
import ./stack { Stack }
import ./trimmings { draw_behind, draw_in_front }

pub const picture_width = 460.0
pub const picture_height = 600.0

// A shut ornament hangs a little ajar, so that the player can see the glue take hold.
const ajar = 1.5

// It's seen from slightly above, so what's nearer is drawn lower.
const tilt = 0.1

pub data OrnamentScene {
  ornament: Ornament,
  ring: Ring,
  flawed: List<Fault> = [],
  fan: F64 = 1.0,
  turn: F64 = 0.0,
  cheer: F64 = 0.0,  // How many seconds the confetti has been falling for.
}

pub fn OrnamentScene.draw(self, canvas: HTMLCanvasElement) {
  pen = fresh_pen(canvas, picture_width, picture_height) else return
  draw_confetti(pen, Point { x: picture_width / 2.0, y: 260.0 }, @cheer)
  pen.save()
  pen.translate(picture_width / 2.0, outline_of(@ornament).headroom)
  if @fan < 1.0 { @draw_promise(pen) }
  draw_behind(pen, @ornament)
  @draw_body(pen)
  draw_in_front(pen, @ornament)
  pen.restore()
}

// A still picture, which is open if there's `glue` to make it from, and otherwise folded.
pub data MiniatureScene { ornament: Ornament, glue: Stack? }

pub fn MiniatureScene.draw(self, canvas: HTMLCanvasElement) {
  ring = ring_of(sheets_of(@glue else Stack(@ornament.gaps, @ornament.cells), 1.0))
  fan = if @glue is none { 0.0 } else { 1.0 }
  OrnamentScene { ornament: @ornament, ring, fan }.draw(canvas)
}

fn OrnamentScene.draw_body(self, pen: Pen) {
  for sheet in @back_to_front() { @draw_sheet(pen, sheet) }
  for gap in 0..@ring.gaps.size {
    if @heading(gap).cos() + @heading(gap + 1).cos() > 0.2 { @draw_gap(pen, gap) }
  }
}

// The sheets at the back of a fully open ornament can't be seen, and are left out.
fn OrnamentScene.back_to_front(self) -> List<Int> {
  var sheets = List.filled_by(@ring.sheets.size, sheet => sheet)
  sheets.retain(sheet => @fan < 1.0 or @heading(sheet).cos() > -0.4)
  sheets.sort_with((a, b) => @heading(a).cos() < @heading(b).cos())
  sheets
}

// A dotted line shows the shape that the ornament will have.
fn OrnamentScene.draw_promise(self, pen: Pen) {
  side = List.filled_by(41, i => @rim_point(F64(i) / 40.0, pi / 2.0))
  path_through(pen, side + side.reversed().map(point => Point { ..point, x: -point.x }))
  pen.close_path()
  pen.save()
  pen.global_alpha = 0.5 * (1.0 - @fan)
  pen.set_line_dash([1.0, 8.0])
  stroke(pen, paper, 2.0)
  pen.restore()
}

fn OrnamentScene.draw_sheet(self, pen: Pen, sheet: Int) {
  rim = @rim(sheet)
  spine = [Point { x: 0.0, y: outline_of(@ornament).height }, Point { x: 0.0, y: 0.0 }]
  path_through(pen, rim + spine)

  // The inner sheets at the front are nearly covered by `draw_gap`, so they need no shading.
  if 0 < sheet < @ring.gaps.size and @heading(sheet).cos() > 0.5 {
    fill(pen, @ornament.foot)
  } else {
    pen.fill_style = @lit_face(pen, sheet, rim, @heading(sheet).sin() > 0.0)
    pen.fill()
  }

  @draw_edge(pen, rim)
}

// In a gap that faces the viewer, the far sheet shows, and sinks into shade behind the near one.
fn OrnamentScene.draw_gap(self, pen: Pen, gap: Int) {
  is_on_right = @heading(gap).cos() < @heading(gap + 1).cos()
  near = @rim(if is_on_right { gap + 1 } else { gap })
  far_sheet = if is_on_right { gap } else { gap + 1 }
  far = @rim(far_sheet)
  band_path(pen, near, far, 1.0)
  pen.fill_style = @lit_face(pen, far_sheet, far, is_on_right)
  pen.fill()
  for share in [0.75, 0.55, 0.36, 0.18] {
    band_path(pen, near, far, share)
    fill(pen, shaded(@ornament.foot).with_alpha(52))
  }

  @draw_edge(pen, near)
  @draw_edge(pen, far)
}

// The band that reaches from one rim a share of the way to another.
fn band_path(pen: Pen, near: [Point], far: [Point], share: F64) {
  var band = List.filled_by(near.size, i => near[i].toward(far[i], share)).reversed()
  band.extend(near)
  path_through(pen, band)
}

fn OrnamentScene.draw_edge(self, pen: Pen, rim: [Point]) {
  path_through(pen, rim)
  stroke(pen, mix(@ornament.top, paper, 0.55), blend(0.5, 1.3, @fan))
}

// Light falls from above, so a sheet is bright where it slopes up to it and dark where it hangs.
fn OrnamentScene.lit_face(
  self,
  pen: Pen,
  sheet: Int,
  rim: [Point],
  is_on_right: Bool,
) -> CanvasGradient {
  places = @ring.sheets[sheet]
  facing_gap = @ring.gaps.get(if is_on_right { sheet } else { sheet - 1 })
  (top, foot) = (rim[0].y, rim[rim.size - 1].y)
  face = pen.create_linear_gradient(0, top, 0, foot)
  for level in 1..places.size - 1 {
    flaw = if facing_gap is some(gap) { flaw_at(@flawed, gap, @ring.cells[level]) } else { none }
    dye = flaw.map(flaw_color)
      else mix(@ornament.top, @ornament.foot, F64(level) / F64(places.size))
    slope = (places[level + 1] - places[level - 1]) * F64(@ring.gaps.size * levels_per_cell) / 2.0
    light = (if is_on_right { slope } else { -slope }) * blend(0.6, 1.0, @fan)
    face.add_color_stop(((rim[level].y - top) / (foot - top)).clamp(0.0, 1.0), "{lit(dye, light)}")
  }

  face
}

fn lit(dye: Color, light: F64) -> Color {
  strength = min(light.abs(), 1.2)
  if light > 0.0 { mix(dye, paper, 0.3 * strength) } else { mix(dye, shaded(dye), 0.5 * strength) }
}

// Light in the depths has passed through more tissue, so it's richer as well as darker.
fn shaded(dye: Color) -> Color { multiply(multiply(dye, dye), hex(0xa08c96)) }

fn OrnamentScene.rim(self, sheet: Int) -> List<Point> {
  places = @ring.sheets[sheet]
  List.filled_by(places.size, level => {
    @rim_point(F64(level) / F64(places.size - 1), @angle(places[level]))
  })
}

fn OrnamentScene.rim_point(self, share: F64, angle: F64) -> Point {
  outline = outline_of(@ornament)
  radius = outline.radius(share)
  Point { x: radius * angle.sin(), y: outline.height * share + tilt * radius * angle.cos() }
}

// The angle of a place in the ring, where 0 points at the viewer. The first cover starts on the
// right, and the last one swings round the front to meet it.
fn OrnamentScene.angle(self, place: F64) -> F64 {
  pi / 2.0 + @turn - place * blend(ajar, tau, @fan)
}

// The angle that a sheet would have without any glue.
fn OrnamentScene.heading(self, sheet: Int) -> F64 { @angle(F64(sheet) / F64(@ring.gaps.size)) }
