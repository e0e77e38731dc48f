// Draws the stack edge on.
import browser
import colors { Color }
import ./board_layout { Cursor, board_height, board_width, x_of, y_of }
import ./clues { Clue, Fault, flaw_at }
import ./hints { Hint, new_marks }
import ./honeycomb { steps_per_cell }
import ./inks { alarm_red, flaw_color, glue_brown, ink, mint, mix, neighbor_green, paper }
import ./ornaments { Ornament }
import ./drawing { Pen, Point, circle, fill, fresh_pen, path_through, stroke }
import ./pockets { Pocket, pocket_at, pockets_in }
import ./stack { Spot, Stack }

pub data BoardScene {
  ornament: Ornament,
  marked: Stack,
  clues: List<Clue>,
  sheets: List<List<F64>>,
  stretch: F64 = 0.0,
  flawed: List<Fault> = [],
  cursor: Cursor? = none,
  refused: Spot? = none,
  hint: Hint? = none,
}

pub fn BoardScene.draw(self, canvas: HTMLCanvasElement) {
  pen = fresh_pen(canvas, board_width(@marked), board_height(@marked)) else return
  @draw_tissue(pen)
  if @cursor is some(cursor) { @light_pockets(pen, cursor) }
  @draw_sheets(pen)
  for fault in @flawed { @draw_fault(pen, fault) }
  for spot in @marked.spots() { @draw_spot(pen, spot) }
  if @cursor is some(cursor) { @ring(pen, cursor.spot, ink) }
  if @hint is some(hint) { @draw_hint(pen, hint) }
  for clue in @clues { @draw_clue(pen, clue) }
  if @refused is some(spot) { @ring_blockers(pen, spot) }
}

fn BoardScene.draw_tissue(self, pen: Pen) {
  for gap in 0..@marked.gaps {
    paleness = if gap % 2 == 0 { 0.42 - 0.25 * @stretch } else { 0.66 }
    dye = pen.create_linear_gradient(0, 0, board_width(@marked), 0)
    dye.add_color_stop(0, "{mix(@ornament.top, paper, paleness)}")
    dye.add_color_stop(1, "{mix(@ornament.foot, paper, paleness)}")
    @outline(pen, Pocket { gap, from: 0, to: @marked.cells })
    pen.fill_style = dye
    pen.fill()
  }
}

// Lights the pocket under the cursor, and shades those that border it.
fn BoardScene.light_pockets(self, pen: Pen, cursor: Cursor) {
  pointed = pocket_at(@marked, cursor.spot.gap, cursor.cell)
  @outline(pen, pointed)
  fill(pen, paper.with_alpha(190))
  for gap in 0..@marked.gaps {
    for pocket in pockets_in(@marked, gap).filter(it => it.borders(pointed)) {
      @outline(pen, pocket)
      fill(pen, mint.with_alpha(185))
    }
  }
}

fn BoardScene.draw_hint(self, pen: Pen, hint: Hint) {
  if hint is :mistake(spot) { @ring(pen, spot, alarm_red) }
  :step(rule, marks) = hint else return
  if rule is :clue(clue) {
    for radius in [24.0, 27.0, 30.0] {
      circle(pen, @clue_center(clue), radius)
      fill(pen, alarm_red.with_alpha(56))
    }
  }

  for spot in new_marks(@marked, marks) {
    circle(pen, @spot_center(spot), 12.0)
    fill(pen, paper)
    if marks.is_glued(spot.gap, spot.joint) {
      @ring(pen, spot, alarm_red)
    } else {
      cross(pen, @spot_center(spot), 5.0)
      stroke(pen, alarm_red, 2.5)
    }
  }
}

fn BoardScene.ring_blockers(self, pen: Pen, spot: Spot) {
  for gap in [spot.gap - 1, spot.gap + 1] {
    if @marked.is_glued(gap, spot.joint) { @ring(pen, Spot { ..spot, gap }, alarm_red) }
  }
}

fn BoardScene.ring(self, pen: Pen, spot: Spot, color: Color) {
  circle(pen, @spot_center(spot), 13.0)
  stroke(pen, color, 2.5)
}

fn BoardScene.draw_sheets(self, pen: Pen) {
  for sheet in 0..@sheets.size {
    path_through(pen, @along(sheet, 0, @marked.cells))
    stroke(pen, mix(@ornament.foot, ink, 0.45), 2.0)
  }
}

fn BoardScene.draw_fault(self, pen: Pen, fault: Fault) {
  @outline(pen, fault.pocket)
  fill(pen, mix(flaw_color(fault.flaw), paper, 0.62))
  stroke(pen, flaw_color(fault.flaw), 2.5)
}

fn BoardScene.draw_spot(self, pen: Pen, spot: Spot) {
  if @marked.is_glued(spot.gap, spot.joint) { return draw_glue(pen, @spot_center(spot)) }

  // The notes fade as the stack opens, which leaves just paper and glue.
  pen.global_alpha = 1.0 - @stretch
  @draw_note(pen, spot)
  pen.global_alpha = 1
}

fn BoardScene.draw_note(self, pen: Pen, spot: Spot) {
  center = Point { x: x_of(F64(spot.joint)), y: y_of(F64(spot.gap) + 0.5) }
  if @marked.is_undecided(spot.gap, spot.joint) {
    circle(pen, center, 4.5)
    fill(pen, paper)
    stroke(pen, ink.with_alpha(150), 1.3)
  } else if @marked.mark(spot.gap, spot.joint) == :dry {
    cross(pen, center, 4.5)
    stroke(pen, ink, 2.2)
  } else {
    // Glue above or below has ruled this spot out, but it still helps in counting cells.
    cross(pen, center, 3.0)
    stroke(pen, ink.with_alpha(90), 1.5)
  }
}

fn draw_glue(pen: Pen, center: Point) {
  circle(pen, center, 9.5)
  fill(pen, glue_brown)
  stroke(pen, paper, 1.5)
  circle(pen, Point { x: center.x - 3.2, y: center.y - 3.4 }, 2.2)
  fill(pen, paper.with_alpha(200))
}

fn cross(pen: Pen, center: Point, reach: F64) {
  pen.begin_path()
  for slant in [-reach, reach] {
    pen.move_to(center.x - reach, center.y - slant)
    pen.line_to(center.x + reach, center.y + slant)
  }
}

// A length is on a light tag that lies along its pocket. A count of neighbors is on a dark
// diamond that points up and down.
fn BoardScene.draw_clue(self, pen: Pen, clue: Clue) {
  center = @clue_center(clue)
  pen.save()
  pen.translate(center.x, center.y)

  // Pockets taper as they open, so clues shrink, and those in sound pockets fade.
  pen.scale(1.0 - 0.25 * @stretch, 1.0 - 0.25 * @stretch)
  if flaw_at(@flawed, clue.gap, clue.cell) is none { pen.global_alpha = 1.0 - @stretch }
  match clue.what {
    :length => {
      pen.begin_path()
      pen.round_rect(-17, -13, 34, 26, 13)
      fill(pen, paper)
      stroke(pen, ink, 1.3)
      pen.fill_style = "{ink}"
    }
    :neighbors => {
      corners = [(0.0, -23.0), (18.0, 0.0), (0.0, 23.0), (-18.0, 0.0)]
      path_through(pen, corners.map(((x, y)) => Point { x, y }))
      fill(pen, neighbor_green)
      pen.fill_style = "{paper}"
    }
  }

  pen.font = "700 20px system-ui, sans-serif"
  pen.text_align = :center
  pen.fill_text("{clue.number}", 0, 7)
  pen.restore()
}

fn BoardScene.outline(self, pen: Pen, pocket: Pocket) {
  above = @along(pocket.gap, pocket.from, pocket.to)
  below = @along(pocket.gap + 1, pocket.from, pocket.to)
  path_through(pen, above + below.reversed())
  pen.close_path()
}

// The points of a sheet from one joint to another.
fn BoardScene.along(self, sheet: Int, from: Int, to: Int) -> List<Point> {
  List.filled_by((to - from) * steps_per_cell + 1, i => {
    step = from * steps_per_cell + i
    point_at(step, @sheets[sheet][step])
  })
}

fn BoardScene.clue_center(self, clue: Clue) -> Point {
  @middle(clue.gap, clue.cell * steps_per_cell + steps_per_cell / 2)
}

fn BoardScene.spot_center(self, spot: Spot) -> Point {
  @middle(spot.gap, spot.joint * steps_per_cell)
}

// The point halfway between the two sheets of a gap.
fn BoardScene.middle(self, gap: Int, step: Int) -> Point {
  point_at(step, (@sheets[gap][step] + @sheets[gap + 1][step]) / 2.0)
}

fn point_at(step: Int, height: F64) -> Point {
  Point { x: x_of(F64(step) / F64(steps_per_cell)), y: y_of(height) }
}
