// The string, leaves and other pieces of card that make an ornament look like itself.
import browser
import colors { Color }
import math { pi }
import ./drawing { Pen, Point, circle, fill, path_through, stroke }
import ./inks { hex, ink, mix, paper }
import ./ornaments { Ornament }
import ./outlines { outline_of }

const deep_green = hex(0x2c8f55)
const fresh_green = hex(0x8fdc6a)
const brass = hex(0xf0c04e)
const ribbon_red = hex(0xee4860)
const wicker = hex(0xc98a4b)

// Draws what the paper body goes in front of.
pub fn draw_behind(pen: Pen, ornament: Ornament) {
  foot = outline_of(ornament).height
  line(pen, (0.0, -400.0), (0.0, 0.0), paper.with_alpha(170), 1.5)
  match ornament {
    :pineapple => draw_crown(pen, 190.0, fresh_green)
    :queen => draw_crown(pen, 200.0, hex(0x7fe3c0))
    :lantern => draw_tassel(pen, foot)
    :bell => draw_bead(pen, foot + 34.0, 30.0, brass)
    :balloon => draw_basket(pen, foot)
    :strawberry => draw_leaves(pen, [-1.2, 1.2, -0.55, 0.6], 85.0, deep_green)
  }
}

pub fn draw_in_front(pen: Pen, ornament: Ornament) {
  foot = outline_of(ornament).height
  match ornament {
    :pineapple | :queen => draw_leaves(pen, [-1.6, 1.6, -0.9, 0.9, 0.0], 74.0, deep_green)
    :strawberry =>
      draw_leaves(pen, [-1.7, 1.7, -2.35, 2.35, pi], 105.0, mix(deep_green, fresh_green, 0.5))
    :lantern => for y in [-14.0, foot - 6.0] { draw_band(pen, y, 140.0, 24.0, brass) }
    :bell => draw_bow(pen)
    :balloon => {
      draw_band(pen, -6.0, 78.0, 12.0, ribbon_red)
      draw_band(pen, foot - 6.0, 86.0, 14.0, ribbon_red)
    }
  }
}

// The tall leaves at the back are lighter, since they catch more light.
fn draw_crown(pen: Pen, length: F64, tips: Color) {
  draw_leaves(pen, [-0.24, 0.24, 0.0], length, tips)
  draw_leaves(pen, [-0.62, 0.62, -0.36, 0.36], 0.82 * length, mix(tips, deep_green, 0.35))
  draw_leaves(
    pen,
    [-1.05, 1.05, -0.55, 0.55, -0.14, 0.14],
    0.62 * length,
    mix(tips, deep_green, 0.65),
  )
}

// Each leaf grows from the top of the spine, leans by an angle, and is creased down its middle.
fn draw_leaves(pen: Pen, leans: [F64], length: F64, color: Color) {
  for lean in leans {
    curl = 0.25 * length * lean.sin()
    pen.save()
    pen.rotate(lean)
    for (bulge, shade) in [(-38.0, 0.0), (30.0, 0.2)] {
      pen.begin_path()
      pen.move_to(0, 6)
      pen.quadratic_curve_to(if lean < 0.0 { -bulge } else { bulge }, -0.5 * length, curl, -length)
      pen.quadratic_curve_to(0, -0.55 * length, 0, 6)
      fill(pen, mix(color, ink, shade))
      stroke(pen, mix(color, ink, shade), 0.8)
    }

    pen.restore()
  }
}

fn draw_tassel(pen: Pen, foot: F64) {
  line(pen, (0.0, foot), (0.0, foot + 50.0), brass, 3.0)
  for strand in -5..=5 {
    x = F64(strand)
    line(pen, (x, foot + 50.0), (3.6 * x, foot + 128.0 - 0.2 * x * x), ribbon_red, 2.6)
  }

  draw_bead(pen, foot + 48.0, 11.0, brass)
}

fn draw_basket(pen: Pen, foot: F64) {
  for x in [-34.0, -12.0, 12.0, 34.0] { line(pen, (x, foot), (0.8 * x, foot + 52.0), paper, 1.5) }
  for row in 0..4 {
    color = mix(wicker, ink, if row % 2 == 0 { 0.0 } else { 0.2 })
    draw_band(pen, foot + 50.0 + 11.0 * F64(row), 72.0 - 4.0 * F64(row), 12.0, color)
  }
}

fn draw_bow(pen: Pen) {
  draw_leaves(pen, [-2.6, 2.6], 95.0, ribbon_red)
  for side in [-1.0, 1.0] {
    pen.begin_path()
    pen.move_to(0, 0)
    pen.bezier_curve_to(side * 100.0, -100, side * 135.0, 30, 0, 0)
    fill(pen, ribbon_red)
    line(pen, (0.0, 0.0), (side * 46.0, -14.0), mix(ribbon_red, ink, 0.3), 3.0)
  }

  draw_bead(pen, -2.0, 14.0, mix(ribbon_red, paper, 0.2))
}

fn draw_bead(pen: Pen, y: F64, radius: F64, color: Color) {
  circle(pen, Point { x: 0.0, y }, radius)
  fill(pen, color)
}

fn draw_band(pen: Pen, y: F64, width: F64, height: F64, color: Color) {
  pen.begin_path()
  pen.round_rect(-width / 2.0, y, width, height, 5)
  fill(pen, color)
}

fn line(pen: Pen, from: (F64, F64), to: (F64, F64), color: Color, width: F64) {
  path_through(pen, [Point { x: from.0, y: from.1 }, Point { x: to.0, y: to.1 }])
  stroke(pen, color, width)
}
