// The colors that the pictures share.
import colors { Color }
import ./clues { Flaw }
import ./honeycomb { blend }

pub const ink = hex(0x33261c)
pub const paper = hex(0xfffaf0)
pub const glue_brown = hex(0xa8480d)
pub const neighbor_green = hex(0x14534f)
pub const mint = hex(0xa3e3b4)
pub const alarm_red = hex(0xd1143c)

pub table flaw_color(flaw: Flaw) -> Color {
  :gaping  => hex(0xb0179b)
  :pinched => hex(0x1f6fe5)
}

pub fn hex(rgb: u32) -> Color {
  colors.rgb(u8.wrap(rgb >> 16), u8.wrap(rgb >> 8), u8.wrap(rgb))
}

pub fn mix(from: Color, to: Color, share: F64) -> Color {
  colors.rgb(
    mix_channel(from.red(), to.red(), share),
    mix_channel(from.green(), to.green(), share),
    mix_channel(from.blue(), to.blue(), share),
  )
}

fn mix_channel(from: u8, to: u8, share: F64) -> u8 {
  u8(blend(F64(from), F64(to), share).round().to_int_clamped(0, 255))
}

// The color of light that has passed through both.
pub fn multiply(a: Color, b: Color) -> Color {
  colors.rgb(
    multiply_channel(a.red(), b.red()),
    multiply_channel(a.green(), b.green()),
    multiply_channel(a.blue(), b.blue()),
  )
}

fn multiply_channel(a: u8, b: u8) -> u8 { u8(Int(a) * b / 255) }
