// Steps for page tests to share. They work out places on the board for themselves.
import test_tabs { BrowserTab, css }

// A page with the size of the stack that it's showing.
pub data Player { tab: BrowserTab, cells: Int = 8 }

// A place on the board in pixels, from a number of cells across and a gap.
pub fn Player.place(self, gap: Int, across: F64) -> (F64, F64) {
  scale = @tab.bounding_box(css("#board")).width / (F64(@cells) * 60.0 + 16.0)
  ((8.0 + across * 60.0) * scale, (8.0 + (F64(gap) + 0.5) * 64.0) * scale)
}

pub fn Player.color(self, gap: Int, across: F64) -> (Int, Int, Int) {
  (x, y) = @place(gap, across)
  pixel = @tab.color_at(css("#board"), x, y)
  (pixel.r, pixel.g, pixel.b)
}
