// That each canvas is drawn again when it has to be. test/graphics.mjs has a restored one.
import test_tabs { BrowserTab, becomes_true, css, role }
import ./playing { new_player }

with test_tabs

// Whether each canvas has a pixel for each of the screen's, give or take its rounding.
fn are_all_sharp(tab: BrowserTab, pixel_ratio: F64) -> Bool {
  on_garland = List.filled_by(6, i => "[role=tab]:nth-of-type({i + 1}) canvas")
  selectors = on_garland + ["#board", "#stage", ".help canvas"]
  tab.count(css("canvas")) == selectors.size and selectors.all(selector => {
    pixels = tab.attribute(css(selector), "width")?.to_float() else 0.0
    (pixels - tab.bounding_box(css(selector)).width * pixel_ratio).abs() <= pixel_ratio
  })
}

test "every canvas stays sharp as the window's width and its screen change" {
  set_time_limit(120s)
  tab = new_player().tab
  tab.click("How to play")
  for (width, pixel_ratio) in [
    (1280, 1.0), (1280, 2.0), (1280, 3.0), (400, 3.0), (400, 1.1), (400, 1.75), (1280, 1.0),
  ] {
    tab.resize(width, 800, pixel_ratio: pixel_ratio)
    expect becomes_true(2s, () => are_all_sharp(tab, pixel_ratio))
  }
}
