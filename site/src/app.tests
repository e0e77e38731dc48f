import test_tabs { css, role }
import ./playing { new_player }

with test_tabs

test "the largest puzzle fits a phone, a tablet and a laptop" {
  tab = new_player().tab
  tab.click(role(:tab, "Queen pineapple"))
  for width in [340, 390, 768, 920, 1280] {
    tab.resize(width, 800)
    expect not tab.overflows_horizontally(css("html"))
    button = tab.bounding_box("Fan it open")
    expect button.y + button.height <= 800.0
  }
}

test "random use breaks nothing" {
  set_time_limit(120s)
  new_player().tab.run_random_steps(50)
}
