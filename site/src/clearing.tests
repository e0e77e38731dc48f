// When Clear the marks asks first, and what each answer does.
import test_tabs { role }
import ./playing { new_player }

with test_tabs

test "one slip on Clear doesn't lose the marks, even after a look elsewhere or a reload" {
  set_time_limit(120s)
  player = new_player()
  player.glue(".o..oo. ..oo...")
  player.tab.click("Clear the marks")
  if each(true, false) {
    player.tab.reload()
  } else {
    player.tab.press("escape")
    for ornament in ["Bell", "Pineapple"] { player.tab.click(role(:tab, ornament)) }
  }

  expect (player.drawn(0), player.drawn(1)) == (".o..oo.", "..oo...")
}
