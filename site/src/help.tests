import test_tabs { css }
import ./clues { faults }
import ./playing { new_player }

expect faults(example, example_clues).is_empty()

test "the rules open and close, and keep the game's keys out meanwhile" with test_tabs {
  tab = new_player().tab
  tab.click("How to play")
  expect tab.is_visible("How the paper works")
  expect tab.has_text(css(".help"), "hold a finger still on it for half a second")
  expect tab.has_text(css(".help"), "Book lists") and tab.has_text(css(".help"), "Copy link")
  expect tab.has_text(css(".help"), "Press a finished one to see its ornament fanned open")
  tab.press("o")
  tab.click("Got it")
  expect not tab.is_visible("How the paper works") and tab.is_visible("Fan it open")
}
