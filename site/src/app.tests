// The page as a whole, and how it fits each screen.
import test_tabs { css, role }
import ./links { PuzzleId }
import ./ornaments { Ornament }
import ./playing { Device, finished_sentence, first_answer, new_player, pause, save_with, still }

with test_tabs

test "the first puzzle can be finished by the steps in README.md" {
  set_time_limit(120s)
  player = new_player(address: "/#pineapple-1")
  steps = [(1, 5), (1, 6), (2, 3), (2, 4), (1, 2), (3, 2), (3, 6), (4, 4), (4, 7)]
  for (gap, after_cell) in steps { player.press(gap - 1, after_cell) }
  expect player.board() == first_answer
  player.tab.click("Fan it open")
  expect player.status() == finished_sentence and player.is_first_drawn_open()
  pause()
  player.tab.click("Next: Strawberry")
  expect player.heading() == "Strawberry No. 1"
}

test "the largest puzzle fits a phone, a tablet and a laptop" {
  tab = new_player().tab
  tab.click(role(:tab, "Queen pineapple"))
  for width in [340, 390, 768, 920, 1280] {
    tab.resize(width, 800)
    expect not tab.overflows_horizontally(css("html"))
    button = tab.bounding_box("Fan it open")
    expect button.y + button.height <= 800.0
  }
}

test "the longest title leaves room for Book and Copy link" {
  set_time_limit(120s)
  tab = new_player(address: "/#queen-4294967295", device: Device { has_touch: true }).tab
  for width in [320, 390, 520, 920, 1280] {
    tab.resize(width, 800)
    expect not tab.overflows_horizontally(css("html, .worktop, .title, .title > *"))
    expect not tab.bounding_box(css(".title small")).overlaps(tab.bounding_box("Book"))
  }
}

// With only the Queen pineapple left to make, the buttons under the board are at their longest.
test "every control fits on every screen, with a mouse or a finger" {
  set_time_limit(120s)
  firsts = Ornament.all.filter(it => it != :queen).map(ornament => PuzzleId { ornament, number: 1 })
  balloon = PuzzleId { ornament: :balloon, number: 1 }
  saved = save_with(Ornament.balloon.puzzle(1).answer.written(), on: balloon, finished: firsts)
  tab = new_player(saved: saved, device: Device { ..still, has_touch: each(true, false) }).tab
  for _ in ["shut", "finished"] {
    for width in [320, 344, 360, 375, 393, 412, 520, 768, 900, 1280] {
      tab.resize(width, 800)
      expect not tab.overflows_horizontally(css("html, .worktop, .worktop button"))
      card = tab.bounding_box(css(".worktop"))
      expect card.x + card.width <= F64(width)
      for button in tab.bounding_boxes(css(".worktop button")) {
        expect card.x < button.x and button.x + button.width < card.x + card.width
      }
    }

    tab.press("o")
  }
}

test "random use breaks nothing" {
  set_time_limit(120s)
  new_player().tab.run_random_steps(50)
}
