// When Clear the marks asks first, and what each answer does.
import test_tabs { css, role }
import ./playing { Player, first_answer, new_player, one_slip, returning_player }
import ./progress { Work }

with test_tabs

test "one slip on Clear doesn't lose the marks, even after a look elsewhere or a reload" {
  set_time_limit(120s)
  player = new_player()
  player.glue(".o..oo. ..oo...")
  player.tab.click("Clear the marks")
  if each(true, false) {
    player.tab.reload()
  } else {
    player.tab.press("escape")
    for ornament in ["Bell", "Pineapple"] { player.tab.click(role(:tab, ornament)) }
  }

  expect (player.drawn(0), player.drawn(1)) == (".o..oo.", "..oo...")
}

fn saved_work(player: Player) -> Work { player.saved().work_on(:pineapple) }

// This finds the buttons for itself, so it covers any that's added.
test "no one press of any button on the worktop changes the saved marks" {
  set_time_limit(120s)
  work = Work { marks: one_slip }
  player = returning_player(:pineapple, work)
  buttons = player.tab.bounding_boxes(css(".worktop button"))
  expect buttons.size >= 9
  for button in buttons {
    card = player.tab.bounding_box(css(".worktop"))
    (x, y) = (button.x + button.width / 2.0, button.y + button.height / 2.0)
    player.tab.point_at(css(".worktop"), x - card.x, y - card.y)
    player.tab.pointer_down()
    player.tab.pointer_up()
    player.tab.reload()
    expect saved_work(player) == work
  }
}

test "Clear and New puzzle ask unless the marks are the ones that hang" {
  set_time_limit(120s)
  (work, asks) = each(
    (Work { marks: one_slip }, true),
    (Work { marks: "x...... ....... ....... ......." }, true),
    (Work { marks: first_answer }, true),
    (Work { marks: one_slip, hung: first_answer }, true),
    (Work { marks: first_answer, hung: first_answer }, false),
  )

  player = returning_player(:pineapple, work)
  player.tab.click(each("Clear the marks", "New puzzle"))
  expect player.tab.is_visible("Keep working") == asks
  expect (saved_work(player) == work) == asks
}
