// What happens to a player's work while the browser has no room for it, and afterward.
import test_tabs { css }
import ./playing { Player, new_player, pause, pineapple, third_answer, with_two_finished }

with test_tabs

fn is_warned(player: Player) -> Bool {
  player.tab.is_visible("Your changes couldn't be saved on this device.")
}

test "the warning comes back with the next mark that isn't saved" {
  set_time_limit(120s)
  player = new_player()
  player.tab.set_storage_full(true)
  for joint in [1, 3] {
    expect not is_warned(player)
    player.press(0, joint)
    expect is_warned(player)
    player.tab.click("Dismiss")
  }
}

test "once there's room the work that was waiting is saved, though another tab has saved since" {
  set_time_limit(120s)
  player = with_two_finished()
  player.tab.set_storage_full(true)
  for joint in [1, 3] { player.press(0, joint) }
  player.tab.set_storage_full(false)
  other = new_player(address: "/#pineapple-9")
  (stays, tally) = each((false, "3 finished, 1 started"), (true, "3 finished, 2 started"))
  if stays { other.press(0, 1) } else { other.tab.close() }

  player.glue("....o.. .o....o ..oo... .o...o.")
  for control in ["Fan it open", "New puzzle"] { player.tab.click(control) }
  player.press(0, 1)
  expect player.book()[0] == tally
  player.tab.reload()
  expect player.book()[0] == tally and player.hung() == third_answer
  if stays { expect other.book()[0] == tally }
}
