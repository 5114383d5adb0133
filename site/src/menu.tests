import test_tabs { css, wait }
import ./player { start_round }

with test_tabs

test "the clock and the keys rest while the menu is open" {
  player = start_round()
  player.wait_until(13)
  player.tab.press("?")
  player.tab.press("space")
  wait(2s)
  expect player.tab.is_visible("How to play") and player.tick() == 13
  player.tab.press("escape")
  player.wait_until(15)
  expect player.tab.texts(css(".board h2")) == ["At the Post Office"]
}

test "starting over forgets the journey, the mark, the skip and the pause" {
  player = start_round()
  player.ride(["Peony"])
  player.tab.click(css(".connection b", text: "Opera"))
  player.tab.press("right")
  player.tab.click("Help and options")
  player.tab.click("Start over")
  expect player.tick() == 0 and player.tab.texts(css(".board h2")) == ["At the Post Office"]
  expect player.tab.count(css(".connection[aria-pressed=true]")) == 0
  wait(1s)
  expect 3 <= player.tick() <= 6
}

test "a new city closes the menu" {
  tab = start_round().tab
  tab.click("Help and options")
  tab.click("New city")
  expect tab.is_visible("Start the round") and not tab.is_visible("How to play")
}

test "sound that's turned off stays off after a reload" {
  tab = start_round().tab
  tab.click("Help and options")
  expect tab.is_checked("Sound")
  tab.click("Sound")
  tab.reload()
  tab.click("Help and options")
  expect not tab.is_checked("Sound")
}
