import test_tabs { css, wait }
import ./player { beside_garnet, best_way, garnet, open_city, peony, post_office, start_round }

with test_tabs

test "the clock and the keys rest while the menu is open" {
  player = start_round()
  player.wait_until(13)
  player.tab.press("?")
  player.tab.press("space")
  wait(2s)
  expect player.tab.is_visible("How to play") and player.tick() == 13
  player.tab.press("escape")
  player.wait_until(15)
  expect player.tab.texts(css(".board h2")) == ["At the Post Office"]
}

test "the help tells of stepping from the list" {
  tab = start_round().tab
  tab.press("?")
  expect tab.has_text(css(".menu"), "Its row in the list says “Step”, and a press on that steps")
}

test "starting over forgets the journey, the mark, the skip and the pause" {
  player = start_round()
  player.ride(["Peony"])
  player.tab.click(css(".connection b", text: "Opera"))
  player.tab.press("right")
  player.tab.click("Help and options")
  player.tab.click("Start over")
  player.answer("Start over")
  expect player.tick() == 0 and player.tab.texts(css(".board h2")) == ["At the Post Office"]
  expect player.tab.count(css(".connection[aria-pressed=true]")) == 0
  wait(1s)
  expect 3 <= player.tick() <= 6
}

test "Start over asks, New city doesn't, and only a yes loses the round" {
  set_time_limit(120s)
  player = start_round()
  tab = player.tab
  player.ride(best_way[..3])
  tab.click("Help and options")
  tab.click("Start over")
  for key in ["p", "right", "down"] { tab.press(key) }
  player.answer("Cancel")
  tab.click("Close")
  wait(2s)
  expect player.place() == ("Opera", 89) and player.marked().is_empty()

  tab.click("Help and options")
  tab.click("New city")
  expect tab.is_visible("Start the round")
  tab.back()
  wait(2s)
  expect player.place() == ("Opera", 89) and tab.is_visible("Paused")

  tab.click("Help and options")
  tab.click("Start over")
  player.answer("Start over")
  expect player.place() == ("Post Office", 0)
  tab.reload()
  expect tab.is_visible("Start the round") and tab.browser_messages().is_empty()
}

test "Escape declines Start over, and the clock still waits behind the menu" {
  player = start_round()
  player.wait_until(13)
  player.tab.press("space")
  player.tab.press("?")
  player.tab.click("Start over")
  player.tab.press("escape")
  wait(2s)
  expect player.place() == ("Robin", 14) and player.tab.texts(css("dialog h2")) == ["How to play"]
}

test "Start over doesn't ask before the first step" {
  player = start_round()
  player.wait_until(5)
  player.tab.click("Help and options")
  player.tab.click("Start over")
  expect player.tick() == 0 and player.tab.count(css("dialog")) == 0
}

test "Back takes Start over's question away, and both cities keep their rounds" {
  player = start_round()
  tab = player.tab
  player.ride(["Robin"])
  tab.click("Help and options")
  tab.click("New city")
  tab.click("Start the round")
  player.take_a_step()
  place = player.place()
  tab.click("Help and options")
  tab.click("Start over")
  tab.back()
  expect player.place() == ("Robin", 14) and tab.count(css("dialog")) == 0
  tab.forward()
  expect player.place() == place
}

test "New city asks if the browser won't save the round" {
  player = start_round()
  tab = player.tab
  tab.set_storage_full(true)
  player.ride(["Robin"])
  tab.click("Help and options")
  tab.click("New city")
  player.answer("Cancel")
  expect player.place() == ("Robin", 14) and tab.address() == "/?city=1"
  tab.click("New city")
  player.answer("Leave")
  expect tab.is_visible("Start the round")
  tab.reload()
  expect tab.browser_messages().is_empty()
}

test "a new city closes the menu" {
  tab = start_round().tab
  tab.click("Help and options")
  tab.click("New city")
  expect tab.is_visible("Start the round") and not tab.is_visible("How to play")
}

test "sound that's turned off stays off after a reload" {
  tab = start_round().tab
  tab.click("Help and options")
  expect tab.is_checked("Sound")
  tab.click("Sound")
  tab.reload()
  tab.click("Help and options")
  expect not tab.is_checked("Sound")
}

test "a double click on Close doesn't step to the outlined deck that's under it" {
  set_time_limit(120s)
  player = open_city()
  tab = player.tab
  tab.resize(1920, 1080)
  player.plant(List.filled(17, post_office) + List.filled(27, peony) + [garnet])
  tab.reload()
  wait(400ms)
  expect player.offer() == "Step to Peony"
  tab.click("Help and options")
  tab.hover("Close")
  player.click_twice()
  expect not tab.is_visible("How to play") and player.place() == ("Garnet", 44)

  // The pointer really was on Peony.
  wait(400ms)
  player.click_twice()
  expect player.place() == ("Peony", 45)
}

test "a double click on Close keeps the mark, and two presses of Space on it take no step" {
  set_time_limit(120s)
  player = beside_garnet()
  tab = player.tab
  tab.resize(1280, 800)
  tab.click("Help and options")
  tab.hover("Close")
  player.click_twice()
  expect not tab.is_visible("How to play") and player.marked() == ["Opera"]

  wait(1s)
  tab.press("?")
  while not tab.is_focused("Close") { tab.press("tab") }
  tab.press("space")
  wait(150ms)
  tab.press("space")
  expect not tab.is_visible("How to play") and player.place() == ("Peony", 43)
  wait(1s)
  tab.press("space")
  expect player.place() == ("Garnet", 44)
}
