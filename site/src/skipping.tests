// Skips, as the page plays them.
import test_tabs { css, wait }
import ./player { glasshouse, pixel_of, row_of, start_round, white }
import ./point { Point }

with test_tabs

test "a marked ship is skipped to and boarded, though another is alongside first" {
  player = start_round()
  player.tab.press("p")
  expect player.tab.has_text(css(".skip"), "Skip to Robin")
  player.tab.click(row_of("Peony"))
  expect player.tab.has_text(css(".skip"), "Skip to Peony")
  player.skip()
  wait(1s)
  expect player.tick() == 16 and player.big_button() == "Step to Peony"
  player.tab.press("space")
  expect player.deck() == "Peony"
  expect player.marked().is_empty()
}

test "one skip too many doesn't cost a delivery" {
  player = start_round()
  player.ride(["Peony"])
  while player.big_button() != "Step to Opera" { player.skip() }
  expect player.tick() == 94 and player.tab.has_text(css(".skip"), "Skip one tick")
  player.skip()
  expect player.big_button() == "Step to Opera" and player.tick() == 95
}

test "one skip too many doesn't lose the marked ship" {
  player = start_round()
  player.tab.press("p")
  player.tab.click(row_of("Peony"))
  player.skip()
  expect player.big_button() == "Step to Peony" and player.tick() == 16
  player.skip()
  expect player.big_button() == "Step to Peony" and player.tick() == 17
}

test "the outline is off during a skip, and is on the offered deck once that's stopped" {
  player = start_round()
  player.ride(["Peony", "Jay"])
  on_ring = pixel_of(glasshouse, 0) + Point { x: 17.5 }
  expect player.big_button() == "Step to Glasshouse" and player.color_at(on_ring) == white
  player.tab.press("right")
  player.wait_until(59)
  expect player.color_at(on_ring) != white
  player.tab.press("p")
  wait(100ms)
  expect player.big_button() == "Step to Glasshouse" and player.color_at(on_ring) == white
}

test "a press during a skip stops it, and doesn't step to a ship that's flashing by" {
  player = start_round()
  player.tab.press("p")
  player.tab.click(row_of("Peony"))
  player.tab.press("right")
  player.wait_until(14)
  player.tab.press("space")
  wait(1s)
  expect player.tick() == 14 and player.big_button() == "Step to Robin"
}

test "a press to stop a skip takes no step, though the skip has just ended by itself" {
  player = start_round()
  player.tab.press("right")
  player.wait_until(12)
  expect player.big_button() == "Stop skipping"
  player.wait_until(13)
  player.tab.press("space")
  expect player.deck() == "Post Office"
  wait(200ms)
  player.tab.press("space")
  expect player.deck() == "Robin"
}

test "a double click on the button that stops a skip takes no step" {
  player = start_round()
  player.tab.click(row_of("Peony"))
  player.tab.press("right")
  player.wait_until(14)
  player.tab.double_click(css(".step"))
  expect player.big_button() == "Step to Robin" and player.deck() == "Post Office"
}

test "P or its button stops a skip that began in a pause, and the game stays paused" {
  set_time_limit(120s)
  is_key = each(true, false)
  player = start_round()
  player.ride(["Peony"])
  tab = player.tab
  tab.click(row_of("Opera"))
  tab.press("right")
  player.wait_until(22)
  label = tab.texts(css(".pause .words"))
  if is_key { tab.press("p") } else { tab.click(css(".pause")) }
  wait(30s)
  expect player.tick() == 22 and tab.is_visible("Paused") and player.marked() == ["Opera"]
  expect label == ["Pause"] and tab.texts(css(".pause .words")) == ["Resume"]
  tab.press("p")
  player.wait_until(23)
  expect not tab.is_visible("Paused")
}

test "P or its button, just after a skip has ended by itself, leaves the game paused" {
  set_time_limit(120s)
  is_key = each(true, false)
  player = start_round()
  player.ride(["Peony"])
  tab = player.tab
  tab.click(row_of("Opera"))
  tab.press("right")
  player.wait_until(94)
  wait(100ms)
  expect tab.texts(css(".pause .words")) == ["Pause"]
  if is_key { tab.press("p") } else { tab.click(css(".pause")) }
  wait(20s)
  expect player.tick() == 94 and tab.texts(css(".pause .words")) == ["Resume"]
  tab.press("p")
  player.wait_until(95)
}
