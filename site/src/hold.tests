import test_tabs { css, wait }
import ./player { beside_garnet, row_of, start_paused }

with test_tabs

test "the big button that goes down just after a skip ends steps only if it's held past the wait" {
  (time, place) = each((0ms, ("Post Office", 13)), (400ms, ("Robin", 14)))
  player = start_paused()
  player.tab.press("right")
  player.wait_until(13)
  wait(100ms)
  expect player.big_button() == "Step to Robin"
  player.hold(css(".step"), is_touch: false)
  wait(time)
  player.let_go(is_touch: false)
  expect player.deck() == place.0 and player.tick() == place.1
}

test "a step by Space calls off a press that's held on a row" {
  player = beside_garnet()
  player.hold(row_of("Garnet"), is_touch: false)
  player.tab.press("space")
  expect player.place() == ("Garnet", 44)
  wait(1s)
  expect player.tab.texts(css(".connection:hover b")) == ["Peony"]
  player.let_go(is_touch: false)
  expect player.place() == ("Garnet", 44) and player.marked() == ["Opera, with no row"]
}

test "a right click on a row, the big button or the map does nothing, then or later" {
  player = beside_garnet()
  for target in [row_of("Garnet"), row_of("Jay"), css(".step"), css(".game canvas[role=img]")] {
    player.tab.right_click(target)
    wait(1s)
    expect player.place() == ("Peony", 43) and player.marked() == ["Opera"]
  }

  player.tab.click(row_of("Garnet"))
  expect player.place() == ("Garnet", 44)
}

test "a finger keeps its hold on the big button while the mouse marks a row" {
  player = beside_garnet()
  player.hold(css(".step"), is_touch: true)
  player.tab.click(row_of("Jay"))
  expect player.marked() == ["Jay"]
  wait(600ms)
  player.let_go(is_touch: true)
  expect player.place() == ("Garnet", 44)
}

test "a visit to the planner calls off a press that's held on the big button or a row" {
  (target, is_touch) = (each(css(".step"), row_of("Garnet")), each(false, true))
  player = beside_garnet()
  player.hold(target, is_touch)
  for key in ["l", "l"] { player.tab.press(key) }
  wait(400ms)
  player.let_go(is_touch)
  expect player.place() == ("Peony", 43) and player.marked() == ["Opera"]
}
