import random
import test_tabs { becomes_true, css, wait }
import ./player {
  beside_garnet, deck_named, open_city, open_on_phone, peony, robin, row_button_of, row_of,
  start_paused, start_round, start_round_on_phone,
}

with test_tabs

test "the big button that goes down just after a skip ends steps only if it's held past the wait" {
  (time, place) = each((0ms, ("Post Office", 13)), (400ms, ("Robin", 14)))
  player = start_paused()
  player.tab.press("right")
  player.wait_until(13)
  wait(100ms)
  expect player.big_button() == "Step to Robin"
  player.hold(css(".step"), is_touch: false)
  wait(time)
  player.let_go(is_touch: false)
  expect player.deck() == place.0 and player.tick() == place.1
}

test "a step by Space calls off a press that's held on a row" {
  player = beside_garnet()
  player.hold(row_of("Garnet"), is_touch: false)
  player.tab.press("space")
  expect player.place() == ("Garnet", 44)
  wait(1s)
  expect player.tab.texts(css(".connection:hover b")) == ["Peony"]
  player.let_go(is_touch: false)
  expect player.place() == ("Garnet", 44) and player.marked() == ["Opera, with no row"]
}

test "a right click on a row, the big button or the map does nothing, then or later" {
  player = beside_garnet()
  for target in [row_of("Garnet"), row_of("Jay"), css(".step"), css(".game canvas[role=img]")] {
    player.tab.right_click(target)
    wait(1s)
    expect player.place() == ("Peony", 43) and player.marked() == ["Opera"]
  }

  player.tab.click(row_of("Garnet"))
  expect player.place() == ("Garnet", 44)
}

test "a finger keeps its hold on the big button while the mouse marks a row" {
  player = beside_garnet()
  player.hold(css(".step"), is_touch: true)
  player.tab.click(row_of("Jay"))
  expect player.marked() == ["Jay"]
  wait(600ms)
  player.let_go(is_touch: true)
  expect player.place() == ("Garnet", 44)
}

test "a visit to the planner calls off a press that's held on the big button or a row" {
  (target, is_touch) = (each(css(".step"), row_of("Garnet")), each(false, true))
  player = beside_garnet()
  player.hold(target, is_touch)
  for key in ["l", "l"] { player.tab.press(key) }
  wait(400ms)
  player.let_go(is_touch)
  expect player.place() == ("Peony", 43) and player.marked() == ["Opera"]
}

test "a click or a tap that began before its ship arrived only marks or unmarks it" {
  set_time_limit(120s)
  (is_phone, was_marked) = each((false, false), (false, true), (true, true))
  player = if is_phone { start_round_on_phone() } else { start_round() }
  tab = player.tab
  if was_marked { tab.press("down") }
  player.wait_until(12)
  player.hold(row_of("Robin"), is_touch: is_phone)
  expect becomes_true(2s, () => player.step_rows() == ["Robin"])
  player.let_go(is_touch: is_phone)
  expect player.deck() == "Post Office" and player.marked().is_empty() == was_marked
}

test "a click that began on Step takes none if the outline has moved by its end" {
  player = start_round()
  tab = player.tab
  player.pause_at(17)
  player.hold(row_of("Robin"), is_touch: false)
  for _ in 0..2 { tab.press("down") }
  expect player.step_rows() == ["Peony"]
  player.let_go(is_touch: false)
  expect player.place() == ("Post Office", 17) and player.step_rows() == ["Robin"]
}

test "a tap on Step doesn't board the marked ship that arrives before the finger lifts" {
  player = open_on_phone()
  player.resume_aboard(robin, from: 14, until: 85)
  player.mark("Marigold")
  player.tab.press("p")
  player.wait_until(87)
  expect player.board()[..2] == ["Chestnut 5 left", "Marigold in 1"]
  expect player.step_rows() == ["Chestnut"]
  player.hold(row_of("Chestnut"), is_touch: true)
  player.wait_until(88)
  wait(200ms)
  player.let_go(is_touch: true)
  expect player.tab.texts(css(".connection b"))[..2] == ["Chestnut", "Marigold"]
  expect player.place() == ("Robin", 88)
}

test "a tap or a click marks the row that it went down on, though the row before has gone" {
  is_touch = each(true, false)
  player = open_on_phone()
  player.resume_aboard(peony, from: 17, until: 58)
  player.tab.press("p")
  player.wait_until(73)
  expect player.board()[..2] == ["Glasshouse 1 left", "Poppy 5 left"]
  expect player.step_rows() == ["Glasshouse"]
  player.hold(row_of("Poppy"), is_touch)
  player.wait_until(74)
  wait(100ms)
  expect player.board()[0] == "Poppy 4 left"
  player.let_go(is_touch)
  expect player.marked() == ["Poppy"] and player.place() == ("Peony", 74)
}

// The game is paused, and the list is moved under each press by keys that skip, mark and scroll.
test "however the list moves, a click or a tap steps to or marks only the row that it went down on" {
  set_time_limit(300s)
  is_touch = each(true, false)
  var rng = random.new(4), moved = 0, steps = 0
  player = open_on_phone()
  tab = player.tab
  player.resume_aboard(peony, from: 17, until: 40)
  for _ in 0..22 {
    tab.scroll_by(css(".board ol"), -2000.0, 0.0)
    at = rng.below(2)
    name = tab.texts(css(".connection b"))[at]
    (deck, pressed) = (player.deck(), deck_named(name))

    // The mark is read from the save, since a deck that has gone for good has no row to show it.
    (said_step, was_marked) = (player.step_rows() == [name], player.saved()?.mark == pressed)
    player.hold(row_of(name), is_touch)
    match rng.below(3) {
      0 => {}
      1 => tab.press("up")
      else => while tab.texts(css(".connection b"))[at] == name { player.skip() }
    }

    wait(400ms)
    if tab.texts(css(".connection b"))[at] != name { moved += 1 }
    (says_step, is_marked) = (player.step_rows() == [name], player.saved()?.mark == pressed)
    player.let_go(is_touch)
    wait(600ms)
    if said_step and says_step {
      expect player.deck() == name
      steps += 1
    } else {
      unmarks = if said_step { is_marked } else { was_marked }
      expect player.saved()?.mark == if unmarks { none } else { some(pressed) }
      expect player.deck() == deck
    }
  }

  expect moved >= 5 and steps >= 2
}

test "a mouse that slides from one row to another presses neither" {
  player = start_round()
  player.pause_at(17)
  player.hold(row_of("Peony"), is_touch: false)
  player.tab.point_at(row_of("Robin"), 5.0, 5.0)
  player.let_go(is_touch: false)
  expect player.place() == ("Post Office", 17) and player.marked().is_empty()
}

test "a press that slid off a row has no say in a later Enter" {
  player = start_paused()
  tab = player.tab
  player.hold(row_of("Robin"), is_touch: false)
  tab.point_at(css("h1"), 5.0, 5.0)
  player.let_go(is_touch: false)
  player.skip()
  wait(1s)
  tab.press_in(row_button_of("Robin"), "enter")
  expect player.place() == ("Robin", 14)
}

test "a press that slid off a row has no say in a later one that slides onto its place" {
  player = start_round()
  player.pause_at(17)
  player.hold(row_of("Robin"), is_touch: false)
  player.tab.point_at(css("h1"), 5.0, 5.0)
  player.let_go(is_touch: false)
  while player.board()[0].starts_with("Robin") { player.skip() }
  player.hold(css("h1"), is_touch: false)
  player.tab.point_at(css(".board li:first-child b"), 5.0, 5.0)
  player.let_go(is_touch: false)
  expect player.deck() == "Post Office" and player.marked().is_empty()
}

test "the big button doesn't step to a deck that it came to name while it was held" {
  is_touch = each(false, true)
  player = open_city()
  player.resume_aboard(robin, from: 14, until: 85)
  player.mark("Marigold")
  player.tab.press("p")
  player.wait_until(87)
  expect player.big_button() == "Step to Chestnut"
  player.hold(css(".step"), is_touch)
  player.wait_until(88)
  wait(200ms)
  expect player.big_button() == "Step to Marigold"
  player.let_go(is_touch)
  expect player.place() == ("Robin", 88) and player.marked() == ["Marigold"]
  player.tab.press("p")
  wait(1s)
  player.tab.click(css(".step"))
  expect player.place() == ("Marigold", 89)
}

test "a double click on the big button doesn't step by its second half, however long that's held" {
  stops_skip = each(false, true)
  player = beside_garnet()
  if stops_skip { player.tab.press("right") }
  player.tab.click(css(".step"))
  place = player.place()
  expect place == if stops_skip { ("Peony", 43) } else { ("Garnet", 44) }
  wait(200ms)
  expect player.big_button().starts_with("Step to")
  player.hold(css(".step"), is_touch: false)
  wait(200ms)
  player.let_go(is_touch: false)
  expect player.place() == place
}

// The button is let go either in a skip, or once any wait is over.
test "whatever happens while the big button is held, it steps just if it named one deck both times" {
  set_time_limit(240s)
  is_touch = each(false, true)
  var rng = random.new(2), steps = 0, refusals = 0, stopped_skips = 0
  player = beside_garnet()
  tab = player.tab
  for _ in 0..30 {
    if rng.below(3) == 0 { tab.press("right") }
    (deck, first) = (player.deck(), player.big_button())
    player.hold(css(".step"), is_touch)
    for _ in 0..rng.below(3) { tab.press(["down", "right"][rng.below(2)]) }
    if player.big_button() != "Stop skipping" or rng.below(3) > 0 {
      expect becomes_true(60s, () => player.big_button() != "Stop skipping")
      wait(200ms)
    }

    (now, last) = (player.tick(), player.big_button())
    player.let_go(is_touch)
    wait(400ms)
    if first == last and last.starts_with("Step to") {
      expect last == "Step to {player.deck()}" and player.tick() == now + 1
      steps += 1
    } else {
      expect player.place() == (deck, now) and player.big_button() != "Stop skipping"
      if last == "Stop skipping" { stopped_skips += 1 }
      if last.starts_with("Step to") { refusals += 1 }
    }
  }

  expect steps >= 3 and refusals >= 3 and stopped_skips >= 2
}
