import test_tabs { css, wait }
import ./city { City }
import ./player {
  Player, beside_garnet, best_way, garnet, lazy_way, offer_button_of, offer_of, open_city, peony,
  pixel_of, post_office, row_button_of, row_of, start_round,
}

with test_tabs

test "the clock and the keys rest while the menu is open" {
  player = start_round()
  player.wait_until(13)
  player.tab.press("?")
  player.tab.press("space")
  wait(2s)
  expect player.tab.is_visible("How to play") and player.tick() == 13
  player.tab.press("escape")
  player.wait_until(15)
  expect player.deck() == "Post Office"
}

test "the help tells of stepping from the list" {
  tab = start_round().tab
  tab.press("?")
  expect tab.has_text(css(".menu"), "Its row in the list says “Step”, and a press on that steps")
}

test "starting over forgets the journey, the mark, the skip and the pause" {
  player = start_round()
  player.ride(["Peony"])
  player.tab.click(row_of("Opera"))
  player.tab.press("right")
  player.tab.click("Help and options")
  player.tab.click("Start over")
  player.answer("Start over")
  expect player.tick() == 0 and player.deck() == "Post Office"
  expect player.marked().is_empty()
  wait(1s)
  expect 3 <= player.tick() <= 6
}

test "Start over asks, New city doesn't, and only a yes loses the round" {
  set_time_limit(120s)
  player = start_round()
  tab = player.tab
  player.ride(best_way[..3])
  tab.click("Help and options")
  tab.click("Start over")
  for key in ["p", "right", "down"] { tab.press(key) }
  player.answer("Cancel")
  tab.click("Close")
  wait(2s)
  expect player.place() == ("Opera", 89) and player.marked().is_empty()

  tab.click("Help and options")
  tab.click("New city")
  expect tab.is_visible("Start the round")
  tab.back()
  wait(2s)
  expect player.place() == ("Opera", 89) and tab.is_visible("Paused")

  tab.click("Help and options")
  tab.click("Start over")
  player.answer("Start over")
  expect player.place() == ("Post Office", 0)
  tab.reload()
  expect tab.is_visible("Start the round") and tab.browser_messages().is_empty()
}

test "Escape declines Start over, and the clock still waits behind the menu" {
  player = start_round()
  player.wait_until(13)
  player.tab.press("space")
  player.tab.press("?")
  player.tab.click("Start over")
  player.tab.press("escape")
  wait(2s)
  expect player.place() == ("Robin", 14) and player.tab.texts(css("dialog h2")) == ["How to play"]
}

test "Start over doesn't ask before the first step" {
  player = start_round()
  player.wait_until(5)
  player.tab.click("Help and options")
  player.tab.click("Start over")
  expect player.tick() == 0 and player.tab.count(css("dialog")) == 0
}

test "Back takes Start over's question away, and both cities keep their rounds" {
  player = start_round()
  tab = player.tab
  player.ride(["Robin"])
  tab.click("Help and options")
  tab.click("New city")
  tab.click("Start the round")
  player.take_a_step()
  place = player.place()
  tab.click("Help and options")
  tab.click("Start over")
  tab.back()
  expect player.place() == ("Robin", 14) and tab.count(css("dialog")) == 0
  tab.forward()
  expect player.place() == place
}

test "New city asks if the browser won't save the round" {
  player = start_round()
  tab = player.tab
  tab.set_storage_full(true)
  player.ride(["Robin"])
  tab.click("Help and options")
  tab.click("New city")
  player.answer("Cancel")
  expect player.place() == ("Robin", 14) and tab.address() == "/?city=1"
  tab.click("New city")
  player.answer("Leave")
  expect tab.is_visible("Start the round")
  tab.reload()
  expect tab.browser_messages().is_empty()
}

test "a new city closes the menu" {
  tab = start_round().tab
  tab.click("Help and options")
  tab.click("New city")
  expect tab.is_visible("Start the round") and not tab.is_visible("How to play")
}

test "sound that's turned off stays off after a reload" {
  tab = start_round().tab
  tab.click("Help and options")
  expect tab.is_checked("Sound")
  tab.click("Sound")
  tab.reload()
  tab.click("Help and options")
  expect not tab.is_checked("Sound")
}

test "a double click on Close doesn't step to the outlined deck that's under it" {
  set_time_limit(120s)
  player = open_city()
  tab = player.tab
  tab.resize(1920, 1080)
  player.plant(List.filled(17, post_office) + List.filled(27, peony) + [garnet])
  tab.reload()
  wait(400ms)
  expect player.big_button() == "Step to Peony"
  tab.click("Help and options")
  tab.hover("Close")
  player.click_twice()
  expect not tab.is_visible("How to play") and player.place() == ("Garnet", 44)

  // The pointer really was on Peony.
  wait(400ms)
  player.click_twice()
  expect player.place() == ("Peony", 45)
}

test "a double click on Close keeps the mark, and two presses of Space on it take no step" {
  set_time_limit(120s)
  player = beside_garnet()
  tab = player.tab
  tab.resize(1280, 800)
  tab.click("Help and options")
  tab.hover("Close")
  player.click_twice()
  expect not tab.is_visible("How to play") and player.marked() == ["Opera"]

  wait(1s)
  tab.press("?")
  while not tab.is_focused("Close") { tab.press("tab") }
  tab.press("space")
  wait(150ms)
  tab.press("space")
  expect not tab.is_visible("How to play") and player.place() == ("Peony", 43)
  wait(1s)
  tab.press("space")
  expect player.place() == ("Garnet", 44)
}

type Screen = briefing | playing | planning

fn at_rest_on(screen: Screen) -> Player {
  if screen == :briefing { return open_city() }
  player = beside_garnet()
  if screen == :planning { player.plan(["Jay"]) }
  player
}

// The focus goes back to where it was, so the second half of a double press would land there.
test "whatever had the focus, a key that's pressed twice to close the help changes nothing" {
  set_time_limit(240s)
  screen = each(Screen.briefing, Screen.playing, Screen.planning)
  player = at_rest_on(screen)
  tab = player.tab
  menu_button = css(".menu-button")
  controls: List<Text> = match screen {
    :briefing => []
    :playing => [
      css(".step"), css(".skip"), css(".pause"), css(".open-planner"), css(".aimed"),
      row_button_of("Opera"),
    ]
    :planning => [
      css(".done"),
      css(".entry button"),
      offer_button_of("Opera"),
      css(".plan header button"),
    ]
  }

  before = (tab.screen(), player.saved())
  for control in controls + [menu_button] {
    for key in ["enter", "space", "escape"] {
      tab.press_in(control, if control == menu_button { "enter" } else { "?" })
      tab.press_in("Close", key)
      wait(200ms)
      tab.press(key)
      wait(200ms)
      expect (tab.screen(), player.saved()) == before
    }
  }
}

test "wherever a double click beside the help lands, it only closes the help" {
  set_time_limit(240s)
  screen = each(Screen.briefing, Screen.playing, Screen.planning)
  player = at_rest_on(screen)
  tab = player.tab
  tab.resize(1400, 800)
  wait(200ms)
  before = (tab.screen(), player.saved())
  for place in tab.bounding_boxes(css("button, .map")) {
    if place.y + 10.0 > 800.0 { continue }
    tab.press_in(css(".menu-button"), "enter")
    help = tab.bounding_box(css(".menu"))
    tab.point_at(css(".menu"), place.x + 10.0 - help.x, place.y + 10.0 - help.y)
    tab.double_click(css(".menu"))
    wait(400ms)
    expect (tab.screen(), player.saved()) == before
  }
}

test "two presses that close the help leave a skip running, and the arrow keys still mark" {
  player = beside_garnet()
  tab = player.tab
  for key in ["right", "?"] { tab.press(key) }
  tab.press_in("Close", "space")
  tab.press("space")
  tab.click(css(".step"))
  expect player.big_button() == "Stop skipping"
  tab.press("down")
  expect player.marked() == ["Marlin"]
}

test "the help shuts the map when it's closed by Start over too" {
  player = start_round()
  player.tab.click("Help and options")
  player.tab.click("Start over")
  player.press_map(pixel_of(peony, 0))
  expect player.marked().is_empty()
  player.pause_at(2)
  player.press_map(pixel_of(peony, 2))
  expect player.marked() == ["Peony"]
}

test "two presses of Enter on New city don't start its round" {
  tab = start_round().tab
  tab.click("Help and options")
  tab.press_in("New city", "enter")
  wait(200ms)
  tab.press("enter")
  expect tab.is_visible("Start the round")
  wait(200ms)
  tab.press("enter")
  expect not tab.is_visible("Start the round")
}

test "just after the help closes, a press on the planner's map or its rows adds nothing" {
  player = start_round()
  player.plan([])
  player.tab.press("?")
  player.tab.press("escape")
  player.press_map(pixel_of(peony, 0))
  player.tab.click(offer_of("Robin"))
  expect player.entries().is_empty()
  wait(400ms)
  player.press_map(pixel_of(peony, 0))
  expect player.entries() == ["Peony 17"]
}

test "just after the planner closes a row still marks, but not just after the help does" {
  (opens, closes, mark) = each(("l", "l", "Jay"), ("?", "escape", "Opera"))
  player = beside_garnet()
  for key in [opens, closes] { player.tab.press(key) }
  wait(100ms)
  player.tab.press("space")
  player.tab.click(row_of("Jay"))
  expect player.place() == ("Peony", 43) and player.marked() == [mark]
}

test "the results wait behind the help, and come a second and a half after it closes" {
  set_time_limit(120s)
  player = start_round()
  tab = player.tab
  player.ride(lazy_way)
  tab.press("?")
  wait(10s)
  expect tab.is_visible("How to play") and tab.count(css(".results")) == 0
  tab.click("Close")
  wait(1s)
  expect not tab.is_visible("How to play") and tab.count(css(".results")) == 0
  wait(1s)
  expect tab.texts(css(".results h1")) == ["First-class post"]
  expect tab.texts(css(".journey header p"))[0] == "257 ticks, 6 steps"
}

test "a race that's started over is still a race" {
  set_time_limit(120s)
  player = open_city()
  player.plant(City(1).best.decks)
  player.tab.reload()
  player.tab.click("Race the earliest")
  player.ride(["Robin"])
  player.tab.click("Help and options")
  player.tab.click("Start over")
  player.answer("Start over")
  player.pause_at(36)
  expect player.place() == ("Post Office", 36) and player.shows_ghost_on(peony, 36)
}
