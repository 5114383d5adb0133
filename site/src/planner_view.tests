import test_tabs { css, wait }
import ./player {
  best_way, lazy_way, offer_addresses_of, offer_button_of, offer_of, start_paused, start_round,
  start_round_on_phone,
}

with test_tabs

const best_entries: List<Text> = [
  "Peony 17", "Jay 58", "Opera 89", "Jay 90", "Cathedral 130", "Jay 131", "Otter 174",
  "Amethyst 204", "Windmill 214",
]

test "the planner offers what comes in reach of the plan's end, and costs no tick" {
  set_time_limit(120s)
  player = start_paused()
  tab = player.tab
  player.plan([])
  expect player.offers() == [
    "Robin 14", "Peony 17", "Thistle 33", "Garnet 65", "Amethyst 101", "Poppy 116", "Flamingo 121",
    "Iris 169", "Camellia 225",
  ]

  expect tab.texts(offer_addresses_of("Peony")) == ["Opera 95, Cathedral 218, Windmill 257"]
  tab.click(offer_of("Peony"))
  expect tab.is_visible("Look ahead: tick 17") and player.tick() == 0
  expect player.offers().size == 19 and player.offers().last() == "Vixen 493"
  expect player.offers().has("Jay 58") and player.outcome() == "Ends at tick 17"
  expect tab.texts(offer_addresses_of("Jay")) == ["Opera 89, Cathedral 130"]
  expect tab.texts(offer_addresses_of("Opera")) == ["Deliver here"]
  wait(30s)
  player.close_planner()
  expect player.place() == ("Post Office", 0) and tab.is_visible("Paused")
  expect player.marked() == ["Peony"]
}

test "a finished plan takes no more, and is followed with just the right arrow and Space" {
  set_time_limit(120s)
  player = start_paused()
  tab = player.tab
  player.plan(best_way)
  expect player.entries() == best_entries and player.outcome() == "Finishes at tick 214"
  expect player.offers().is_empty()
  expect tab.texts(css(".entry:has(.delivery) b")) == ["Opera", "Cathedral", "Windmill"]
  player.close_planner()
  for at, name in best_way {
    while player.big_button() != "Step to {name}" { player.skip() }
    tab.press("space")
    expect "{player.deck()} {player.tick()}" == best_entries[at]
    wait(400ms)
  }

  wait(2s)
  expect tab.texts(css(".journey header p"))[0] == "214 ticks, 9 steps"
  expect tab.stored(:local, "sky-gap-records") == `{"best_ticks":[[1,214]]}`
}

test "removing an entry joins its neighbors, or breaks the plan" {
  player = start_paused()
  tab = player.tab
  player.plan(best_way)
  tab.click("Remove entry 3, Opera")
  expect player.entries() == best_entries[..2] + best_entries[4..]
  expect player.outcome() == "Ends at tick 214" and not player.offers().is_empty()
  tab.click("Remove entry 1, Peony")
  expect player.entries()
    == ["Jay no connection", "Cathedral", "Jay", "Otter", "Amethyst", "Windmill"]
  expect player.offers().is_empty() and player.outcome() == "Broken before Jay"
  expect tab.is_visible("Look ahead: tick 0")
  tab.click("Clear")
  expect player.entries().is_empty() and player.offers().size == 9
}

test "a step off the plan leaves it whole, and no key steps, skips or resumes in the planner" {
  set_time_limit(120s)
  is_key = each(true, false)
  player = start_paused()
  tab = player.tab
  player.plan(best_way)
  player.close_planner()
  player.ride(["Robin"])
  expect player.marked() == ["Peony"] and player.big_button() == "Step to Peony"
  expect player.next_entry() == "Next: Peony 15" and player.outcome() == "Finishes at tick 214"
  if is_key { tab.press("l") } else { tab.click("Plan") }
  for key in ["space", "right", "p"] { tab.press(key) }
  wait(3s)
  expect player.entries() == ["Peony 15"] + best_entries[1..]
  expect player.outcome() == "Finishes at tick 214"
  player.close_planner()
  expect player.place() == ("Robin", 14) and tab.is_visible("Paused")
}

test "a plan is made, changed and cleared by the keyboard alone" {
  player = start_round()
  tab = player.tab
  for key in ["l", "down", "down", "enter", "down", "enter"] { tab.press(key) }
  expect player.entries() == ["Peony 17", "Post Office 18"]
  for key in ["up", "up", "enter"] { tab.press(key) }
  expect player.entries().is_empty()
  for key in ["down", "enter", "escape"] { tab.press(key) }
  expect player.marked() == ["Robin"] and tab.is_focused(css(".step"))
  for key in ["l", "tab", "enter", "l"] { tab.press(key) }
  expect player.marked().is_empty() and player.tick() == 0 and tab.is_visible("Paused")
}

test "a double click on Plan adds nothing, and one on Done takes no step" {
  set_time_limit(120s)
  (width, height) = each((1280, 800), (390, 800), (800, 360))
  player = start_round()
  tab = player.tab
  tab.resize(width, height)
  player.pause_at(14)
  step = tab.bounding_box(css(".step"))
  tab.double_click("Plan")
  expect player.entries().is_empty() and tab.bounding_box(css(".done")) == step
  tab.double_click("Done")
  wait(1s)
  expect player.place() == ("Post Office", 14) and player.big_button() == "Step to Robin"
}

test "on a phone a plan is made by touch, with the map, nine entries and the addresses in view" {
  set_time_limit(120s)
  player = start_round_on_phone()
  tab = player.tab
  tab.tap("Plan")
  expect not tab.overflows_horizontally(offer_button_of("Peony"))
  for name in best_way {
    tab.tap(offer_of(name))

    // A second tap on the same spot any sooner is dropped, as half of a double one.
    wait(600ms)
  }

  (map, list) = (tab.bounding_box(css(".map")), tab.bounding_box(css(".plan ol")))
  expect map.height >= 380.0 and map.width >= 240.0 and not map.overlaps(list)
  expect tab.bounding_boxes(css(".entry"))
    .all(row => row.y >= list.y and row.y + row.height <= list.y + list.height)
  expect not tab.overflows_horizontally(css("html"))
    and not tab.overflows_horizontally(css(".entry .facts"))
  tab.tap("Remove entry 1, Peony")
  expect player.entries()[0] == "Jay no connection"
    and not tab.overflows_horizontally(css(".entry .facts"))
  tab.tap("Clear")
  expect player.entries().is_empty()
}

test "in play, a missed connection shows how much later the plan finishes, also after a reload" {
  set_time_limit(120s)
  player = start_paused()
  player.plan(lazy_way)
  expect player.outcome() == "Finishes at tick 257"
  player.close_planner()
  player.tab.press("p")
  player.wait_until(26)
  expect player.next_entry() == "Next: Peony 27" and player.outcome() == "Finishes at tick 257"
  player.wait_until(27)
  expect player.next_entry() == "Next: Peony 329"
  expect player.outcome() == "Finishes at tick 569, 312 ticks later"
  player.tab.reload()
  expect player.tick() == 27 and player.next_entry() == "Next: Peony 329"
  expect player.outcome() == "Finishes at tick 569, 312 ticks later"
}

test "a delivery off the plan breaks it, and stepping back mends it and makes it shorter" {
  set_time_limit(120s)
  player = start_paused()
  player.plan(["Peony", "Cathedral", "Peony", "Windmill", "Peony", "Opera"])
  expect player.entries()
    == ["Peony 17", "Cathedral 218", "Peony 219", "Windmill 257", "Peony 258", "Opera 407"]
  player.close_planner()
  player.ride(["Peony"])
  player.skip()
  expect player.tick() == 94 and player.big_button() == "Step to Opera"
  player.tab.press("space")
  wait(400ms)
  expect player.next_entry() == "Next: Cathedral, no connection"
  expect player.outcome() == "Broken before Cathedral"
  player.tab.press("space")
  expect player.place() == ("Peony", 96)
  expect player.outcome() == "Finishes at tick 257, 150 ticks sooner"
  player.plan([])
  expect player.entries() == ["Cathedral 218", "Peony 219", "Windmill 257"]
}
