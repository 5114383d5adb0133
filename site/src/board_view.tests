import test_tabs { becomes_true, css, wait }
import ./player {
  lazy_way, open_city, row_addresses_of, row_button_of, row_of, start_paused, start_round,
  start_round_on_phone,
}

with test_tabs

test "the board counts down to each ship, and then counts the ticks left to catch it" {
  player = start_round()
  expect player.deck() == "Post Office"
  expect player.board()[..2] == ["Robin in 13", "Peony in 16"]
  player.pause_at(14)
  expect player.board()[..2] == ["Robin 14 left", "Peony in 2"]
  expect player.tab.texts(css(".aimed b")) == ["Robin"]
}

test "a row says which addresses its ship passes, in order" {
  player = start_round()
  expect player.tab.texts(row_addresses_of("Peony")) == ["for Opera, Cathedral, Windmill"]
  expect not player.tab.has_text(row_button_of("Robin"), "for")
}

test "an address that a ship has left by the time that it's boarded comes last in its row" {
  // Jay comes alongside Marigold at tick 92, which is Jay's last in reach of the Opera.
  player = start_round()
  player.ride(["Robin", "Marigold"])
  expect player.tab.texts(row_addresses_of("Jay")) == ["for Cathedral, Opera"]
  player.ride(["Jay"])
  expect player.tab.texts(css(".board > header .passes")) == ["for Cathedral, Opera"]
}

test "on a phone, a long name doesn't run into its count of ticks" {
  player = start_round_on_phone()
  player.ride(["Peony", "Jay"])
  expect player.board()[0] == "Glasshouse 9 left"
  expect not player.tab.overflows_horizontally(row_of("Glasshouse"))
}

test "on a small phone every name fits on one line, on the way to the towers with the longest" {
  set_time_limit(240s)
  (ship, next_ship, tower) =
    each(("Robin", "Marigold", "Clock Tower"), ("Peony", "Canary", "Observatory"))
  player = start_round_on_phone()
  player.tab.resize(320, 568)
  player.ride([ship, next_ship])
  names = css(".connection b")
  while player.tab.count(css(".connection.open b", text: tower)) == 0 {
    player.skip()
    expect not player.tab.overflows_horizontally(names)
    expect player.tab.bounding_boxes(names).all(name => name.height < 20.0)
  }
}

test "addresses are shown whole, in a row and beside the courier's own ship" {
  set_time_limit(120s)
  (width, height) = each((390, 800), (320, 568), (800, 360))
  player = start_round_on_phone()
  tab = player.tab
  tab.resize(width, height)
  (row, passes) = (row_button_of("Peony"), row_addresses_of("Peony"))
  expect tab.texts(passes) == ["for Opera, Cathedral, Windmill"]
  (outer, inner) = (tab.bounding_box(row), tab.bounding_box(passes))
  expect not tab.overflows_horizontally(passes) and inner.y + inner.height <= outer.y + outer.height

  map = tab.bounding_box(css(".map"))
  player.ride(["Peony"])
  own = css(".board > header .passes")
  expect tab.texts(own) == ["for Opera, Cathedral, Windmill"]
  expect not tab.overflows_horizontally(own) and tab.bounding_box(css(".map")) == map
}

test "a click, a tap or Enter on the outlined deck's row steps there, and the game stays paused" {
  set_time_limit(120s)
  (way, tick) = each(("click", 13), ("tap", 13), ("enter", 13), ("click", 27))
  player = if way == "tap" { start_round_on_phone() } else { start_round() }
  tab = player.tab
  player.pause_at(tick)
  expect player.board()[0] == "Robin {28 - tick} left" and player.step_rows() == ["Robin"]
  expect tab.texts(css(".step-label")) == ["Step"]
  match way {
    "click" => tab.click(row_of("Robin"))
    "tap" => tab.tap(row_of("Robin"))
    else => tab.press_in(row_button_of("Robin"), "enter")
  }

  wait(1s)
  expect player.place() == ("Robin", tick + 1) and tab.is_visible("Paused")
  expect player.marked().is_empty()
}

test "a row steps with the clock running, and the clock runs on" {
  player = start_round()
  player.wait_until(15)
  player.tab.click(row_of("Robin"))
  expect player.place() == ("Robin", 16)
  player.wait_until(18)
}

test "the row of a deck that's still to come marks and unmarks it" {
  player = start_round()
  player.pause_at(12)
  expect player.board()[0] == "Robin in 1" and player.step_rows().is_empty()
  player.tab.click(row_of("Robin"))
  expect player.marked() == ["Robin"]
  wait(1s)
  player.tab.click(row_of("Robin"))
  expect player.marked().is_empty() and player.place() == ("Post Office", 12)
}

test "the row that marked a ship steps to it once it has come" {
  player = start_paused()
  player.tab.click(row_of("Robin"))
  player.skip()
  wait(1s)
  player.tab.click(row_of("Robin"))
  expect player.place() == ("Robin", 14)
}

test "the row of a ship that has just arrived marks it, and later steps" {
  player = start_round()
  player.wait_until(13)
  wait(100ms)
  expect player.step_rows().is_empty()
  player.tab.click(row_of("Robin"))
  expect player.marked() == ["Robin"] and player.deck() == "Post Office"
  player.pause_at(13)
  player.tab.click(row_of("Robin"))
  expect player.place() == ("Robin", 14)
}

test "the row of a ship that's alongside but not outlined gives it the outline, and then steps" {
  player = start_round()
  player.pause_at(17)
  expect player.step_rows() == ["Robin"]
  player.tab.click(row_of("Peony"))
  expect player.place() == ("Post Office", 17) and player.step_rows() == ["Peony"]
  expect player.big_button() == "Step to Peony"
  player.tab.click(row_of("Peony"))
  expect player.place() == ("Peony", 18)
}

test "two quick clicks on a tower's row deliver its parcel and do no more, and that's saved" {
  set_time_limit(120s)
  player = start_paused()
  tab = player.tab
  player.ride(["Peony"])
  tab.click(row_of("Opera"))
  player.skip()
  wait(1s)
  expect player.place() == ("Peony", 94)
  tab.hover(row_of("Opera"))
  player.click_twice()
  for _ in 0..2 {
    wait(1s)
    expect player.place() == ("Opera", 95) and player.marked().is_empty()
    expect tab.texts(css(".delivered b")) == ["Opera"]
    tab.reload()
  }
}

test "a double click on a row that steps doesn't mark the row that takes its place" {
  player = start_round()
  player.pause_at(17)
  player.tab.click(row_of("Peony"))
  wait(1s)
  player.tab.double_click(row_of("Peony"))
  wait(1s)
  expect player.place() == ("Peony", 18) and player.marked().is_empty()
}

test "just after a step, the outlined deck's row neither steps nor marks" {
  player = start_round()
  player.pause_at(13)
  player.tab.press("space")
  wait(200ms)
  expect player.step_rows().is_empty()
  player.tab.click(row_of("Peony"))
  expect player.place() == ("Robin", 14) and player.marked().is_empty()
  wait(200ms)
  expect player.step_rows() == ["Peony"]
  player.tab.click(row_of("Peony"))
  expect player.place() == ("Peony", 15)
}

test "a held Enter marks a row once, and doesn't step when its ship comes" {
  player = start_round()
  player.tab.focus(row_button_of("Robin"))
  player.tab.key_down("enter")
  player.pause_at(13)
  player.tab.key_repeat("enter")
  player.tab.key_up("enter")
  expect player.place() == ("Post Office", 13) and player.marked() == ["Robin"]
}

test "a plan is followed with just the right arrow and its next deck's row" {
  set_time_limit(120s)
  player = start_paused()
  tab = player.tab
  player.plan(lazy_way)
  player.close_planner()
  for at, name in lazy_way {
    expect player.marked() == [name]
    while player.big_button() != "Step to {name}" { player.skip() }
    wait(1s)
    tab.click(row_of(name))
    expect player.place() == (name, [17, 95, 96, 218, 219, 257][at])
    wait(1s)
  }

  wait(1s)
  expect tab.texts(css(".journey header p"))[0] == "257 ticks, 6 steps"
  expect tab.stored(:local, "sky-gap-records") == `{"best_ticks":[[1,257]]}`
}

test "on a phone, a marked row that says Step is in view and whole, with the longest words" {
  set_time_limit(240s)
  (way, name) = each((0, "Peony"), (1, "Observatory"), (2, "Clock Tower"))
  player = start_round_on_phone()
  tab = player.tab
  ways: List<List<Str>> = [[], ["Peony", "Canary"], ["Robin", "Marigold"]]
  player.ride(ways[way])
  while tab.count(row_of(name)) == 0 { player.skip() }
  tab.tap(row_of(name))
  while player.big_button() != "Step to {name}" { player.skip() }
  wait(1s)
  expect player.step_rows() == [name]

  row = tab.bounding_box(css(".aimed"))
  expect row.x >= 0.0 and row.x + row.width <= 390.0 and row.height == 56.0
  expect not tab.overflows_horizontally(css(".aimed, .aimed > *"))
  [title, step, ticks] = tab.bounding_boxes(css(".aimed :is(b, .step-label, .when)")) else {
    panic("the row lacks a part")
  }

  expect title.height < 20.0 and title.x + title.width <= step.x
  expect step.x + step.width <= ticks.x and (step.y - ticks.y).abs() < 3.0
}

test "a ship that arrives stays under the pointer, after the one that was there before it" {
  player = open_city(address: "/?city=10")
  tab = player.tab
  tab.click("Start the round")
  player.wait_until(18)
  expect player.board()[..2] == ["Amethyst 12 left", "Canary in 1"]
  expect player.step_rows() == ["Amethyst"]
  tab.hover(row_of("Canary"))
  player.wait_until(19)
  wait(100ms)
  expect player.board()[..2] == ["Amethyst 11 left", "Canary 16 left"]
  player.click()
  expect player.marked() == ["Canary"] and player.place() == ("Post Office", 19)
}

test "a slow double tap on a row that steps doesn't press the row that takes its place" {
  player = start_round_on_phone()
  player.pause_at(17)
  player.hold(row_of("Robin"), is_touch: true)
  player.let_go(is_touch: true)
  wait(400ms)
  expect player.step_rows() == ["Peony"] and player.board()[0].starts_with("Peony")
  player.hold(row_of("Peony"), is_touch: true)
  player.let_go(is_touch: true)
  expect player.place() == ("Robin", 18) and player.marked().is_empty()
}

test "just after a step no row marks, but the arrow keys do" {
  player = start_round()
  player.pause_at(13)
  player.tab.press("space")
  wait(200ms)
  player.tab.click(row_of("Thistle"))
  expect player.marked().is_empty()
  player.tab.press("down")
  expect player.marked() == ["Post Office"]
  wait(200ms)
  player.tab.click(row_of("Thistle"))
  expect player.marked() == ["Thistle"]
}

test "rows keep the order in which they came across a step, and the deck that's left comes after" {
  player = start_round()
  player.pause_at(17)
  expect player.board()[..2] == ["Robin 11 left", "Peony 10 left"]
  player.tab.press("space")
  expect player.place() == ("Robin", 18)
  expect player.board()[..2] == ["Peony 5 left", "Post Office 10 left"]
}
