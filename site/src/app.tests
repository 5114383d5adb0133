import test_tabs { TestColor, css, wait }
import ./player {
  open_city, peony, pixel_of, post_office, red_coat, robin, row_addresses_of, row_button_of, row_of,
  start_round, start_round_on_phone, white,
}
import ./point { Point }

with test_tabs

test "the ground fills the map, and again after the window grows" {
  tab = open_city().tab
  wait(200ms)
  tab.resize(1280, 800)
  wait(200ms)
  expect tab.color_at(css(".map canvas:first-child"), 900.0, 600.0).a == 255
}

test "the clock waits for the start, and stops for a pause" {
  player = open_city()
  wait(2s)
  player.tab.press("space")
  expect player.tick() == 0
  player.pause_at(5)
  wait(2s)
  expect player.tick() == 5
  player.tab.click("Resume")
  wait(1s)
  expect player.tick() > 5
}

test "a press a tick too early does nothing, and one in time steps across" {
  player = start_round()
  player.pause_at(12)
  player.tab.press("space")
  expect player.big_button() == "Nothing alongside" and player.tick() == 12
  player.tab.press("p")
  player.pause_at(13)
  expect player.big_button() == "Step to Robin"
  player.tab.click(css(".step"))
  expect player.big_button() == "Step to Peony" and player.tick() == 14
}

test "a double press or a held key takes only one step" {
  player = start_round()
  player.pause_at(13)
  player.tab.press("space")
  player.tab.key_down("space")
  wait(1s)
  player.tab.key_repeat("space")
  player.tab.key_up("space")
  expect player.big_button() == "Step to Peony" and player.tick() == 14
}

test "Space still steps after a button has taken the focus" {
  player = start_round()
  player.wait_until(13)
  player.tab.click("Pause")
  player.tab.press("space")
  expect player.tick() == 14 and player.tab.is_visible("Resume")
}

test "the map shows the ships on time, the courier aboard, and a ring round the next step" {
  player = start_round()
  player.pause_at(24)
  envelope = player.color_at(pixel_of(peony, 24))
  expect envelope.a == 255 and envelope.r > envelope.b > envelope.g

  (on_ring, to_coat) = (pixel_of(post_office, 0) + Point { x: 17.5 }, Point { y: -9.0 })
  expect player.color_at(on_ring) != white
  expect player.color_at(pixel_of(post_office, 0) + to_coat) == red_coat
  player.tab.press("space")
  wait(1s)
  expect player.color_at(on_ring) == white
  expect player.color_at(pixel_of(robin, 25) + to_coat) == red_coat
}

test "a parcel is ticked off when the courier steps onto its tower" {
  player = start_round()
  player.ride(["Peony", "Opera"])
  player.tab.resize(1280, 800)
  expect player.tab.texts(css(".parcels b")) == ["Windmill", "Opera", "Cathedral"]
  expect player.tab.texts(css(".parcels small"))
    == ["a bolt of sailcloth", "tick 95", "a bell rope"]
  expect player.tab.texts(css(".delivered b")) == ["Opera"]
}

test "a phone, held either way, shows the map, a connection and the controls" {
  (width, height) = each((360, 640), (800, 360))
  tab = start_round().tab
  tab.resize(width, height)
  wait(200ms)
  expect not tab.overflows_horizontally(css("html"))
  (row, step) = (tab.bounding_box(row_button_of("Robin")), tab.bounding_box(css(".step")))
  expect row.y + row.height <= step.y and step.y + step.height <= F64(height)
  expect tab.bounding_box(css(".map")).height >= 350.0
}

test "a tap on a phone's turned map steps to the highlighted ship" {
  player = start_round_on_phone()
  player.tab.tap("Pause")
  player.tab.tap("Skip to Robin")
  wait(3s)
  player.tap_map(player.turned_pixel_of(robin, 13))
  expect player.deck() == "Robin"
}

test "the ships wait while the tab is hidden" {
  player = start_round()
  player.wait_until(5)
  player.tab.hide()
  wait(10m)
  player.tab.show()
  wait(100ms)
  expect 5 <= player.tick() <= 6
}

test "pressing things at random breaks nothing" {
  set_time_limit(120s)
  tab = start_round().tab
  tab.run_random_steps(60)
  expect tab.count(css("h1")) == 1
}

test "the README's first round runs as it's shown" {
  set_time_limit(120s)
  player = start_round()
  tab = player.tab
  wait(1s)
  tab.press("p")
  expect tab.texts(row_addresses_of("Peony")) == ["for Opera, Cathedral, Windmill"]
  for (name, is_far, tick) in [
    ("Peony", true, 17), ("Opera", true, 95), ("Peony", false, 96), ("Cathedral", true, 218),
    ("Peony", false, 219), ("Windmill", true, 257),
  ] {
    wait(500ms)
    if is_far {
      tab.click(row_of(name))
      player.skip()
    }

    tab.press("space")
    expect player.place() == (name, tick)
  }

  wait(2s)
  expect tab.texts(css("h1")) == ["First-class post"]
  expect tab.is_visible("You finished 43 ticks after the earliest journey.")
  expect tab.texts(css(".journey header p")) == ["257 ticks, 6 steps", "214 ticks, 9 steps"]
}
