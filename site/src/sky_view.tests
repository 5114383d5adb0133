import test_tabs { TestColor, css, wait }
import ./city { City }
import ./sky { Deck, Sky }
import ./player {
  Player, beside_garnet, garnet, glasshouse, jay, offer_of, opera, peony, pixel_of, red_coat, robin,
  row_of, start_paused, start_round, start_round_on_phone, white,
}

with test_tabs

const canary_yellow = TestColor { r: 240, g: 216, b: 79, a: 255 }
const gold = TestColor { r: 255, g: 201, b: 77, a: 255 }
const mint = TestColor { r: 139, g: 224, b: 176, a: 255 }

// Peony is flying fast at tick 36, in open sky.
fn aboard_peony() -> Player {
  player = start_round()
  player.ride(["Peony"])
  player.tab.press("p")
  player.pause_at(36)
  player
}

test "the courier is drawn at this very tick's spot, in a circle of 64 paces" {
  player = aboard_peony()
  here = pixel_of(peony, 36)
  expect player.color_at(here + Point { y: -9.0 }) == red_coat
  opacities = [29.0, 31.6, 34.5].map(down => player.color_at(here + Point { y: down }).a)
  expect opacities[1] > opacities[0] + 30 and opacities[1] > opacities[2] + 30
}

test "a bead shows where a connection opens" {
  player = aboard_peony()
  expect player.board().has("Canary in 46")
  expect player.color_at(pixel_of(peony, 82)) == canary_yellow
}

test "an address's gold pin turns green when its parcel is delivered" {
  player = aboard_peony()
  pin = pixel_of(opera, 0) + Point { y: -39.0 }
  expect player.color_at(pin + Point { x: -8.5 }) == gold
  player.ride(["Opera"])
  wait(1s)
  expect player.color_at(pin + Point { x: -3.0, y: -3.0 }) == mint
}

test "a press just as the highlight jumps is ignored, since it was meant for the other ship" {
  player = start_round()
  player.tab.click(row_of("Peony"))
  player.wait_until(15)
  expect player.big_button() == "Step to Robin"
  player.wait_until(16)
  player.tab.press("space")
  expect player.deck() == "Post Office"
  wait(200ms)
  player.tab.press("space")
  expect player.deck() == "Peony"
}

// At tick 58, Peony's middle is inside the ring round the Glasshouse, and Jay's is at its edge.
fn ride_to_crowd(player: Player) {
  player.ride(["Peony", "Jay"])
  wait(1s)
  expect player.tick() == 58 and player.big_button() == "Step to Glasshouse"
}

test "a press on the outlined tower steps to it, though a ship is on top of it" {
  set_time_limit(120s)
  (toward, share) = each((peony, 0.0), (peony, 1.0), (jay, 0.7))
  player = start_round()
  ride_to_crowd(player)
  player.press_map(pixel_of(glasshouse, 58).toward(pixel_of(toward, 58), share))
  expect player.deck() == "Glasshouse" and player.tick() == 59
}

test "and so does a tap on a phone" {
  set_time_limit(120s)
  (toward, share) = each((peony, 0.0), (peony, 1.0), (jay, 0.7))
  player = start_round_on_phone()
  ride_to_crowd(player)
  middle = player.turned_pixel_of(glasshouse, 58)
  player.tap_map(middle.toward(player.turned_pixel_of(toward, 58), share))
  expect player.deck() == "Glasshouse" and player.tick() == 59
}

test "a press on a ship's white line steps to it, though another ship's middle is nearer" {
  player = start_round()
  player.pause_at(17)

  // Robin is heading up and to the right. These are on the line at its tail and its port side.
  on_line = pixel_of(robin, 17) + each(Point { x: -20.0, y: 14.0 }, Point { x: -13.0, y: -5.0 })
  expect player.color_at(on_line) == white
  expect on_line.distance_to(pixel_of(peony, 17)) < on_line.distance_to(pixel_of(robin, 17))
  player.press_map(on_line)
  expect player.deck() == "Robin"
}

// A ship's loop is dashed, and is boldest just ahead of it.
fn shows_loop(player: Player, sky: Sky, ship: Deck) -> Bool {
  [8, 9, 10, 11, 12, 13].any(tick => {
    player.color_at(Point.at(sky.spot(ship, tick)) / 2.0).a >= 240
  })
}

test "the keyboard can show the loop of every ship, as the mouse can" {
  set_time_limit(120s)
  (player, sky) = (start_round(), City(1).sky())
  player.pause_at(0)
  ships = List.filled_by(36, index => 8 + index)
  expect ships.count(ship => shows_loop(player, sky, ship)) < 18
  for ship in ships {
    player.tab.press("shift+down")
    wait(100ms)
    expect shows_loop(player, sky, ship)
  }
}

test "a press on a ship that has just got the outline marks it, and the next one steps" {
  player = start_round()
  player.wait_until(13)
  wait(100ms)
  player.press_map(pixel_of(robin, 13))
  expect player.deck() == "Post Office" and player.marked() == ["Robin"]
  player.press_map(pixel_of(robin, 13))
  expect player.deck() == "Robin"
}

test "a ship that has just got the outline is boarded at once if it was marked, or by Space" {
  is_marked = each(true, false)
  player = start_round()
  player.wait_until(12)
  if is_marked { player.press_map(pixel_of(robin, 12)) }
  player.wait_until(13)
  wait(100ms)
  if is_marked { player.press_map(pixel_of(robin, 13)) } else { player.tab.press("space") }
  expect player.deck() == "Robin" and player.tick() == 14
}

test "at the end of a skip a press on the ship is ignored, a little later marks it, and then steps" {
  (delay, deck, marks) =
    each((100ms, "Post Office", 0), (200ms, "Post Office", 1), (400ms, "Robin", 0))
  player = start_round()
  player.tab.press("p")
  player.tab.press("right")
  player.wait_until(13)
  wait(delay)
  player.press_map(pixel_of(robin, 13))
  expect player.deck() == deck and player.marked().size == marks
}

// A name is on a dark plate. This looks for its right end, where the sky is otherwise clear.
fn has_long_name_under(player: Player, tower: Deck) -> Bool {
  player.color_at(player.turned_pixel_of(tower, 0) + Point { x: 30.0, y: 36.5 }).a >= 200
}

test "a phone's map names a tower while it's outlined or marked" {
  set_time_limit(120s)
  player = start_round_on_phone()
  player.ride(["Peony"])
  expect not has_long_name_under(player, glasshouse)
  player.tap_map(player.turned_pixel_of(glasshouse, 0))
  wait(100ms)
  expect player.marked() == ["Glasshouse"] and has_long_name_under(player, glasshouse)
  player.ride(["Jay"])
  expect player.big_button() == "Step to Glasshouse" and player.marked().is_empty()
  expect has_long_name_under(player, glasshouse)
}

test "the planner's map shows the courier and the pins at the last timed entry" {
  player = start_paused()
  pin = pixel_of(opera, 0) + Point { y: -39.0 }
  player.plan(["Peony"])
  wait(100ms)
  expect player.color_at(pixel_of(peony, 17) + Point { y: -9.0 }) == red_coat
  expect player.color_at(pin + Point { x: -8.5 }) == gold
  player.tab.click(offer_of("Opera"))
  wait(100ms)
  expect player.color_at(pixel_of(opera, 0) + Point { y: -9.0 }) == red_coat
  expect player.color_at(pin + Point { x: -3.0, y: -3.0 }) == mint
  player.close_planner()
  expect player.color_at(pin + Point { x: -8.5 }) == gold
}

test "the planned path is bold in the planner, and faint in play" {
  player = start_paused()
  on_path = pixel_of(jay, 112)
  wait(100ms)
  bare = player.color_at(on_path).a
  player.plan(["Peony", "Jay", "Cathedral"])
  wait(100ms)
  expect player.color_at(on_path) == TestColor { r: 124, g: 200, b: 255, a: 255 }
  player.close_planner()
  expect bare + 40 < player.color_at(on_path).a < 200
}

test "a press on the planner's map adds an offered deck from where it's shown, and no other" {
  is_phone = each(false, true)
  player = if is_phone { start_round_on_phone() } else { start_round() }
  player.plan([])
  for (deck, tick) in [(jay, 0), (peony, 0), (jay, 17), (opera, 58)] {
    if is_phone {
      player.tap_map(player.turned_pixel_of(deck, tick))
    } else {
      player.press_map(pixel_of(deck, tick))
    }
  }

  expect player.entries() == ["Peony 17", "Jay 58", "Opera 89"] and player.tick() == 0
}

test "nothing is outlined in the planner, and a press on a deck in reach only adds it" {
  player = start_round()
  player.pause_at(17)
  on_line = pixel_of(robin, 17) + Point { x: -20.0, y: 14.0 }
  expect player.color_at(on_line) == white
  player.plan([])
  wait(100ms)
  expect player.color_at(on_line) != white
  player.press_map(pixel_of(robin, 17))
  expect player.entries() == ["Robin 18"] and player.tick() == 17
}

test "a double click on the map steps and keeps the mark, which a later miss clears" {
  player = beside_garnet()
  middle = pixel_of(garnet, 43)
  player.tab.point_at(css(".game canvas[role=img]"), middle.x, middle.y)
  player.click_twice()
  expect player.place() == ("Garnet", 44) and player.saved()?.mark == opera
  expect player.marked() == ["Opera, with no row"]
  wait(1s)
  player.press_map(Point { x: 5.0, y: 5.0 })
  expect player.place() == ("Garnet", 44) and player.saved()?.mark is none
  expect player.marked().is_empty()
}

test "on the map, a press marks a ship, a miss clears the mark, and only the highlighted one steps" {
  player = start_round()
  player.pause_at(17)

  // The two ships cross here, and these parts of each stick out of the other's outline.
  peonys_tail = pixel_of(peony, 17) + Point { x: -2.0, y: -15.0 }
  robins_nose = pixel_of(robin, 17) + Point { x: 12.0, y: -9.0 }
  player.press_map(peonys_tail)
  expect player.big_button() == "Step to Peony" and player.tick() == 17
  player.press_map(Point { x: 5.0, y: 5.0 })
  expect player.marked().is_empty() and player.tick() == 17
  player.press_map(robins_nose)
  expect player.big_button() == "Step to Robin" and player.tick() == 17
  player.press_map(robins_nose)
  expect player.deck() == "Robin"
}

test "a ship's loop is drawn while its row is hovered, and not after" {
  player = start_round()
  player.pause_at(2)

  // The loop is dashed, so this looks at several places along it.
  places = [70, 71, 72, 73].map(tick => pixel_of(peony, tick))
  expect places.all(place => player.color_at(place).a < 150)
  player.tab.hover(row_of("Peony"))
  wait(200ms)
  expect places.any(place => player.color_at(place).a > 150)
  player.tab.hover(css(".step"))
  wait(200ms)
  expect places.all(place => player.color_at(place).a < 150)
}
