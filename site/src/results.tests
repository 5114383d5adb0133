import test_tabs { TestColor, css, wait }
import ./player { Player, best_way, finish_round, jay, lazy_way, peony }
import ./point { Point }

with test_tabs

const yours = "[aria-label='Your journey']"
const earliest = "[aria-label='The earliest journey']"
const pink = TestColor { r: 255, g: 143, b: 203, a: 255 }
const azure = TestColor { r: 124, g: 200, b: 255, a: 255 }

// The color on one card's map at the place where a ship was at this tick.
fn trail_color(player: Player, card: Str, ship: Int, tick: Int) -> TestColor {
  canvas = css("{card} canvas[role=img]")
  frame = player.tab.bounding_box(canvas)
  scale = min(frame.width / 1500.0, frame.height / 1000.0)
  offset = (Point.at(City(1).sky().spot(ship, tick)) - Point { x: 750.0, y: 500.0 }) * scale
  player.tab.color_at(canvas, frame.width / 2.0 + offset.x, frame.height / 2.0 + offset.y)
}

test "a slower round is listed and drawn beside the earliest one" {
  set_time_limit(120s)
  player = finish_round(lazy_way)
  tab = player.tab
  tab.resize(1600, 1000)
  wait(300ms)
  expect tab.texts(css("h1")) == ["First-class post"]
  expect tab.is_visible("You finished 43 ticks after the earliest journey.")
  expect tab.texts(css(".journey header p")) == ["257 ticks, 6 steps", "214 ticks, 9 steps"]
  expect tab.texts(css("{yours} .leg")) == [
    "0 Post Office", "17 Peony", "95 Opera", "96 Peony", "218 Cathedral", "219 Peony",
    "257 Windmill",
  ]
  expect tab.texts(css("{earliest} .leg.delivery")) == ["89 Opera", "130 Cathedral", "214 Windmill"]

  expect trail_color(player, yours, peony, 150) == pink
  expect trail_color(player, earliest, peony, 150) != pink
  expect trail_color(player, earliest, jay, 110) == azure
  expect trail_color(player, yours, jay, 110) != azure

  // Both timelines are on the same scale, so the earliest one ends short.
  line = tab.bounding_box(css("{earliest} .timeline"))
  end = tab.bounding_box(css("{earliest} .timeline span:last-of-type"))
  expect ((end.x - line.x) / line.width).is_near(214.0 / 257.0, 0.002)

  tab.click("Copy a challenge")
  challenge = tab.copied() else ""
  expect challenge.starts_with("I crossed Brammouth in 257 ticks")
    and challenge.ends_with("/?city=1")

  tab.resize(360, 700)
  expect not tab.overflows_horizontally(css("html"))
}

test "the replay follows the slider and the legs, and plays to the end" {
  set_time_limit(120s)
  player = finish_round(lazy_way)
  tab = player.tab
  current = css(".leg[aria-current=true]")
  expect tab.texts(current) == ["257 Windmill", "214 Windmill"]
  tab.type("Tick of the replay", "120")
  wait(200ms)
  expect tab.texts(current) == ["96 Peony", "90 Jay"]
  expect trail_color(player, yours, peony, 150).a < 255

  tab.click(css("{earliest} .leg", text: "204 Amethyst"))
  expect tab.texts(css(".replay-tick")) == ["tick 204"]
  tab.click("Replay both")
  wait(3s)
  expect tab.texts(css(".replay-tick")) == ["tick 257"]
  tab.click("Replay both")
  wait(1s)
  tab.click("Pause")
  expect tab.texts(current) == ["17 Peony", "17 Peony"]
}

test "the earliest journey can be played from the page, and then played again" {
  set_time_limit(120s)
  player = finish_round(best_way)
  expect player.tab.texts(css("h1")) == ["Not a tick wasted"]
  expect player.tab.texts(css("{yours} .leg")) == player.tab.texts(css("{earliest} .leg"))

  // One more press, meant for the last step, mustn't throw the results away.
  player.tab.press("space")
  player.tab.click("Try again")
  expect player.tick() == 0 and player.tab.count(css(".delivered")) == 0
  player.wait_until(3)
}

test "a race has a ghost that sets off on the earliest journey, and a plain round has none" {
  set_time_limit(120s)
  is_race = each(true, false)
  player = finish_round(best_way)
  player.tab.click(if is_race { "Race the earliest" } else { "Try again" })
  player.pause_at(36)
  expect player.shows_ghost_on(peony, 36) == is_race
}
