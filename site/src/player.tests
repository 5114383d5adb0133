// Plays the page as a person would.
import json
import test_tabs { BrowserTab, TestColor, becomes_true, css, open_blank_tab, wait }
import ./city { City, CityNumber }
import ./courier { Courier }
import ./fleet
import ./journey { Journey }
import ./legs { legs_of }
import ./point { Point }
import ./saved_round { SavedRound }
import ./sky { Deck, Sky, Tick }

// These are decks of city 1. From the Post Office, Robin is in reach from tick 13 to 27, and Peony
// from 16 to 26.
pub const post_office = 0
pub const opera = 4
pub const glasshouse = 6
pub const garnet = 9
pub const robin = 10
pub const jay = 27
pub const peony = 36

pub const white = TestColor { r: 255, g: 255, b: 255, a: 255 }
pub const red_coat = TestColor { r: 232, g: 54, b: 47, a: 255 }

pub data Player { tab: BrowserTab }

// In a window of this size the map is 750 by 500 pixels, so a pixel is two paces.
pub fn open_city(address: Str = "/?city=1") -> Player {
  tab = open_blank_tab()
  tab.resize(750 + 336, 500)
  tab.set_frame_rate(10)
  tab.visit(address)
  Player { tab }
}

pub fn decks_named(names: [Str]) -> List<Deck> {
  all = List.filled_by(fleet.deck_count, deck => fleet.name_of(deck))
  names.map(name => all.find(name) else panic("no deck is called {name}"))
}

pub fn deck_named(name: Str) -> Deck { decks_named([name])[0] }

pub fn pixel_of(deck: Deck, tick: Tick) -> Point { Point.at(City(1).sky().spot(deck, tick)) / 2.0 }

// A courier who has waited on one deck since tick 0.
pub fn standing_on(deck: Deck, city: CityNumber = 1, tick: Tick = 0) -> Courier {
  var courier = Courier(Frozen.of(Sky { ..City(city).sky().value, depot: deck }))
  for _ in 0..tick { courier.wait() }
  courier
}

pub fn start_round() -> Player {
  player = open_city()
  player.tab.click("Start the round")
  player
}

pub fn start_paused() -> Player {
  player = start_round()
  player.tab.press("p")
  player
}

pub fn open_on_phone() -> Player {
  tab = open_blank_tab()
  tab.add_touch_screen()
  tab.resize(390, 800)
  tab.set_frame_rate(10)
  tab.visit("/?city=1")
  Player { tab }
}

pub fn start_round_on_phone() -> Player {
  player = open_on_phone()
  player.tab.tap("Start the round")
  player
}

pub fn Player.tick(self) -> Int {
  clock = @tab.texts(css(".clock span")).join("")
  clock.to_int() else panic("the clock says {clock}")
}

// What the big button says.
pub fn Player.big_button(self) -> Text { @tab.texts(css(".step [role=status]")).join("") }

// The name of the deck that the courier is on.
pub fn Player.deck(self) -> Text {
  heading = @tab.texts(css(".board h2")).join("")
  name = heading.replace("Aboard ", "").replace("At the ", "")
  expect heading == if fleet.is_ship(deck_named(name)) { "Aboard {name}" } else { "At the {name}" }
  name
}

// The rows that are shown as marked. A marked deck that has no row is reported too, so this is
// empty only if nothing is marked.
pub fn Player.marked(self) -> List<Text> {
  rows = @tab.texts(css(".connection[aria-pressed=true] b"))
  if rows.is_empty() and @tab.attribute(css(".game"), "data-mark") is some(name) {
    return ["{name}, with no row"]
  }

  rows
}

// The decks whose rows say Step.
pub fn Player.step_rows(self) -> List<Text> { @tab.texts(css(".connection:has(.step-label) b")) }

pub fn Player.place(self) -> (Text, Int) { (@deck(), @tick()) }

pub fn Player.wait_until(self, tick: Int) { expect becomes_true(60s, () => @tick() == tick) }

pub fn Player.pause_at(self, tick: Int) {
  @wait_until(tick)
  @tab.press("p")
  wait(1s)
}

pub fn Player.color_at(self, pixel: Point) -> TestColor {
  @tab.color_at(css(".game canvas[role=img]"), pixel.x, pixel.y)
}

// The ghost's name is on a dark plate over its ship, where there's otherwise only thin cloud.
pub fn Player.shows_ghost_on(self, ship: Deck, tick: Tick) -> Bool {
  @color_at(pixel_of(ship, tick) + Point { y: -42.0 }).a > 190
}

// Each row of the board, as its name and when it's alongside.
pub fn Player.board(self) -> List<Text> { @timed_rows(".connection") }

fn Player.timed_rows(self, selector: Str) -> List<Text> {
  times = @tab.texts(css("{selector} .when"))
  names = @tab.texts(css("{selector} b"))
  List.filled_by(names.size, row => if row < times.size {
    "{names[row]} {times[row]}"
  } else {
    names[row]
  })
}

// Skips, and takes a moment to see where that has led.
pub fn Player.skip(self) {
  @tab.press("right")
  expect becomes_true(60s, () => @big_button() != "Stop skipping")
  wait(200ms)
}

// A deck's name in the list, which is where a person would press its row.
pub fn row_of(name: Str) -> Text { css(".connection b", text: name) }

// The whole row, which can take the focus.
pub fn row_button_of(name: Str) -> Text { css("#connection-{deck_named(name)} button") }

pub fn row_addresses_of(name: Str) -> Text { css("#connection-{deck_named(name)} .passes") }

// These are the same for a row of the planner's offers.
pub fn offer_of(name: Str) -> Text { css(".offer b", text: name) }

pub fn offer_button_of(name: Str) -> Text { css("#offer-{deck_named(name)}") }

pub fn offer_addresses_of(name: Str) -> Text { css("#offer-{deck_named(name)} .passes") }

// Puts a finger or the mouse's button down on a control, until `let_go`.
pub fn Player.hold(self, target: Str, is_touch: Bool) {
  if is_touch { return @tab.finger_down(target, 5.0, 5.0) }
  @tab.hover(target)
  @tab.pointer_down()
}

pub fn Player.let_go(self, is_touch: Bool) {
  if is_touch { @tab.finger_up() } else { @tab.pointer_up() }
}

// Clicks where the pointer is.
pub fn Player.click(self) {
  @tab.pointer_down()
  @tab.pointer_up()
}

// Clicks where the pointer is, and again after 0.15 seconds.
pub fn Player.click_twice(self) {
  for _ in 0..2 {
    @click()
    wait(150ms)
  }
}

// Marks a deck by the keyboard, which scrolls the list to it, and then scrolls the list back.
pub fn Player.mark(self, name: Str) {
  while @marked() != [name] { @tab.press("down") }
  @tab.scroll_by(css(".board ol"), -2000.0, -2000.0)
}

pub fn Player.press_map(self, pixel: Point) {
  @tab.point_at(css(".game canvas[role=img]"), pixel.x, pixel.y)
  @click()
}

// Where a deck of city 1 is on a phone, whose map is turned on its side.
pub fn Player.turned_pixel_of(self, deck: Deck, tick: Tick) -> Point {
  frame = @tab.bounding_box(css(".game canvas[role=img]"))
  scale = min(frame.width / 1000.0, frame.height / 1500.0)
  offset = (pixel_of(deck, tick) * 2.0 - Point { x: 750.0, y: 500.0 }) * scale
  Point { x: frame.width / 2.0 + offset.y, y: frame.height / 2.0 + offset.x }
}

pub fn Player.tap_map(self, pixel: Point) {
  @tab.finger_down(css(".game canvas[role=img]"), pixel.x, pixel.y)
  @tab.finger_up()
}

// Pauses, and takes each of these decks at its first chance by way of the board.
pub fn Player.ride(self, names: [Str]) {
  if @tab.is_visible("Pause") { @tab.click("Pause") }
  for name in names {
    row = row_of(name)
    while @tab.count(row) == 0 { @skip() }
    if @marked() != [name] and @big_button() != "Step to {name}" { @tab.click(row) }
    while @big_button() != "Step to {name}" { @skip() }
    @tab.press("space")
    wait(400ms)
  }
}

// Pauses a round that has just begun, and steps to whatever comes first.
pub fn Player.take_a_step(self) {
  @tab.press("p")
  wait(400ms)
  if not @big_button().starts_with("Step to") { @skip() }
  @tab.press("space")
  expect @deck() != "Post Office"
}

// Takes each step of a journey at its very tick, without a pause or a skip. A mark or a press may
// be ignored at first, so it's made again in each frame until the tick is over.
pub fn Player.follow(self, journey: Journey, press: fn(Deck, Tick)) {
  for leg in legs_of(journey)[1..] {
    (name, tick) = (fleet.name_of(leg.deck), leg.first - 1)
    @wait_until(tick)
    while @tick() == tick {
      if @big_button() != "Step to {name}" { @tab.click(row_of(name)) }
      if @big_button() == "Step to {name}" { press(leg.deck, tick) }
      wait(100ms)
    }

    expect @deck() == name
  }
}

// Opens the planner, and adds each of these decks by its row.
pub fn Player.plan(self, names: [Str]) {
  @tab.click("Plan")
  for name in names { @tab.click(offer_of(name)) }
}

pub fn Player.close_planner(self) {
  @tab.click("Done")
  wait(400ms)
}

pub fn Player.entries(self) -> List<Text> { @timed_rows(".entry") }

// The planner's offers, each with its tick.
pub fn Player.offers(self) -> List<Text> { @timed_rows(".offer") }

pub fn Player.next_entry(self) -> Text { @tab.texts(css(".next")).join("") }

pub fn Player.outcome(self) -> Text { @tab.texts(css(".outcome")).join("") }

// Answers the page's own question.
pub fn Player.answer(self, label: Str) { @tab.click(css(".confirm button", text: label)) }

// Has a saved round waiting in a city, as if another tab had played it.
pub fn Player.plant(self, decks: [Deck], city: Int = 1) {
  text = `{"decks":[DECKS],"is_race":false}`.replace("DECKS", decks.map(deck => "{deck}").join(","))
  @tab.store(:local, "sky-gap-round/{city}", text)
}

// A round of city 1 that waits at the Post Office until this tick, and then steps to Robin.
pub fn stepping_to_robin(from: Tick) -> SavedRound {
  decks: List<Deck> = List.filled(from + 1, post_office) + [robin]
  SavedRound { decks, mark: none, aim: none, is_race: false }
}

pub fn Player.saved(self) -> SavedRound? {
  json.try_decode<SavedRound>(try @tab.stored(:local, "sky-gap-round/1"))
}

// Has a round of city 1 waiting that has boarded a ship at one tick, and ridden it until another.
pub fn Player.resume_aboard(self, ship: Deck, from: Tick, until: Tick) {
  @plant(List.filled(from, post_office) + List.filled(until + 1 - from, ship))
  @tab.reload()
  wait(400ms)
}

// Paused aboard Peony at tick 43, with the Opera marked and Garnet outlined.
pub fn beside_garnet() -> Player {
  player = open_city()
  player.resume_aboard(peony, from: 17, until: 43)
  player.tab.click(row_of("Opera"))
  expect player.marked() == ["Opera"] and player.big_button() == "Step to Garnet"
  player
}

// The earliest way round city 1, which takes 214 ticks.
pub const best_way: List<Str> = [
  "Peony", "Jay", "Opera", "Jay", "Cathedral", "Jay", "Otter", "Amethyst", "Windmill",
]

// Peony passes all three addresses, but the long way round.
pub const lazy_way: List<Str> = ["Peony", "Opera", "Peony", "Cathedral", "Peony", "Windmill"]

pub fn finish_round(way: [Str]) -> Player {
  player = start_round()
  player.ride(way)
  wait(2s)
  player
}
