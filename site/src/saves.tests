import random
import test_tabs { css, wait }
import ./player {
  Player, best_way, lazy_way, open_city, peony, row_of, start_paused, start_round,
  stepping_to_robin,
}
import ./point { Point }

with test_tabs

const your_legs = "[aria-label='Your journey'] .leg"
const best_of_257 = `{"best_ticks":[[1,257]]}`

test "a reload gives the round as it was left, and it can be played on to its end" {
  set_time_limit(120s)
  player = start_round()
  tab = player.tab
  player.ride(best_way[..3])
  tab.click(row_of("Jay"))
  tab.reload()
  wait(5s)
  expect tab.browser_messages().is_empty() and tab.is_visible("Paused")
  expect player.place() == ("Opera", 89) and tab.texts(css(".delivered b")) == ["Opera"]
  expect player.marked() == ["Jay"] and player.big_button() == "Step to Jay"

  player.ride(best_way[3..])
  wait(2s)
  expect tab.texts(css(".journey header p"))[0] == "214 ticks, 9 steps"
  expect tab.texts(css(your_legs)) == [
    "0 Post Office", "17 Peony", "58 Jay", "89 Opera", "90 Jay", "130 Cathedral", "131 Jay",
    "174 Otter", "204 Amethyst", "214 Windmill",
  ]
}

test "a race that's left with the clock running comes back paused, with its ghost" {
  set_time_limit(120s)
  is_race = each(true, false)
  player = open_city()
  player.plant(City(1).best.decks)
  player.tab.reload()
  player.tab.click(if is_race { "Race the earliest" } else { "Try again" })
  player.ride(["Peony"])
  player.tab.press("p")
  player.wait_until(40)
  player.tab.reload()
  wait(5s)
  expect player.place() == ("Peony", 40) and player.tab.is_visible("Paused")
  expect player.shows_ghost_on(peony, 40) == is_race
}

test "a round that's left in a skip, with the menu open, comes back with neither" {
  player = start_round()
  player.ride(["Peony"])
  player.tab.click(row_of("Opera"))
  player.tab.press("right")
  player.wait_until(22)
  player.tab.press("?")
  player.tab.visit("/?city=2")
  player.tab.visit("/?city=1")
  wait(5s)
  expect player.place() == ("Peony", 22) and player.marked() == ["Opera"]
  expect player.tab.is_visible("Paused") and not player.tab.is_visible("How to play")
}

test "a press just as a round comes back takes no step" {
  player = start_round()
  player.ride(["Robin"])
  player.tab.press("?")
  player.tab.click("New city")
  player.tab.back()
  player.tab.press("space")
  expect player.place() == ("Robin", 14) and player.big_button() == "Step to Peony"
  wait(400ms)
  player.tab.press("space")
  expect player.place() == ("Peony", 15)
}

test "a round that's left just after its last delivery comes back as its results" {
  set_time_limit(120s)
  again = each("Try again", "Race the earliest")
  player = start_round()
  player.ride(lazy_way)
  expect player.big_button() == "All delivered!"
  player.tab.reload()
  expect player.tab.texts(css(".journey header p")) == ["257 ticks, 6 steps", "214 ticks, 9 steps"]

  player.tab.click(again)
  expect player.place() == ("Post Office", 0)
  player.tab.reload()
  expect player.tab.is_visible("Your best here is 257 ticks.")
  expect player.tab.is_visible("Start the round") and player.tab.browser_messages().is_empty()
}

test "Back and Forward between two cities' results show each one's own" {
  player = open_city()
  tab = player.tab
  tab.click("New city")
  other = City(try (try tab.address().cut('=').1).to_int())
  expect other.best.tick() != 214
  player.plant(City(1).best.decks)
  player.plant(other.best.decks, city: other.number)
  tab.back()
  expect tab.texts(css(".replay-tick")) == ["tick 214"]
  tab.forward()
  expect tab.texts(css(".replay-tick")) == ["tick {other.best.tick()}"]
}

test "a saved step has to be in reach at its tick" {
  player = open_city()
  tab = player.tab
  tab.store(:local, "sky-gap-records", best_of_257)
  player.plant(stepping_to_robin(12).decks)
  tab.reload()
  expect tab.is_visible("Start the round") and tab.is_visible("Your best here is 257 ticks.")
  expect tab.stored(:local, "sky-gap-round/1") is none
  player.plant(stepping_to_robin(13).decks)
  tab.reload()
  expect player.place() == ("Robin", 14)
}

test "a damaged round is dropped, and nothing else is" {
  set_time_limit(120s)
  player = open_city()
  tab = player.tab
  tab.store(:local, "sky-gap-records", best_of_257)
  player.plant(City(2).best.decks, city: 2)
  good = `{"decks":[0,0,0,0,0,0,0,0,0,0,0,0,0,0,10],"mark":34,"aim":36,"is_race":false}`
  for text in [
    "", "null", "[]", "\{}", good[..30], good.replace("10]", "-1]"), good.replace("10]", "10.5]"),
    good.replace("10]", "9007199254740993]"), good.replace("10]", "1e400]"),
    good.replace(":34,", ":44,"), good.replace("false", "0"),
  ] {
    tab.store(:local, "sky-gap-round/1", text)
    tab.reload()
    expect tab.is_visible("Your best here is 257 ticks.")
    expect tab.stored(:local, "sky-gap-round/1") is none
  }

  tab.store(:local, "sky-gap-round/1", good)
  tab.reload()
  expect player.place() == ("Robin", 14) and player.marked() == ["Thistle"]
  tab.visit("/?city=2")
  expect tab.texts(css("h1")) == ["Not a tick wasted"]
}

test "a round that stops being saved doesn't come back at an earlier tick" {
  player = start_round()
  player.ride(["Peony"])
  player.tab.set_storage_full(true)
  player.ride(["Jay"])
  expect player.place() == ("Jay", 58)
  player.tab.reload()
  expect player.tab.browser_messages() == ["Leave site?"]
  expect player.tab.is_visible("Start the round")
}

test "once there's room again, the next change saves the whole round" {
  player = start_round()
  player.tab.set_storage_full(true)
  player.ride(["Peony"])
  player.tab.set_storage_full(false)
  player.ride(["Jay"])
  player.tab.reload()
  expect player.tab.browser_messages().is_empty() and player.place() == ("Jay", 58)
}

fn step_in(player: Player, city: Int) {
  player.tab.visit("/?city={city}")
  player.tab.click("Start the round")
  player.take_a_step()
}

fn has_round(player: Player, city: Int) -> Bool {
  player.tab.visit("/?city={city}")
  player.tab.is_visible("Paused")
}

test "a round outlasts 19 other cities' but not 20, and its best time outlasts them all" {
  set_time_limit(240s)
  player = open_city()
  player.tab.store(:local, "sky-gap-records", best_of_257)
  for city in 1..=20 { step_in(player, city) }
  expect has_round(player, 1)
  step_in(player, 21)
  expect not has_round(player, 1) and player.tab.is_visible("Your best here is 257 ticks.")
  for city in 2..=21 { expect has_round(player, city) }
}

// Cities 101 to 119 have rounds, and 101 was played longest ago but for city 1.
fn with_twenty_rounds() -> Player {
  player = start_round()
  player.ride(["Robin"])
  others = List.filled_by(19, index => 119 - index)
  for city in others { player.plant([], city: city) }
  player.tab.store(:local, "sky-gap-played", json.encode(others + [1]))
  player
}

fn saved_cities(player: Player) -> List<Int> {
  keys = player.tab.stored_keys(:local)
  keys.filter_map(key => (try key.strip_prefix("sky-gap-round/")).to_int()).sorted()
}

test "playing on in an old city makes it the latest" {
  player = with_twenty_rounds()
  player.skip()
  step_in(player, 2)
  expect saved_cities(player) == [1, 2] + List.filled_by(18, index => 102 + index)
}

test "a round that can't be saved pushes out no other" {
  player = with_twenty_rounds()
  before = saved_cities(player)
  player.tab.set_storage_full(true)
  step_in(player, 2)
  expect before.size == 20 and saved_cities(player) == before
}

test "with the order of play damaged, a new round is saved and just one other goes" {
  player = with_twenty_rounds()
  player.tab.store(:local, "sky-gap-played", each("[119,11", "[7,7,7,119,119]"))
  step_in(player, 2)
  expect saved_cities(player).size == 20 and saved_cities(player).has(2)
}

test "two tabs keep their own rounds, and the one that was played on last is saved" {
  set_time_limit(480s)
  first = start_round()
  first.ride(["Peony"])
  second = open_city()
  second.ride(["Jay"])

  // None of this changes the first tab's round.
  first.tab.press("?")
  first.tab.press("escape")
  first.tab.hide()
  wait(2m)
  first.tab.show()
  wait(1s)
  expect first.place() == ("Peony", 17)
  second.tab.reload()
  expect second.place() == ("Jay", 58) and second.tab.browser_messages().is_empty()

  first.tab.click(row_of("Opera"))
  wait(1s)
  expect second.place() == ("Jay", 58) and second.marked().is_empty()
  first.tab.close()
  second.tab.reload()
  expect second.place() == ("Peony", 17) and second.marked() == ["Opera"]
  expect second.tab.browser_messages() == ["Leave site?"]
}

test "starting a round, or playing another city, leaves another tab's round saved" {
  set_time_limit(120s)
  (first, second) = (open_city(), start_round())
  second.ride(["Robin"])
  first.tab.click("Start the round")
  first.wait_until(5)
  step_in(first, 2)
  second.tab.reload()
  expect second.place() == ("Robin", 14) and second.tab.browser_messages().is_empty()
}

test "two cities whose clocks run at once are both saved" {
  set_time_limit(120s)
  (first, second) = (start_round(), open_city())
  first.ride(["Robin"])
  step_in(second, 2)
  for player in [first, second] { player.tab.press("p") }
  wait(3s)
  for player in [first, second] {
    place = player.place()
    player.tab.reload()
    expect player.place() == place and player.tab.browser_messages().is_empty()
  }

  expect first.tick() > 20
}

test "a plan with no step is kept, comes back with the planner closed, and goes at Start over" {
  set_time_limit(120s)
  player = start_paused()
  tab = player.tab
  tab.click(row_of("Robin"))
  player.plan(best_way)
  tab.reload()
  wait(1s)
  expect tab.browser_messages().is_empty() and tab.is_visible("Paused") and player.tick() == 0
  expect player.entries().is_empty() and player.marked() == ["Peony"]
  expect player.outcome() == "Finishes at tick 214"
  player.plan([])
  expect player.entries().size == 9

  tab.click("Help and options")
  tab.click("Start over")
  player.answer("Start over")
  expect player.next_entry() == "" and player.marked().is_empty()
  player.plan([])
  expect player.entries().is_empty()
  tab.reload()
  expect tab.is_visible("Start the round")
}

test "a round from before plans, or whose plan names no deck, opens with no plan" {
  player = open_city()
  decks = json.encode(City(1).best.decks[..90])
  for plan in ["", `,"plan":[27,44],"planned_end":130`, `,"plan":[-1]`] {
    player.tab.store(
      :local,
      "sky-gap-round/1",
      `{"decks":DECKS,"aim":27,"is_race":falsePLAN}`.replace("DECKS", decks).replace("PLAN", plan),
    )
    player.tab.reload()
    expect player.place() == ("Opera", 89) and player.next_entry() == ""
  }
}

test "an emptied plan doesn't come back, and emptying it leaves another tab's round saved" {
  set_time_limit(120s)
  has_other_tab = each(false, true)
  player = start_paused()
  player.plan(["Peony"])
  if has_other_tab { open_city().ride(["Robin"]) }
  player.tab.click("Clear")
  player.tab.reload()
  expect player.tab.browser_messages().is_empty()
  expect player.tab.is_visible(if has_other_tab { "Aboard Robin" } else { "Start the round" })
}

test "a plan puts its city in the address, and is asked about if it can't be saved" {
  player = open_city(address: "/")
  tab = player.tab
  tab.set_storage_full(true)
  tab.click("Start the round")
  player.plan([])
  expect tab.address() == "/"
  for key in ["down", "enter"] { tab.press(key) }
  expect tab.address().starts_with("/?city=") and player.entries().size == 1
  tab.click("Help and options")
  tab.click("New city")
  expect tab.is_visible("Your plan and your journey so far will be lost.")
  player.answer("Cancel")
  tab.reload()
  expect tab.browser_messages() == ["Leave site?"]
}

test "a forgotten tab's clock doesn't save over a later round, but a mark there does" {
  set_time_limit(240s)
  is_marked = each(false, true)
  first = open_city()
  first.resume_aboard(peony, from: 17, until: 17)
  first.tab.press("p")
  first.wait_until(18)
  first.tab.hide()
  second = open_city()
  second.ride(["Jay"])
  expect second.place() == ("Jay", 58)
  second.tab.close()

  first.tab.show()
  wait(1s)
  expect first.deck() == "Peony" and first.tick() > 18 and not first.tab.is_visible("Paused")
  if is_marked { first.tab.click(row_of("Opera")) }
  wait(1s)
  place = first.place()
  first.tab.reload()
  expect first.tab.browser_messages().join("") == if is_marked { "" } else { "Leave site?" }
  expect first.place() == if is_marked { place } else { ("Jay", 58) }
  expect first.marked().join("") == if is_marked { "Opera" } else { "" }
}

test "a tab's clock saves again once the other tab's round has been dropped" {
  set_time_limit(240s)
  first = open_city()
  first.resume_aboard(peony, from: 17, until: 17)
  second = open_city()
  second.ride(["Jay"])
  first.tab.press("p")
  first.wait_until(25)
  expect first.saved()?.decks.size == 59 and second.place() == ("Jay", 58)

  second.tab.click("Help and options")
  second.tab.click("Start over")
  second.answer("Start over")
  second.tab.close()
  first.pause_at(40)
  first.tab.reload()
  expect first.tab.browser_messages().is_empty() and first.place() == ("Peony", 40)
}

test "a round that another tab saves is that tab's, even if this one once saved the same" {
  player = open_city()
  player.resume_aboard(peony, from: 17, until: 17)
  same = player.tab.stored(:local, "sky-gap-round/1")
  player.tab.store(:local, "sky-gap-round/1", none)
  player.tab.store(:local, "sky-gap-round/1", same)
  player.tab.press("p")
  player.wait_until(20)
  expect player.tab.stored(:local, "sky-gap-round/1") == same
}

type Idling = run | pause | hide | visit_help | visit_planner | miss_with_no_mark
type Playing = step | skip | mark | change_plan

fn idle(player: Player, way: Idling) {
  tab = player.tab
  match way {
    :run => if tab.is_visible("Resume") { tab.press("p") }
    :pause => if tab.is_visible("Pause") { tab.press("p") }
    :hide => {
      tab.hide()
      wait(1s)
      tab.show()
    }
    :visit_help => for key in ["?", "escape"] { tab.press(key) }
    :visit_planner => for key in ["l", "l"] { tab.press(key) }
    :miss_with_no_mark => if player.marked().is_empty() {
      player.press_map(Point { x: 5.0, y: 5.0 })
    }
  }
}

// Returns false if there was no step to take.
fn play(player: Player, way: Playing) -> Bool {
  tab = player.tab
  deck = player.deck()
  match way {
    :step => tab.press("space")
    :skip => tab.press("right")
    :mark => tab.press("down")
    :change_plan => {
      tab.press("l")
      tab.click(if player.entries().is_empty() { css("li:first-child > .offer") } else { "Clear" })
      tab.press("l")
    }
  }

  way != :step or player.deck() != deck
}

// A tab that's frozen doesn't hear of the other's save.
test "whatever this tab does, another's round stays saved just until the player plays on here" {
  set_time_limit(300s)
  is_heard = each(true, false)
  var rng = random.new(1), taken_back = Set<Playing>(), outlasted = Set<Idling>()
  player = open_city()
  player.resume_aboard(peony, from: 17, until: 41)
  for turn in 0..12 {
    theirs = json.encode(stepping_to_robin(13 + turn))
    player.tab.store(:local, "sky-gap-round/1", theirs, is_heard: is_heard)
    for _ in 0..3 {
      way = Idling.all[rng.below(Idling.all.size)]
      idle(player, way)
      wait(600ms)
      expect player.tab.stored(:local, "sky-gap-round/1") == theirs
      outlasted.add(way)
    }

    way = Playing.all[turn % Playing.all.size]
    if not play(player, way) { continue }
    taken_back.add(way)
    for _ in 0..2 {
      saved = player.saved() else panic("nothing is saved")
      expect saved.decks.size == player.tick() + 1 and saved.decks[17] == peony
      wait(600ms)
    }
  }

  expect taken_back.size == Playing.all.size and outlasted.size == Idling.all.size
}
