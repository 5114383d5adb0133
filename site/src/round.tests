import ./player { best_way, deck_named, decks_named, lazy_way, peony, robin }

fn run_to(edit round: Round, tick: Tick) {
  while round.tick() < tick { round.run_frame(0.05) }
}

fn round_at(tick: Tick) -> Round {
  var round = Round(City(1), is_started: true)
  run_to(edit round, tick)
  round
}

test "a press waits until 0.3 seconds after the menu closes, and then goes to the same deck" {
  var round = round_at(13)
  round.set_menu_open(true)
  for _ in 0..100 { round.run_frame(0.1) }
  expect not round.press() and round.tick() == 13
  round.set_menu_open(false)
  for _ in 0..29 { round.run_frame(0.01) }
  expect not round.press() and round.tick() == 13
  round.run_frame(0.02)
  expect round.press() and round.courier.journey.deck() == robin
}

test "a skip in a pause runs to the marked ship, and the clock stops again there" {
  var round = round_at(0)
  round.toggle_pause()
  round.set_mark(peony)
  round.skip()
  for _ in 0..100 { round.run_frame(0.1) }
  expect round.tick() == 16 and round.aim() == peony
}

test "a tick lasts longer beside a ship, and longer still beside the marked one" {
  // Robin is in reach from tick 13 to 27. The frames are 20 to a second.
  (from, mark, frames) = each((5, none, 20), (14, none, 35), (14, some(robin), 60))
  var round = round_at(from), count = 0
  round.set_mark(mark)
  while round.tick() < from + 6 {
    round.run_frame(0.05)
    count += 1
  }

  expect (count - frames).abs() <= 1
}

test "the results aren't shown while there's a parcel to deliver" {
  var round = round_at(5)
  round.show_results()
  expect round.phase == :playing
}

test "a new outline's 0.3 seconds run on in a pause and behind the menu" {
  var round = round_at(13)
  if each(true, false) { round.toggle_pause() } else { round.set_menu_open(true) }
  for _ in 0..29 { round.run_frame(0.01) }
  expect round.map_press(robin) == :set_mark(robin)
  round.run_frame(0.02)
  expect round.map_press(robin) == :step
}

test "P means Pause for 0.3 seconds after a skip ends by itself, and then Resume" {
  (frames, is_paused) = each((0, true), (29, true), (31, false))
  var round = round_at(0)
  round.toggle_pause()
  round.skip()
  run_to(edit round, 13)
  for _ in 0..frames { round.run_frame(0.01) }
  round.toggle_pause()
  expect round.is_paused == is_paused
}

fn planning(names: [Str]) -> Round {
  var round = round_at(0)
  round.open_planner()
  for deck in decks_named(names) { round.change_plan(:add(deck)) }
  round
}

fn following(names: [Str]) -> Round {
  var round = planning(names)
  round.close_planner()
  round
}

fn skip_and_step(edit round: Round) {
  while round.aim() != round.courier.mark {
    round.skip()
    while round.is_skipping() { round.run_frame(0.1) }
  }

  while not round.press() { round.run_frame(0.1) }
}

test "opening the planner stops a skip, and then nothing steps, skips or resumes" {
  var round = round_at(0)
  round.set_mark(peony)
  round.skip()
  run_to(edit round, 14)
  round.open_planner()
  for _ in 0..3 {
    round.skip()
    round.toggle_pause()
    for _ in 0..100 { round.run_frame(0.1) }
    expect not round.press() and round.aim() is none and round.tick() == 14
  }

  round.close_planner()
  for _ in 0..29 { round.run_frame(0.01) }
  expect round.is_at_rest() and round.aim() == robin and not round.press()
  round.run_frame(0.02)
  expect round.press()
}

test "a deck that isn't offered can't be added" {
  expect planning(["Post Office", "Jay", "Peony", "Peony"]).courier.plan == [peony]
  expect planning(best_way + ["Amethyst"]).courier.plan == decks_named(best_way)
}

test "the player's own mark outlasts the planner only if that's closed with no plan" {
  is_cleared = each(true, false)
  var round = round_at(0)
  round.set_mark(robin)
  round.open_planner()
  round.change_plan(:add(peony))
  if is_cleared { round.change_plan(:clear) }
  round.close_planner()
  expect round.courier.mark == if is_cleared { robin } else { peony }
}

test "the first deck's mark can't be cleared, and goes with its entry" {
  var round = following(["Peony"])
  round.set_mark(none)
  expect round.courier.mark == peony
  round.open_planner()
  round.change_plan(:remove(0))
  round.close_planner()
  expect round.courier.mark is none
}

test "a step to the first deck marks the next, whatever else was marked" {
  var round = following(["Robin", "Peony"])
  round.set_mark(deck_named("Thistle"))
  round.toggle_pause()
  run_to(edit round, 13)
  expect round.press() and round.courier.plan == [peony] and round.courier.mark == peony
}

test "a missed connection delays the plan, until the planner has been closed again" {
  var round = following(lazy_way)
  round.toggle_pause()
  run_to(edit round, 26)
  expect round.courier.delay() == 0
  run_to(edit round, 27)
  expect round.courier.delay() == 312
  round.open_planner()
  round.close_planner()
  expect round.courier.delay() == 0
}

// The plan is made of any offers, from any tick, and some of its entries are then removed.
test "skips and steps alone arrive at just the ticks shown" (
  start: u8,
  picks: [u8; 8],
  removals: [u8; 2],
) {
  var round = round_at(start)
  round.open_planner()
  for pick in picks {
    offers = plans.offers(round.courier.journey, round.courier.plan)
    if not offers.is_empty() {
      round.change_plan(:add(offers[Int(pick) % offers.size].deck))
    }
  }

  for at in removals { round.change_plan(:remove(at % 16)) }
  round.close_planner()
  plan = round.courier.plan
  for at, tick in plans.arrivals(round.courier.journey, plan) {
    skip_and_step(edit round)
    expect round.tick() == tick and round.courier.journey.deck() == plan[at]
    expect round.courier.plan == plan[at + 1..]
  }
}
