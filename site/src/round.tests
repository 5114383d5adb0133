import ./player { peony, robin }

fn run_to(edit round: Round, tick: Tick) {
  while round.tick() < tick { round.run_frame(0.05) }
}

fn round_at(tick: Tick) -> Round {
  var round = Round(City(1), is_started: true)
  run_to(edit round, tick)
  round
}

test "a press waits for the menu to close, and then goes to the same deck" {
  var round = round_at(13)
  round.set_menu_open(true)
  for _ in 0..100 { round.run_frame(0.1) }
  expect not round.press() and round.tick() == 13
  round.set_menu_open(false)
  expect round.press() and round.courier.journey.deck() == robin
}

test "a skip in a pause runs to the marked ship, and the clock stops again there" {
  var round = round_at(0)
  round.toggle_pause()
  round.set_mark(peony)
  round.skip()
  for _ in 0..100 { round.run_frame(0.1) }
  expect round.tick() == 16 and round.aim() == peony
}

test "a tick lasts longer beside a ship, and longer still beside the marked one" {
  // Robin is in reach from tick 13 to 27. The frames are 20 to a second.
  (from, mark, frames) = each((5, none, 20), (14, none, 35), (14, some(robin), 60))
  var round = round_at(from), count = 0
  round.set_mark(mark)
  while round.tick() < from + 6 {
    round.run_frame(0.05)
    count += 1
  }

  expect (count - frames).abs() <= 1
}

test "the results aren't shown while there's a parcel to deliver" {
  var round = round_at(5)
  round.show_results()
  expect round.phase == :playing
}

test "a new outline's 0.3 seconds run on in a pause and behind the menu" {
  var round = round_at(13)
  if each(true, false) { round.toggle_pause() } else { round.set_menu_open(true) }
  for _ in 0..29 { round.run_frame(0.01) }
  expect round.map_press(robin) == :set_mark(robin)
  round.run_frame(0.02)
  expect round.map_press(robin) == :step
}

test "P means Pause for 0.3 seconds after a skip ends by itself, and then Resume" {
  (frames, is_paused) = each((0, true), (29, true), (31, false))
  var round = round_at(0)
  round.toggle_pause()
  round.skip()
  run_to(edit round, 13)
  for _ in 0..frames { round.run_frame(0.01) }
  round.toggle_pause()
  expect round.is_paused == is_paused
}
