// Nobody is ever stranded. Gangways work both ways, and two decks that have met go on meeting. So
// a courier can always retrace their steps to the depot, and then take the earliest journey's.
//
// This file is only a proof. Its ticks have no limit, so it says nothing of how long that takes.
import ./city { City }
import ./journey { Journey, is_legal }
import ./sky { Deck, Sky, Tick, reach, squared_gap }

pub proof fn the_round_can_always_be_finished(city: City, journey: Journey) {
  require journey.sky == city.best.sky

  spec (timetable, now) = (journey.sky, journey.tick())
  spec plan = back_and_round(timetable, journey.decks, now, city.best.decks, now)
  claim can_follow(timetable, journey.deck(), now, plan)
  claim every deck: Deck {
    if journey.is_due_at(deck) { calls_at(plan, deck) }
  }

  way_back_is_open(timetable, journey.decks, now, city.best.decks, now)
}

// The courier waits for this tick, and then steps to this deck, unless they're already on it.
spec data Move { tick: Int, to: Deck }

spec fn can_follow(sky: Sky, from: Deck, now: Int, plan: [Move]) -> Bool {
  move = plan.first() else return true
  move.tick >= now
    and (move.to == from or meet(sky, from, move.to, move.tick))
    and can_follow(sky, move.to, move.tick + 1, plan[1..])
}

spec fn calls_at(plan: [Move], deck: Deck) -> Bool { plan.any(move => move.to == deck) }

// This is `can_step`, for a tick that may be too large for the program to count to.
spec fn meet(sky: Sky, a: Deck, b: Deck, tick: Int) -> Bool {
  if a == b or a >= sky.tracks.size or b >= sky.tracks.size or tick < 0 { return false }
  (first, second) = (sky.tracks[a], sky.tracks[b])
  squared_gap(first[tick % first.size], second[tick % second.size]) <= reach * reach
}

pub proof fn meeting_is_being_in_reach(sky: Sky, a: Deck, b: Deck, tick: Tick) {
  claim meet(sky, a, b, tick) == sky.can_step(a, b, tick)
}

// A tick from now on at which both decks are back where they once were.
spec fn again(sky: Sky, a: Deck, b: Deck, once: Int, now: Int) -> Int {
  if a >= sky.tracks.size or b >= sky.tracks.size { return now }
  once + now * sky.tracks[a].size * sky.tracks[b].size
}

// This is the heart of it: a step that was once possible can be made again, and either way.
proof fn decks_meet_again(sky: Sky, a: Deck, b: Deck, once: Tick, now: Int) {
  require now >= 0

  spec later = again(sky, a, b, once, now)
  claim later >= now
  claim if sky.can_step(a, b, once) { meet(sky, a, b, later) and meet(sky, b, a, later) }
}

// The moves that undo the first `at` ticks of a journey, and then repeat all of the best one.
spec fn back_and_round(sky: Sky, decks: [Deck], at: Int, best: [Deck], now: Int) -> [Move] {
  if at <= 0 or at >= decks.size { return onward(sky, best, 0, now) }
  tick = again(sky, decks[at - 1], decks[at], at - 1, now)
  [Move { tick, to: decks[at - 1] }] + back_and_round(sky, decks, at - 1, best, tick + 1)
}

// The moves that repeat a journey from its tick `at`.
spec fn onward(sky: Sky, decks: [Deck], at: Int, now: Int) -> [Move] {
  decreases decks.size - at

  if at < 0 or at + 1 >= decks.size { return [] }
  tick = again(sky, decks[at], decks[at + 1], at, now)
  [Move { tick, to: decks[at + 1] }] + onward(sky, decks, at + 1, tick + 1)
}

proof fn way_on_is_open(sky: Sky, decks: [Deck], at: Int, now: Int) {
  require is_legal(sky, decks) and 0 <= at < decks.size and now >= 0
  decreases decks.size - at

  spec plan = onward(sky, decks, at, now)
  claim can_follow(sky, decks[at], now, plan)
  claim every later in at + 1..decks.size { calls_at(plan, decks[later]) }

  if at + 1 < decks.size {
    decks_meet_again(sky, decks[at], decks[at + 1], at, now)  // To repeat this step.
    way_on_is_open(sky, decks, at + 1, again(sky, decks[at], decks[at + 1], at, now) + 1)
  }
}

proof fn way_back_is_open(sky: Sky, decks: [Deck], at: Int, best: [Deck], now: Int) {
  require is_legal(sky, decks) and is_legal(sky, best) and 0 <= at < decks.size and now >= 0

  spec plan = back_and_round(sky, decks, at, best, now)
  claim can_follow(sky, decks[at], now, plan)
  claim every later in 1..best.size { calls_at(plan, best[later]) }

  if at == 0 {
    way_on_is_open(sky, best, 0, now)
  } else {
    decks_meet_again(sky, decks[at - 1], decks[at], at - 1, now)  // To undo this step.
    way_back_is_open(
      sky,
      decks,
      at - 1,
      best,
      again(sky, decks[at - 1], decks[at], at - 1, now) + 1,
    )
  }
}
