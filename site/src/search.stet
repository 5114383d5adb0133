// Finds the earliest journey that the timetable allows.
//
// It goes through time a tick at a time, and keeps one journey for each standing that a courier
// could have by then. A courier can always wait, so a standing that's been reached stays reached.
import ./journey { Journey, is_legal }
import ./sky { Deck, Sky, Tick, parcel_count }

// All that matters to the rest of a journey: where the courier is, and what's been delivered.
data Standing { deck: Deck, delivered: [Bool; parcel_count] }

type Reached = Map<Standing, Journey>

// These decks, one for each tick, make a legal journey that calls at every address.
pub spec fn is_whole_round(sky: Sky, decks: [Deck]) -> Bool {
  is_legal(sky, decks) and sky.addresses.all(address => decks.has(address))
}

pub spec fn is_unbeatable(best: Journey) -> Bool {
  every rival: List<Deck> {
    if is_whole_round(best.sky, rival) { best.decks.size <= rival.size }
  }
}

// Returns none if the parcels can't all be delivered by the deadline.
pub fn earliest(sky: Frozen<Sky>, deadline: Tick) -> Journey? {
  claim if result is some(best) { best.sky == sky and best.is_complete() }
  claim if result is some(best) { is_unbeatable(best) and best.tick() <= deadline }
  claim if result is none {
    every rival: List<Deck> {
      if is_whole_round(sky, rival) { rival.size - 1 > deadline }
    }
  }

  var reached = Reached()
  start = Journey(sky)
  reached[standing_of(sky, start.decks)] = start
  for tick in 0..=deadline {
    // The map has just the standings that can be had by this tick, and no round ended sooner.
    invariant is_sound(sky, reached, tick) and has_everything(sky, reached, tick)
    invariant every rival: List<Deck> {
      if is_legal(sky, rival) and rival.size <= tick { not is_done(standing_of(sky, rival)) }
    }

    for standing, journey in reached {
      if is_done(standing) { return journey }
    }

    advance(sky, edit reached, tick)
  }

  none
}

// Adds whatever can be reached by a step at this tick.
fn advance(sky: Sky, edit reached: Reached, tick: Tick) {
  proved require is_sound(sky, reached, tick) and has_everything(sky, reached, tick)
  claim is_sound(sky, reached, tick + 1) and has_everything(sky, reached, tick + 1)

  spec before = reached
  arrivals = arrivals_at(sky, reached, tick)
  for standing, journey in arrivals {
    invariant every known, _ in before { reached.has(known) }
    invariant every added, _ in arrivals { _rest.has(added) or reached.has(added) }

    reached[standing] = journey
  }

  prove every rival: List<Deck> {
    if is_legal(sky, rival) and rival.size == tick + 2 { reached.has(standing_of(sky, rival)) }
  } by {
    last_tick_of(sky, rival)
  }
}

// The journeys that step at this tick, and by that reach a new standing or save some steps.
fn arrivals_at(sky: Sky, reached: Reached, tick: Tick) -> Reached {
  proved require is_sound(sky, reached, tick)
  claim is_sound(sky, result, tick + 1)
  claim every standing, _ in reached { has_steps_from(sky, standing, tick, reached, result) }

  var arrivals = Reached()
  for standing, journey in reached {
    invariant every done, _ in reached {
      _rest.has(done) or has_steps_from(sky, done, tick, reached, arrivals)
    }

    add_steps_from(sky, standing, journey, tick, reached, edit arrivals)
  }

  arrivals
}

fn add_steps_from(
  sky: Sky,
  standing: Standing,
  journey: Journey,
  tick: Tick,
  reached: Reached,
  edit arrivals: Reached,
) {
  proved require is_filed_rightly(sky, standing, journey, tick)
  proved require is_sound(sky, arrivals, tick + 1)
  claim is_sound(sky, arrivals, tick + 1)
  claim every known, _ in old arrivals { arrivals.has(known) }
  claim has_steps_from(sky, standing, tick, reached, arrivals)

  choices = sky.alongside(standing.deck, tick)
  for index, to in choices {
    invariant every tried in choices[..index] {
      reached.has(after_step(sky, standing, tried))
        or arrivals.has(after_step(sky, standing, tried))
    }

    next = after_step(sky, standing, to)
    steps = journey.step_count + 1
    if has_as_good(reached, next, steps) or has_as_good(arrivals, next, steps) { continue }
    arrivals[next] = with_step(journey, tick, to)
  }
}

fn has_as_good(reached: Reached, standing: Standing, steps: Int) -> Bool {
  reached.get(standing) is some(journey) and journey.step_count <= steps
}

// The same journey, after it has waited for this tick and then stepped across.
fn with_step(journey: Journey, tick: Tick, to: Deck) -> Journey {
  spec sky = journey.sky
  spec standing = standing_of(sky, journey.decks)
  proved require journey.tick() <= tick and journey.reaches(to, tick)
  claim is_filed_rightly(sky, after_step(sky, standing, to), result, tick + 1)

  var longer = journey
  while longer.tick() < tick {
    invariant is_filed_rightly(sky, standing, longer, tick)

    longer.wait()
  }

  _ = longer.go(to)
  longer
}

fn is_done(standing: Standing) -> Bool { standing.delivered == [true, true, true] }

fn standing_of(sky: Sky, decks: [Deck]) -> Standing {
  require decks.size >= 1

  [first, second, third] = sky.addresses
  Standing {
    deck: decks[decks.size - 1],
    delivered: [decks.has(first), decks.has(second), decks.has(third)],
  }
}

fn after_step(sky: Sky, standing: Standing, to: Deck) -> Standing {
  [first, second, third] = sky.addresses
  had = standing.delivered
  Standing {
    deck: to,
    delivered: [had[0] or to == first, had[1] or to == second, had[2] or to == third],
  }
}

// The journey has the standing that it's filed under, and has it by this tick.
spec fn is_filed_rightly(sky: Sky, standing: Standing, journey: Journey, tick: Int) -> Bool {
  journey.sky == sky
    and journey.decks.size <= tick + 1
    and standing_of(sky, journey.decks) == standing
}

spec fn is_sound(sky: Sky, reached: Reached, tick: Int) -> Bool {
  every standing, journey in reached { is_filed_rightly(sky, standing, journey, tick) }
}

// No legal journey of up to this many ticks ends in a standing that's missing.
spec fn has_everything(sky: Sky, reached: Reached, tick: Int) -> Bool {
  every rival: List<Deck> {
    if is_legal(sky, rival) and rival.size <= tick + 1 { reached.has(standing_of(sky, rival)) }
  }
}

// Every step from this standing at this tick leads to one that's in either map.
spec fn has_steps_from(sky: Sky, from: Standing, tick: Tick, a: Reached, b: Reached) -> Bool {
  every to: Deck {
    if sky.can_step(from.deck, to, tick) {
      a.has(after_step(sky, from, to)) or b.has(after_step(sky, from, to))
    }
  }
}

// A legal journey is a shorter one, and then a wait or a step.
proof fn last_tick_of(sky: Sky, decks: [Deck]) {
  require is_legal(sky, decks) and decks.size >= 2

  spec earlier = decks[..decks.size - 1]
  spec (before, to) = (standing_of(sky, earlier), decks[decks.size - 1])
  claim is_legal(sky, earlier)
  claim standing_of(sky, decks) == after_step(sky, before, to)
  claim standing_of(sky, decks) == before or sky.can_step(before.deck, to, decks.size - 2)
}
