// A plan is a list of decks. It holds no ticks, which are always worked out from where the courier
// is now.
import ./connection { next_connection, passes_of }
import ./journey { Journey }
import ./legs { Leg }
import ./sky { Deck, Sky, Tick }

// The tick at which a courier who's on one deck now can first be on another.
fn first_arrival(sky: Sky, from: Deck, to: Deck, now: Tick) -> Tick? {
  claim match result {
    some(arrival) => is_first_arrival(sky, from, to, now, arrival)
    none => has_no_chance(sky, from, to, now)
  }

  // The step takes a tick.
  (try next_connection(sky, from, to, now)).opens + 1
}

pub spec fn is_first_arrival(sky: Sky, from: Deck, to: Deck, now: Tick, arrival: Tick) -> Bool {
  now < arrival <= now + 480
    and sky.can_step(from, to, arrival - 1)
    and every tick in now..arrival - 1 { not sky.can_step(from, to, tick) }
}

pub spec fn has_no_chance(sky: Sky, from: Deck, to: Deck, now: Tick) -> Bool {
  every tick: Tick {
    if now <= tick < now + 480 { not sky.can_step(from, to, tick) }
  }
}

// Where and when the courier would be after this many entries.
pub fn deck_after(journey: Journey, plan: [Deck], count: Size) -> Deck {
  require count <= plan.size

  if count == 0 { journey.deck() } else { plan[count - 1] }
}

pub fn tick_after(journey: Journey, ticks: [Tick], count: Size) -> Tick {
  require count <= ticks.size

  if count == 0 { journey.tick() } else { ticks[count - 1] }
}

// The tick of each entry, up to the first that has no connection.
pub fn arrivals(journey: Journey, plan: [Deck]) -> List<Tick> {
  claim are_first_arrivals(journey, plan, result)
  claim if result.size < plan.size {
    spec (from, now) =
      (deck_after(journey, plan, result.size), tick_after(journey, result, result.size))
    has_no_chance(journey.sky, from, plan[result.size], now)
  }

  var ticks = List<Tick>()
  for at, deck in plan {
    (from, now) = (deck_after(journey, plan, at), tick_after(journey, ticks, at))
    ticks.push(first_arrival(journey.sky, from, deck, now) else break)
  }

  ticks
}

pub spec fn are_first_arrivals(journey: Journey, plan: [Deck], ticks: [Tick]) -> Bool {
  ticks.size <= plan.size and every at in 0..ticks.size {
    is_first_arrival(
      journey.sky,
      deck_after(journey, plan, at),
      plan[at],
      tick_after(journey, ticks, at),
      ticks[at],
    )
  }
}

// There's none if the plan is empty or broken.
pub fn last_tick(journey: Journey, plan: [Deck]) -> Tick? {
  ticks = arrivals(journey, plan)
  if ticks.size < plan.size { none } else { ticks.last() }
}

// The way from here to the last timed entry.
pub fn path(journey: Journey, plan: [Deck]) -> List<Leg> {
  ticks = arrivals(journey, plan)
  List.filled_by(ticks.size + 1, count => {
    first = tick_after(journey, ticks, count)
    last = if count < ticks.size { ticks[count] - 1 } else { first }
    Leg { deck: deck_after(journey, plan, count), first, last }
  })
}

// The journey as it would be at the last timed entry. It's made under the player's own rules.
pub fn look_ahead(journey: Journey, plan: [Deck]) -> Journey {
  spec timed = arrivals(journey, plan)
  claim result.sky == journey.sky and result.tick() == tick_after(journey, timed, timed.size)
  claim result.deck() == deck_after(journey, plan, timed.size)
  claim every deck: Deck {
    result.decks.has(deck) == (journey.decks.has(deck) or plan[..timed.size].has(deck))
  }

  var ahead = journey
  for at, arrival in arrivals(journey, plan) {
    invariant ahead.sky == journey.sky and ahead.tick() == tick_after(journey, timed, at)
    invariant ahead.deck() == deck_after(journey, plan, at)

    spec before = ahead
    while ahead.tick() < arrival - 1 {
      invariant ahead.sky == journey.sky
        and ahead.tick() < arrival
        and ahead.deck() == before.deck()
      invariant every deck: Deck { ahead.decks.has(deck) == before.decks.has(deck) }

      ahead.wait()
    }

    _ = ahead.go(plan[at])
  }

  ahead
}

// Whether a parcel would still be in the bag for this deck, after the plan.
pub fn is_unserved(journey: Journey, plan: [Deck], deck: Deck) -> Bool {
  journey.is_due_at(deck) and not plan.has(deck)
}

// The positions of the entries that deliver a parcel, if they're reached.
pub fn deliveries(journey: Journey, plan: [Deck]) -> List<Size> {
  claim every at in 0..plan.size { result.has(at) == is_unserved(journey, plan[..at], plan[at]) }

  due = journey.sky.addresses.filter(address => journey.is_due_at(address))
  due.filter_map(address => plan.find(address))
}

pub fn serves_all(journey: Journey, plan: [Deck]) -> Bool {
  claim result
    == every address in journey.sky.addresses { journey.decks.has(address) or plan.has(address) }

  not journey.sky.addresses.any(address => is_unserved(journey, plan, address))
}

// Each entry is a step to another deck, and the last is taken with a parcel in the bag.
pub spec fn is_tidy(journey: Journey, plan: [Deck]) -> Bool {
  are_steps(journey, plan) and (plan.is_empty() or not serves_all(journey, plan[..plan.size - 1]))
}

spec fn are_steps(journey: Journey, plan: [Deck]) -> Bool {
  plan.first() != journey.deck() and every at in 1..plan.size { plan[at] != plan[at - 1] }
}

// Equal neighbors become one. A first entry that's the courier's own deck goes, and so do entries
// after the last parcel's.
pub fn tidied(journey: Journey, decks: [Deck]) -> List<Deck> {
  claim is_tidy(journey, result)
  claim every deck in result { decks.has(deck) }
  spec ahead = if decks.first() == journey.deck() { decks[1..] } else { decks[..] }
  claim if is_tidy(journey, ahead) { result == ahead }
  claim if are_steps(journey, ahead) {
    result.size <= ahead.size
      and result == ahead[..result.size]
      and (result == ahead or serves_all(journey, result))
  }

  var kept = List<Deck>()
  var due = journey.sky.addresses.filter(address => journey.is_due_at(address))
  for at, deck in decks {
    invariant is_tidy(journey, kept)
    invariant every address: Deck { due.has(address) == is_unserved(journey, kept, address) }
    invariant if are_steps(journey, ahead) {
      kept == ahead[..max(at - (decks.size - ahead.size), 0)]
    }

    if due.is_empty() { break }
    if deck != deck_after(journey, kept, kept.size) { kept.push(deck) }
    due.retain(address => address != deck)
  }

  kept
}

pub data Delivery { key address: Deck, tick: Tick }

// A deck that could be the plan's next entry. `passes` has the deliveries that a courier who stayed
// aboard it could choose from.
pub data Offer { key deck: Deck, arrival: Tick, passes: List<Delivery> }

// The tick that this deck would have as the plan's next entry, if it can be that.
pub fn arrival_if_added(journey: Journey, plan: [Deck], deck: Deck) -> Tick? {
  spec ticks = arrivals(journey, plan)
  spec is_open = ticks.size == plan.size and not serves_all(journey, plan)
  spec end = deck_after(journey, plan, plan.size)
  spec then = tick_after(journey, ticks, ticks.size)
  claim match result {
    some(arrival) => is_open and is_first_arrival(journey.sky, end, deck, then, arrival)
    none => not is_open or has_no_chance(journey.sky, end, deck, then)
  }

  (from, now) = try open_end(journey, plan)
  first_arrival(journey.sky, from, deck, now)
}

// Where and when the plan ends, unless it's broken or has nothing left to do.
fn open_end(journey: Journey, plan: [Deck]) -> (Deck, Tick)? {
  ticks = arrivals(journey, plan)
  if ticks.size < plan.size or serves_all(journey, plan) { return none }
  (deck_after(journey, plan, plan.size), tick_after(journey, ticks, plan.size))
}

pub fn offers(journey: Journey, plan: [Deck]) -> List<Offer> {
  claim every offer in result {
    arrival_if_added(journey, plan, offer.deck) == offer.arrival
      and offer.passes == passes(journey, plan, offer.deck, offer.arrival)
  }

  claim every deck: Deck {
    if arrival_if_added(journey, plan, deck) is not none {
      any offer in result { offer.deck == deck }
    }
  }

  claim every row in 1..result.size { result[row - 1].arrival <= result[row].arrival }

  (from, now) = open_end(journey, plan) else return []
  var found = List<Offer>()
  for deck in 0..journey.sky.tracks.size {
    arrival = first_arrival(journey.sky, from, deck, now) else continue
    found.push(Offer { deck, arrival, passes: passes(journey, plan, deck, arrival) })
  }

  found.sort_by(offer => offer.arrival)
  found
}

fn passes(journey: Journey, plan: [Deck], ship: Deck, boarded: Tick) -> List<Delivery> {
  claim every pass in result {
    is_unserved(journey, plan, pass.address)
      and is_first_arrival(journey.sky, ship, pass.address, boarded, pass.tick)
  }

  claim every address in journey.sky.addresses {
    if is_unserved(journey, plan, address)
        and not has_no_chance(journey.sky, ship, address, boarded) {
      any pass in result { pass.address == address }
    }
  }

  unserved = journey.sky.addresses.filter(address => is_unserved(journey, plan, address))
  passed = passes_of(journey.sky, ship, unserved, boarded)

  // The step takes a tick.
  passed.map(pass => Delivery { address: pass.deck, tick: pass.opens + 1 })
}
