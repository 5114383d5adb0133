// When one deck next comes in reach of another. The list, a skip and a plan all look ahead by this.
import ./journey { Journey }
import ./sky { Deck, Sky, Tick }

// How many ticks ahead they look. That's more than any ship's lap.
pub const horizon = 480

// A deck is in reach from the tick `opens` until just before `closes`.
pub data Connection { key deck: Deck, opens: Tick, closes: Tick }

// The next time that one deck is in reach of another, which may be now.
pub fn next_connection(sky: Sky, from: Deck, to: Deck, now: Tick) -> Connection? {
  claim match result {
    some(next) => next.deck == to
      and now <= next.opens < next.closes <= now + horizon
      and every tick in now..next.closes { sky.can_step(from, to, tick) == (tick >= next.opens) }
    none => every tick in now..now + 480 { not sky.can_step(from, to, tick) }
  }

  for opens in now..now + horizon {
    if not sky.can_step(from, to, opens) { continue }
    var closes = opens + 1
    while closes < now + horizon and sky.can_step(from, to, closes) { closes += 1 }
    return Connection { deck: to, opens, closes }
  }

  none
}

// The courier's next connection to a deck, if they stay where they are.
pub fn next_for(journey: Journey, deck: Deck) -> Connection? {
  next_connection(journey.sky, journey.deck(), deck, journey.tick())
}

// A ship's next connection to each of these addresses that it passes, soonest first.
pub fn passes_of(sky: Sky, ship: Deck, addresses: [Deck], from: Tick) -> List<Connection> {
  claim every pass in result {
    addresses.has(pass.deck) and next_connection(sky, ship, pass.deck, from) == pass
  }

  claim every address in addresses {
    if next_connection(sky, ship, address, from) is some(pass) { result.has(pass) }
  }

  claim every at in 1..result.size { result[at - 1].opens <= result[at].opens }

  passes = addresses.filter_map(address => next_connection(sky, ship, address, from))
  passes.sorted_by(pass => pass.opens)
}
