// The list of the connections that are coming up, if the courier stays where they are.
import ./connection { Connection, horizon, next_for, passes_of }
import ./courier { Courier }
import ./journey { Journey }
import ./sky { Deck, Sky, Tick }

const usual_rows = 7

// The first few connections in the order that they come, and after those any to the marked deck or
// to an address.
// Whatever is in reach now is listed however large the crowd, or the player couldn't choose it.
pub fn connections(courier: Courier) -> List<Connection> {
  claim every row in result { next_for(courier.journey, row.deck) == row }
  claim every row in 1..result.size { result[row - 1].opens <= result[row].opens }
  claim are_in_turn(courier.journey, result)
  claim every deck in 0..courier.journey.sky.tracks.size {
    if next_for(courier.journey, deck) is some(next) and must_be_listed(courier, next) {
      result.has(next)
    }
  }

  journey = courier.journey
  var all = List<Connection>()
  for deck in 0..journey.sky.tracks.size {
    invariant every row in all {
      next_for(courier.journey, row.deck) == row and row.deck < deck
    }

    invariant has_no_deck_twice(all)
    invariant every done in 0..deck {
      if next_for(courier.journey, done) is some(next) { all.has(next) }
    }

    all.push(next_for(courier.journey, deck) else continue)
  }

  all.sort_by(connection => turn_of(journey, connection))
  prove has_no_deck_twice(all)
  prove are_in_turn(journey, all)
  var shown = List<Connection>()
  for at, connection in all {
    invariant every row in shown {
      every next in at..all.size { turn_of(journey, row) < turn_of(journey, all[next]) }
    }

    invariant every row in all[..at] {
      if must_be_listed(courier, row) { shown.has(row) }
    }

    is_open = connection.opens == journey.tick()
    if shown.size < usual_rows or is_open or courier.is_awaited(connection.deck) {
      shown.push(connection)
    }
  }

  shown
}

// Rows go by the tick at which each deck came alongside, or will, and then by the fleet's order.
fn turn_of(journey: Journey, connection: Connection) -> (Tick, Deck) {
  is_open = connection.opens == journey.tick()
  (if is_open { came_at(journey, connection.deck) } else { connection.opens }, connection.deck)
}

spec fn are_in_turn(journey: Journey, rows: [Connection]) -> Bool {
  every later in 0..rows.size {
    every earlier in 0..later {
      turn_of(journey, rows[earlier]) < turn_of(journey, rows[later])
    }
  }
}

spec fn has_no_deck_twice(rows: [Connection]) -> Bool {
  every later in 0..rows.size {
    every earlier in 0..later { rows[earlier].deck != rows[later].deck }
  }
}

// The tick since which a deck that's alongside has been in the courier's reach, across any steps.
fn came_at(journey: Journey, deck: Deck) -> Tick {
  claim result <= journey.tick()
  claim every tick in result..journey.tick() { journey.reaches(deck, tick) }
  claim result == 0 or not journey.reaches(deck, result - 1)

  var first = journey.tick()
  while first > 0 and journey.reaches(deck, first - 1) { first -= 1 }
  first
}

// A row that's alongside is never overtaken. Whatever is ahead of it after a mark, a tick or a step
// was ahead of it before.
pub proof fn no_row_overtakes_one_alongside(before: Courier, after: Courier, was: Size, now: Size) {
  spec (earlier, later) = (connections(before), connections(after))

  require after.journey.sky == before.journey.sky
  require after.journey.decks == before.journey.decks
    or after.journey.decks == before.journey.decks + [after.journey.deck()]
  require was < earlier.size and earlier[was].opens == before.journey.tick()
  require now < later.size and later[now].opens == after.journey.tick()
  require later[now].deck == earlier[was].deck

  claim every ahead in 0..now {
    any row in 0..was { earlier[row].deck == later[ahead].deck }
  }

  prove came_at(after.journey, later[now].deck) == came_at(before.journey, later[now].deck)
  prove every ahead in 0..now {
    any row in 0..was { earlier[row].deck == later[ahead].deck }
  } by {
    spec deck = later[ahead].deck
    prove later[ahead].opens == after.journey.tick()
    prove came_at(after.journey, deck) <= before.journey.tick()
    prove before.journey.reaches_now(deck)
    prove came_at(after.journey, deck) == came_at(before.journey, deck)
    prove next_for(before.journey, deck) is some(next)
      and next.opens == before.journey.tick()
      and earlier.has(next)
  }
}

spec fn must_be_listed(courier: Courier, next: Connection) -> Bool {
  journey = courier.journey
  journey.reaches_now(next.deck) or courier.mark == next.deck or journey.is_due_at(next.deck)
}

// The addresses still to be served that this deck passes, soonest first from the given tick.
pub fn addresses_passed(journey: Journey, deck: Deck, from: Tick) -> List<Deck> {
  claim are_in_passing_order(journey.sky, deck, from, result)
  claim are_all_passed(journey, deck, from, result)

  due = journey.sky.addresses.filter(address => journey.is_due_at(address))
  passes_of(journey.sky, deck, due, from).map(pass => pass.deck)
}

// The addresses that a connection leads to, in the order that a courier who takes it gets to them.
pub fn addresses_by_way_of(journey: Journey, connection: Connection) -> List<Deck> {
  claim are_in_passing_order(journey.sky, connection.deck, connection.opens + 1, result)
  claim are_all_passed(journey, connection.deck, connection.opens + 1, result)

  // The step takes a tick.
  addresses_passed(journey, connection.deck, connection.opens + 1)
}

spec fn are_all_passed(journey: Journey, deck: Deck, from: Int, addresses: [Deck]) -> Bool {
  every address: Deck {
    addresses.has(address)
      == (journey.is_due_at(address) and any tick: Tick {
        from <= tick < from + horizon and journey.sky.can_step(deck, address, tick)
      })
  }
}

// From this tick on, the deck is never in reach of one of these before it has been of the one
// that's listed ahead of it.
spec fn are_in_passing_order(sky: Sky, deck: Deck, from: Int, addresses: [Deck]) -> Bool {
  every at in 1..addresses.size {
    every tick: Tick {
      if tick >= from and sky.can_step(deck, addresses[at], tick) {
        any sooner in from..=tick { sky.can_step(deck, addresses[at - 1], sooner) }
      }
    }
  }
}

// The deck that's one up or down from the marked one. Past either end, nothing is marked.
pub fn neighbor_of_mark(mark: Deck?, listed: [Deck], is_down: Bool) -> Deck? {
  row = match listed.find_where(deck => mark == deck) {
    some(marked) => if is_down { marked + 1 } else { marked - 1 }
    none => if is_down { 0 } else { listed.size - 1 }
  }

  listed.get(row)
}
