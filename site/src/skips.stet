// The rule for where a skip ends.
import ./connection { Connection, horizon, next_connection, next_for }
import ./courier { Courier }
import ./journey { Journey }
import ./sky { Deck, Tick }

// A skip ends at the marked connection, or if there's none to come, at the next of any kind.
// It stops early for a chance to deliver a parcel, and while an awaited deck stays alongside it
// goes just one tick. It can't go by the list, which has only the present pass of a deck that's
// alongside, and not its next.
pub fn skip_stop(courier: Courier) -> Connection? {
  spec now = courier.journey.tick()
  claim if result is some(stop) { misses_nothing(courier, stop.opens) }
  claim match result {
    some(stop) => stop.opens > now
      and is_stop(courier, stop.deck, stop.opens)
      and has_no_stop_before(courier, stop.opens)
    none => has_no_stop_before(courier, now + horizon)
  }

  journey = courier.journey
  is_for_mark = is_mark_coming(courier)
  for tick in journey.tick() + 1..journey.tick() + horizon {
    invariant has_no_stop_before(courier, tick)

    for deck in 0..journey.sky.tracks.size {
      invariant every passed in 0..deck { not is_stop(courier, passed, tick) }

      stops_here = if courier.is_awaited(deck) {
        journey.reaches(deck, tick)
      } else {
        not is_for_mark and arrives(journey, deck, tick)
      }

      if stops_here {
        return next_connection(journey.sky, journey.deck(), deck, tick)
      }
    }
  }

  none
}

// This is the harm that a skip mustn't do: go by a tick at which the marked deck, or a tower that's
// due a parcel, could be stepped to.
pub spec fn misses_nothing(courier: Courier, until: Int) -> Bool {
  journey = courier.journey
  every tick: Tick {
    every deck: Deck {
      if journey.tick() < tick < until and (courier.mark == deck or journey.is_due_at(deck)) {
        not journey.reaches(deck, tick)
      }
    }
  }
}

spec fn is_stop(courier: Courier, deck: Deck, tick: Tick) -> Bool {
  journey = courier.journey
  is_arrival = tick >= 1 and not journey.reaches(deck, tick - 1)
  journey.reaches(deck, tick)
    and (courier.mark == deck
      or journey.is_due_at(deck)
      or (is_arrival and not is_mark_coming(courier)))
}

spec fn has_no_stop_before(courier: Courier, until: Int) -> Bool {
  every tick: Tick {
    every deck: Deck {
      if courier.journey.tick() < tick < until { not is_stop(courier, deck, tick) }
    }
  }
}

fn arrives(journey: Journey, deck: Deck, tick: Tick) -> Bool {
  journey.reaches(deck, tick) and not journey.reaches(deck, tick - 1)
}

fn is_mark_coming(courier: Courier) -> Bool {
  spec now = courier.journey.tick()
  claim result
    == (courier.mark is some(deck)
      and not courier.journey.reaches_now(deck)
      and any tick in now..now + horizon { courier.journey.reaches(deck, tick) })

  marked = courier.mark else return false
  next_for(courier.journey, marked) is some(next) and next.opens > courier.journey.tick()
}
