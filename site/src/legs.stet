// A journey as the stretches that it spent on each deck, for drawing and listing.
import ./journey { Journey }
import ./sky { Deck, Tick }

// The courier was on this deck at every tick from `first` to `last`.
pub data Leg { deck: Deck, key first: Tick, last: Tick }

pub fn legs_of(journey: Journey) -> List<Leg> {
  claim are_legs_of(result, journey.decks)

  var legs: List<Leg> = [Leg { deck: journey.decks[0], first: 0, last: 0 }]
  for tick in 1..journey.decks.size {
    deck = journey.decks[tick]
    if deck == legs[legs.size - 1].deck {
      legs[legs.size - 1].last = tick
    } else {
      legs.push(Leg { deck, first: tick, last: tick })
    }
  }

  legs
}

// The legs cover every tick once and in order, and each begins with a step.
spec fn are_legs_of(legs: [Leg], decks: [Deck]) -> Bool {
  legs.size >= 1
    and legs[0].first == 0
    and legs[legs.size - 1].last == decks.size - 1
    and (every i in 1..legs.size {
      legs[i].first == legs[i - 1].last + 1 and legs[i].deck != legs[i - 1].deck
    })
    and every leg in legs {
      leg.first <= leg.last < decks.size
        and every tick in leg.first..leg.last + 1 { decks[tick] == leg.deck }
    }
}

pub fn Leg.is_delivery(self, journey: Journey) -> Bool {
  journey.sky.addresses.has(@deck) and journey.decks.find(@deck) == @first
}
