import ./search
import ./small_skies { depot, ferry, track, two_ships }

const nearer = 1
const further = 2
const address = 3

// Two ships are beside the depot, and swap places at tick 1. An address comes alongside at tick 2.
fn crowd() -> Courier {
  away = (900, 900)
  Courier(Frozen.of(Sky {
    tracks: [
      track([(0, 0)]),
      track([(10, 0), (30, 0), (30, 0)]),
      track([(20, 0), (15, 0), (15, 0)]),
      track([away, away, (60, 0)]),
    ],
    depot,
    addresses: [address, address, address],
  }))
}

test "a press with nothing alongside does nothing" {
  var courier = Courier(Frozen.of(two_ships()))
  expect courier.aim is none and not courier.step()
  courier.wait()
  expect courier.aim == ferry and courier.step()
  expect courier.journey.decks == [depot, depot, ferry]
}

test "the highlight starts on the nearest deck, and stays there until an address is in reach" {
  var courier = crowd()
  expect courier.aim == nearer
  courier.wait()
  expect courier.aim == nearer
  courier.wait()
  expect courier.aim == address
}

test "a mark takes the highlight even from an address, and is cleared by boarding" {
  var courier = crowd()
  courier.set_mark(further)
  courier.wait()
  courier.wait()
  expect courier.aim == further and courier.step()
  expect courier.journey.deck() == further and courier.mark is none
}

test "a mark that's out of reach leaves the highlight alone, and outlasts other steps" {
  var courier = crowd()
  courier.set_mark(address)
  expect courier.aim == nearer and courier.step()
  expect courier.mark == address
}

test "the deck that's just been left isn't highlighted while there's another" {
  var courier = crowd()
  courier.set_mark(further)
  expect courier.step()

  // The depot and the other ship are both 15 paces away.
  expect courier.aim == nearer
}

test "a player can follow the earliest journey, and the clock stops at its end" {
  sky = Frozen.of(two_ships())
  best = search.earliest(sky, 100) else panic("there's a journey")
  var courier = Courier(sky)
  for deck in best.decks[1..] {
    courier.set_mark(deck)
    if deck == courier.journey.deck() { courier.wait() } else { _ = courier.step() }
  }

  courier.wait()
  expect courier.journey.decks == best.decks and courier.aim is none
}
