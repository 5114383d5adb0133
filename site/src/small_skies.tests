// Skies that are small enough to work out by hand, for the tests of the rules.
import ./courier { Courier }
import ./journey { Journey }
import ./sky { Deck, Sky, Spot, Track }

pub const depot = 0
pub const near_tower = 1
pub const far_tower = 2
pub const last_tower = 3
pub const ferry = 4
pub const express = 5

pub fn track(spots: [(Int, Int)]) -> Track { spots.map(((x, y)) => Spot { x, y }) }

// The ferry is at the depot at tick 1 of its four, and at the near tower at tick 3. It meets the
// express at tick 2, which goes on to the far tower at tick 4 and the last one at tick 6 of its
// eight.
pub fn two_ships() -> Sky {
  Sky {
    tracks: [
      track([(0, 0)]),
      track([(400, 0)]),
      track([(200, 600)]),
      track([(600, 600)]),
      track([(200, -200), (0, 50), (200, 200), (400, 50)]),
      track([
        (600, 250), (400, 250), (200, 250), (200, 400), (200, 550), (400, 550), (600, 550),
        (600, 400),
      ]),
    ],
    depot,
    addresses: [near_tower, far_tower, last_tower],
  }
}

// A journey among the two ships, given the deck that it's on at each tick from 1.
pub fn travel(decks: [Deck]) -> Journey {
  var journey = Journey(Frozen.of(two_ships()))
  for deck in decks {
    if not journey.go(deck) {
      panic("deck {deck} is out of reach at tick {journey.tick()}")
    }
  }

  journey
}

// The courier is on the express at tick 3.
pub fn on_express() -> Courier {
  var courier = Courier(Frozen.of(two_ships()))
  courier.wait()
  expect courier.step() and courier.step()
  courier
}
