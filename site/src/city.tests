import ./fleet { deck_count }
import ./legs { legs_of }
import ./point { Point }

test "a number always gives the same city, so links and records stay good" {
  expect City(7).sky() == City(7).sky() and City(7).sky() != City(8).sky()
  expect [1, 2, 3].map(number => City(number).best.tick()) == [214, 238, 314]
  expect City(1).name() == "Brammouth"
}

test "every ship and tower has a name of its own" {
  expect Set.of(List.filled_by(deck_count, fleet.name_of)).size == 44
}

test "ships fly smoothly over the map, and towers stand apart" {
  sky = City(each(1, 2, 3, 4, 500, 999_999)).sky()
  expect sky.tracks.size == deck_count
  for deck, track in sky.tracks {
    expect (track.size > 1) == fleet.is_ship(deck)
    for tick, spot in track {
      expect 0 < spot.x < 1500 and 0 < spot.y < 1000
      expect Point.at(spot).distance_to(Point.at(sky.spot(deck, tick + 1))) < 17.0
    }
  }

  for tower in 0..tower_count { expect sky.alongside(tower, 0).all(fleet.is_ship) }
}

test "every ship is somewhere else at each tick" (number: CityNumber) {
  sky = City(number).sky()
  for ship in tower_count..deck_count {
    for tick, spot in sky.tracks[ship] { expect sky.spot(ship, tick + 1) != spot }
  }
}

test "the earliest journey has at least three steps from ship to ship" (number: CityNumber) {
  aboard = legs_of(City(number).best).map(leg => leg.deck >= 8)
  legs = List.filled_by(aboard.size - 1, leg => leg)
  expect legs.count(leg => aboard[leg] and aboard[leg + 1]) >= 3
}

test "the parcels go to three different towers, and none to the depot" {
  sky = City(each(1..12)).sky()
  expect Set.of(sky.addresses).size == 3
  expect sky.addresses.all(address => address != sky.depot and not fleet.is_ship(address))
}

test "wherever a courier ends up, the round can still be finished" {
  sky = City(each(1, 2, 3)).sky()
  for deck in 0..deck_count {
    expect search.earliest(Frozen.of(Sky { ..sky.value, depot: deck }), 900) is not none
  }
}

type AnyDeck = Int where 0 <= it < deck_count

fn can_finish_from(sky: Sky, deck: Deck) -> Bool {
  search.earliest(Frozen.of(Sky { ..sky, depot: deck }), 3000) is not none
}

fn can_get_to(sky: Sky, deck: Deck) -> Bool {
  search.earliest(Frozen.of(Sky { ..sky, addresses: [deck, deck, deck] }), 3000) is not none
}

// way_back.stet proves that there's a way. This sees that the search finds one, and in fair time.
test "the round can be finished from just the decks that a courier can get to" (
  number: CityNumber,
  deck: AnyDeck,
) {
  sky = City(number).sky()
  expect can_finish_from(sky, deck) == can_get_to(sky, deck)
}

test "a city can have decks that are cut off, but nobody can get onto them" {
  // The Opera and the three green ships meet only each other.
  sky = City(692_318).sky()
  deck = each(4, 20, 21, 22)
  expect not can_finish_from(sky, deck) and not can_get_to(sky, deck)
}
