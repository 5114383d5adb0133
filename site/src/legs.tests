import ./small_skies { depot, ferry, near_tower, travel }

test "a journey that hasn't begun is one leg" {
  expect legs_of(travel([])) == [Leg { deck: depot, first: 0, last: 0 }]
}

test "only the first visit to an address is a delivery" {
  journey = travel([
    depot,
    ferry,
    ferry,
    near_tower,
    near_tower,
    near_tower,
    near_tower,
    ferry,
    ferry,
    ferry,
    ferry,
    near_tower,
  ])

  legs = legs_of(journey)
  expect legs.map(leg => (leg.first, leg.last)) == [(0, 1), (2, 3), (4, 7), (8, 11), (12, 12)]
  expect legs.map(leg => leg.is_delivery(journey)) == [false, false, true, false, false]
}
