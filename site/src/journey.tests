import ./small_skies { depot, express, far_tower, ferry, last_tower, near_tower, travel, two_ships }

test "a step is refused until the ship is there, and a refusal costs nothing" {
  var journey = Journey(Frozen.of(two_ships()))
  expect not journey.go(ferry)
  expect journey.tick() == 0 and journey.deck() == depot
  journey.wait()
  expect journey.go(ferry)
  expect journey.tick() == 2 and journey.deck() == ferry
}

test "reach is from the deck that the courier was on at the time, or else is on now" {
  journey = travel([depot, ferry])
  expect journey.reaches(ferry, 1) and not journey.reaches(depot, 1)
  expect journey.reaches_now(express) and not journey.reaches_now(near_tower)
  expect journey.reaches(near_tower, 3) and not journey.reaches(ferry, 5)
}

test "passing a tower doesn't deliver its parcel" {
  journey = travel([depot, ferry, ferry, ferry, ferry])
  expect journey.delivered_at(0) is none and journey.is_due_at(near_tower)
}

test "parcels can be delivered in any order, and the last one completes the journey" {
  var journey = travel([depot, ferry, express, express, express, express, last_tower])
  expect journey.delivered_at(2) == 7 and not journey.is_complete()
  expect journey.is_due_at(far_tower)
  expect not journey.is_due_at(last_tower) and not journey.is_due_at(ferry)

  journey = travel([
    depot, ferry, express, express, far_tower, far_tower, far_tower, far_tower, far_tower,
    far_tower, far_tower, far_tower, express, express, last_tower,
  ])
  for deck in [express, ferry, near_tower] {
    expect not journey.is_complete()
    while not journey.go(deck) { journey.wait() }
  }

  expect journey.is_complete() and journey.step_count == 8
  expect [journey.delivered_at(0), journey.delivered_at(1), journey.delivered_at(2)] == [28, 5, 15]
}
