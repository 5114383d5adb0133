import ./sky { Spot, Track }
import ./small_skies { far_tower, last_tower, near_tower, two_ships }

test "the earliest journey takes the parcels in the best order, whatever order they're listed in" {
  var sky = two_ships()
  sky.addresses = [last_tower, far_tower, near_tower]
  best = earliest(Frozen.of(sky), 100) else panic("there's a journey")

  // Leaving the near tower until last would take until tick 28.
  expect [best.delivered_at(0), best.delivered_at(1), best.delivered_at(2)] == [23, 13, 4]
  expect best.tick() == 23 and best.step_count == 7
}

test "a deadline counts its own tick" {
  sky = Frozen.of(two_ships())
  expect earliest(sky, 23) is not none
  expect earliest(sky, 22) is none
}

test "an address that no ship passes has no journey" {
  var sky = two_ships()
  sky.tracks[far_tower] = [Spot { x: 5000, y: 5000 }]
  expect earliest(Frozen.of(sky), 200) is none
}

// Tries every wait and every step, and returns the first tick at which it can be finished.
fn slow_earliest(journey: Journey, deadline: Tick) -> Tick? {
  if journey.is_complete() { return journey.tick() }
  if journey.tick() == deadline { return none }
  var finishes = List<Tick>()
  for to in 0..journey.sky.tracks.size {
    var longer = journey
    if longer.go(to) and slow_earliest(longer, deadline) is some(tick) { finishes.push(tick) }
  }

  finishes.min()
}

type Cell = Int where 0 <= it < 6
type SmallDeck = Int where 0 <= it < 5
type Lap = List<Cell> where 1 <= it.size <= 4

// The cells are in two rows of three, and each is in reach of those that share a side with it.
fn track_of(lap: Lap) -> Track { lap.map(cell => Spot { x: cell % 3 * 60, y: cell / 3 * 60 }) }

test "it agrees with trying everything" (laps: [Lap; 5], addresses: [SmallDeck; 3]) {
  [first, second, third] = addresses
  sky = Frozen.of(Sky { tracks: laps.map(track_of), depot: 0, addresses: [first, second, third] })
  expect earliest(sky, 5).map(best => best.tick()) == slow_earliest(Journey(sky), 5)
}
