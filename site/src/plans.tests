import ./city { City, CityNumber }
import ./fleet
import ./legs { legs_of }
import ./player { best_way, decks_named, peony }
import ./small_skies { depot, express, far_tower, ferry, last_tower, near_tower, track, travel }

fn at_the_start() -> Journey { Journey(City(1).sky()) }

test "each entry is taken at its first chance after the one before" {
  expect arrivals(at_the_start(), decks_named(best_way))
    == [17, 58, 89, 90, 130, 131, 174, 204, 214]
  expect arrivals(travel([depot]), [ferry, express]) == [2, 3]
  expect arrivals(travel([depot, depot]), [ferry, express]) == [6, 11]
}

test "an entry with no connection has no tick, and nor has any after it" {
  plan: List<Deck> = [ferry, far_tower, express]
  expect arrivals(travel([]), plan) == [2] and last_tick(travel([]), plan) is none
  expect offers(travel([]), plan).is_empty()
}

test "a chance counts if it's within 480 ticks" {
  (away, ticks) = each((479, 1), (480, 0))
  tracks = [track([(0, 0)]), track(List.filled(away, (900, 0)) + [(0, 0)]), track([(0, 900)])]
  journey = Journey(Frozen.of(Sky { tracks, depot: 0, addresses: [2, 2, 2] }))
  expect arrivals(journey, [1]).size == ticks and offers(journey, []).size == ticks
}

test "tidying joins equal neighbors, and drops the courier's own deck and what follows the last parcel" {
  whole: List<Deck> = [ferry, near_tower, ferry, express, far_tower, express, last_tower]
  expect tidied(travel([]), [depot, depot, ferry, ferry, ferry, depot]) == [ferry, depot]
  expect tidied(travel([]), whole + [express, far_tower]) == whole
  expect tidied(travel([depot, ferry, ferry, near_tower]), [far_tower, last_tower, near_tower])
    == [far_tower, last_tower]
}

test "an offer leaves out the addresses that the journey or the plan has served" {
  plan = decks_named(["Peony", "Opera"])
  offer = try offers(at_the_start(), plan).first_where(offer => offer.deck == peony)
  expect offer.arrival == 96
  expect offer.passes.map(pass => "{fleet.name_of(pass.address)} {pass.tick}")
    == ["Cathedral 218", "Windmill 257"]
  expect offers(travel([depot, ferry, ferry, near_tower]), [])
    == [Offer { deck: ferry, arrival: 8, passes: [] }]
}

test "a plan that delivers every parcel is offered nothing more" {
  plan = decks_named(best_way)
  expect not offers(at_the_start(), plan[..8]).is_empty()
    and offers(at_the_start(), plan).is_empty()
}

// The README's three rules for tidying a plan, applied one removal at a time.
fn slowly_tidied(journey: Journey, decks: [Deck]) -> List<Deck> {
  for at in 0..decks.size {
    is_repeat = decks[at] == if at == 0 { journey.deck() } else { decks[at - 1] }
    is_late = journey.sky.addresses.all(address => (journey.decks + decks[..at]).has(address))
    if is_repeat or is_late { return slowly_tidied(journey, decks[..at] + decks[at + 1..]) }
  }

  decks
}

test "tidying matches a slow model" (picks: List<u8>, ticks: u8) {
  way: List<Deck> = [depot, ferry, ferry, near_tower]
  journey = travel(way[..Int(ticks) % 5])
  decks: List<Deck> = picks.map(pick => Int(pick) % 6)
  expect tidied(journey, decks) == slowly_tidied(journey, decks)
}

test "the earliest journey's decks make a plan that finishes with it" (number: CityNumber) {
  city = City(number)
  start = Journey(city.sky())
  var plan = List<Deck>()
  for leg in legs_of(city.best)[1..] {
    expect offers(start, plan).any(offer => offer.deck == leg.deck)
    plan.push(leg.deck)
  }

  expect serves_all(start, plan) and last_tick(start, plan) == city.best.tick()
}
