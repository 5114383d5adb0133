// The earliest journey, but for waiting this many ticks more before its last step.
fn dawdle(city: City, ticks: Int) -> Journey {
  var journey = Journey(city.sky())
  for deck in city.best.decks[1..city.best.tick()] { expect journey.go(deck) }
  for _ in 0..ticks { journey.wait() }
  while not journey.go(city.best.deck()) { journey.wait() }
  journey
}

test "only the earliest time is called perfect" {
  city = City(1)
  expect title(city, dawdle(city, 0)) == "Not a tick wasted"
  expect ticks_behind(city, dawdle(city, 1)) == 1
  expect title(city, dawdle(city, 1)) == "Express delivery"
  expect title(city, dawdle(city, 400)) == "The scenic route"
}
