// The claims say that a follower is never off the plan. These show that one gets to its end.
import ./city { CityNumber }

test "the plan of the earliest journey is followed to its end" (
  number: CityNumber,
  is_in_turns: Bool,
) {
  city = City(number)
  planned = plan_the_earliest(city)
  var round = Round(city, is_started: true)
  round.open_planner()
  for deck in planned.plan { round.change_plan(:add(deck)) }
  first = if is_in_turns { Move.skip } else { Move.pause }
  moves = List.filled_by(4000, at => if at == 0 or (is_in_turns and at % 5 == 0) {
    first
  } else {
    Move.frame(0.1)
  })

  expect follow(edit round, moves) == arrivals(planned.journey, planned.plan)
  expect round.is_delivered() and round.tick() == city.best.tick()
}
