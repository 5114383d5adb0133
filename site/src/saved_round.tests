import ./city { CityNumber }
import ./courier { PlanChange }
import ./legs { legs_of }
import ./player { peony, post_office, robin, stepping_to_robin }

test "a step comes back only if it was in reach at its tick" {
  (from, is_allowed) = each((12, false), (13, true), (27, true), (28, false))
  expect (stepping_to_robin(from).restore(City(1)) is not none) == is_allowed
}

test "a round that nobody could have played is refused" {
  (city, good) = (City(1), stepping_to_robin(13))
  saved = each(
    SavedRound { ..good, decks: [] },
    SavedRound { ..good, decks: [post_office, post_office] },
    SavedRound { ..good, decks: [robin, robin] },
    SavedRound { ..good, decks: good.decks + [44] },
    SavedRound { ..good, decks: city.best.decks + [city.best.deck()] },
    SavedRound { ..good, mark: 44 },
  )

  expect saved.restore(city) is none
}

test "the highlight comes back where it was, unless the rules wouldn't have put it there" {
  // Peony, Pippin and the Post Office are all in reach of Robin at tick 14.
  pippin = 18
  (aim, shown) = each((peony, peony), (pippin, pippin), (post_office, peony), (99, peony))
  expect (try SavedRound { ..stepping_to_robin(13), aim }.restore(City(1))).aim() == shown
}

test "a saved plan is tidied, and one that names an unknown deck is dropped" {
  var saved = stepping_to_robin(13)
  saved.plan = [robin, peony, peony, 43]
  round = try saved.restore(City(1))
  expect round.courier.plan == [peony, 43] and round.courier.mark == peony
  saved.plan.push(each(44, -1, Int.max_value()))
  bare = try saved.restore(City(1))
  expect bare.tick() == 14 and bare.courier.plan.is_empty() and bare.courier.mark is none
}

type Move = press | skip | pause | menu | mark(u8) | unmark | frames(u8) | plan(u8) | unplan(u8)

fn make(edit round: Round, move: Move) {
  match move {
    :press => _ = round.press()
    :skip => round.skip()
    :pause => round.toggle_pause()
    :menu => round.set_menu_open(not round.is_menu_open)
    :mark(deck) => round.set_mark(Int(deck) % 44)
    :unmark => round.set_mark(none)
    :frames(count) => for _ in 0..count { round.run_frame(0.1) }
    :plan(pick) => {
      offers = plans.offers(round.courier.journey, round.courier.plan)
      if not offers.is_empty() {
        replan(edit round, :add(offers[Int(pick) % offers.size].deck))
      }
    }
    :unplan(at) => replan(edit round, :remove(at % 4))
  }
}

fn replan(edit round: Round, change: PlanChange) {
  round.open_planner()
  round.change_plan(change)
  round.close_planner()
}

// Each round follows the earliest journey for some legs, and then does anything.
test "a round comes back as it was left, and waits" (
  number: CityNumber,
  legs: u8,
  moves: List<Move>,
  is_race: Bool,
) {
  var round = Round(City(number), is_started: true, is_race: is_race)
  route = legs_of(round.city.best)[1..]
  for leg in route[..1 + Int(legs) % route.size] {
    round.set_mark(leg.deck)
    while round.tick() < leg.first - 1 or not round.press() { round.run_frame(0.1) }
  }

  for move in moves { make(edit round, move) }
  text = json.encode(try SavedRound.of(round.courier, round.is_race))
  var back = try json.decode<SavedRound>(text).restore(City(number))
  expect not back.press()
  make(edit back, :frames(100))
  expect back.courier == round.courier and back.is_race == is_race
  expect (back.phase == :finished) == round.is_delivered()
}
