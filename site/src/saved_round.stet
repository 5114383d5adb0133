// What's kept of a round, and how it comes back. Nothing that's been kept is trusted: its journey
// is made again a tick at a time, under the rules that bound the player.
import json { Json }
import ./city { City }
import ./courier { Courier, is_fair_aim, runs_past_its_end }
import ./journey { Journey, is_legal }
import ./plans
import ./round { Round, is_waiting }
import ./sky { Deck, Tick }

// `decks` has one for every tick, so that no damaged number can stand for an endless wait. `aim` is
// kept because the highlight depends on where it has been. `plan` can hold any number, so that one
// that's no deck costs only the plan.
pub data SavedRound {
  decks: List<Deck>,
  mark: Deck?,
  aim: Deck?,
  is_race: Bool,
  plan: List<Int> = [],
  planned_end: Tick? = none,
}

pub SavedRound is Json { is_saved = true }

// There's nothing to keep until there's a step or a plan.
pub fn SavedRound.of(courier: Courier, is_race: Bool) -> SavedRound? {
  claim (result is none) == (courier.journey.step_count == 0 and courier.plan.is_empty())

  if courier.journey.step_count == 0 and courier.plan.is_empty() { return none }
  SavedRound {
    decks: courier.journey.decks,
    mark: courier.mark,
    aim: courier.aim,
    is_race,
    plan: courier.plan.map(deck => Int(deck)),
    planned_end: courier.planned_end,
  }
}

// Gives none for a round that nobody could have played in this city.
pub fn SavedRound.restore(self, city: City) -> Round? {
  claim (result is not none)
    == (is_legal(city.best.sky, @decks)
      and not runs_past_its_end(city.best.sky, @decks)
      and (not @plan.is_empty() or any deck in @decks { deck != city.best.sky.depot })
      and is_on_the_map(city, @mark))
  claim if result is some(round) {
    identical(round.city, city)
      and round.courier.journey.decks == @decks
      and round.courier.plan == plans.tidied(round.courier.journey, @plan_in(city))
      and round.courier.planned_end == @planned_end
      and round.courier.mark == (if @mark is none { round.courier.plan.first() } else { @mark })
      and (if is_fair_aim(round.courier.journey, round.courier.mark, @aim) {
        round.courier.aim == @aim
      })
      and round.is_race == @is_race
      and is_waiting(round)
  }

  journey = try Journey.retrace(city.sky(), @decks)
  if journey.step_count == 0 and @plan.is_empty() { return none }
  if @mark is some(marked) and marked >= journey.sky.tracks.size { return none }
  courier = try Courier.resume(journey, @mark, @aim, @plan_in(city), @planned_end)
  Round.resume(city, courier, @is_race)
}

// A plan that names an unknown deck is dropped.
fn SavedRound.plan_in(self, city: City) -> List<Deck> {
  claim if every deck in @plan { 0 <= deck < city.best.sky.tracks.size } {
    result.size == @plan.size and every at in 0..result.size { result[at] == @plan[at] }
  } else {
    result.is_empty()
  }

  if @plan.any(deck => not (0 <= deck < city.best.sky.tracks.size)) { return [] }
  @plan.map(deck => Deck(deck))
}

spec fn is_on_the_map(city: City, mark: Deck?) -> Bool {
  if mark is some(marked) { marked < city.best.sky.tracks.size }
}

// This goes through the very text that's stored.
pub proof fn a_round_comes_back_as_it_was_left(left: Round, saved: SavedRound) {
  require SavedRound.of(left.courier, left.is_race) == saved
  require is_on_the_map(left.city, left.courier.mark)
  claim json.try_decode<SavedRound>(json.encode(saved)) is some(read)
    and read.restore(left.city) is some(back)
    and back.courier == left.courier
    and back.is_race == left.is_race
    and is_waiting(back)
}
