// The four ways in which a player plays on, as against pausing, looking or letting the clock run.
import ./courier { PlanChange }
import ./round { Round }
import ./sky { Deck }

pub type Move = step | skip | mark(Deck?) | change_plan(PlanChange)

// Returns whether the move came to anything.
pub fn make(edit round: Round, move: Move) -> Bool {
  spec was = old round.courier
  claim result
    == (round.courier.journey.deck() != was.journey.deck()
      or round.courier.mark != was.mark
      or round.courier.plan != was.plan
      or (move == :skip and round.is_skipping()))

  match move {
    :step => round.press()
    :skip => {
      round.skip()
      round.is_skipping()
    }
    :mark(deck) => {
      earlier = round.courier.mark
      round.set_mark(deck)
      round.courier.mark != earlier
    }
    :change_plan(change) => {
      earlier = round.courier.plan
      round.change_plan(change)
      round.courier.plan != earlier
    }
  }
}
