// The earliest journey is one that a player can really take, with the clock running. The page
// doesn't use this file. It plays a round by marks and presses alone, so that that can be proved.
import ./city { City }
import ./pacer { FrameTime }
import ./round { Round }

// However long each frame is, a player who acts between frames is never carried off that journey.
pub fn play(take city: City, frames: [FrameTime]) -> Round {
  claim identical(result.city, old city) and is_on_course(result)
  claim if result.is_delivered() { result.courier.journey.decks == result.city.best.decks }

  var round = Round(city, is_started: true)
  for seconds in frames { act_and_wait(edit round, seconds) }

  round
}

fn act_and_wait(edit round: Round, seconds: FrameTime) {
  proved require is_on_course(round)
  claim is_on_course(round) and identical(round.city, old round.city)

  if round.is_delivered() { return }
  next = round.city.best.decks[round.tick() + 1]
  if next != round.courier.journey.deck() {
    round.set_mark(next)
    _ = round.press()
  }

  round.run_frame(seconds)
}

// So far, the courier has been on the earliest journey's deck at every tick.
spec fn is_on_course(round: Round) -> Bool {
  (so_far, best) = (round.courier.journey.decks, round.city.best.decks)
  round.phase == :playing
    and not (round.is_paused or round.is_menu_open or round.is_skipping())
    and so_far.size <= best.size
    and so_far == best[..so_far.size]
}
