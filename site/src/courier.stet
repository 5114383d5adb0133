// The player's side of the rules: which deck is highlighted, and what a press does.
import ./journey { Journey }
import ./sky { Deck, Sky, squared_gap }

// `aim` is the highlighted deck. `mark` is one that the player has picked out, in reach or not.
pub type Courier {
  pub readonly journey: Journey,
  pub readonly aim: Deck?,
  pub readonly mark: Deck? = none,
}
  claim is_fair_aim(@journey, @mark, @aim)
  claim not runs_past_its_end(@journey.sky, @journey.decks)

// The clock stops at the last delivery, so until the latest tick there was a parcel in the bag.
pub spec fn runs_past_its_end(sky: Sky, decks: [Deck]) -> Bool {
  every address in sky.addresses {
    any tick in 0..decks.size - 1 { decks[tick] == address }
  }
}

// Until the round is over, a deck is highlighted exactly when one is in reach, and it's one of
// those. Marking a deck that's in reach highlights it, so the player has every step that the
// search has.
pub spec fn is_fair_aim(journey: Journey, mark: Deck?, aim: Deck?) -> Bool {
  if journey.is_complete() { return aim is none }
  match aim {
    some(to) => is_in_reach(journey, to)
      and (if mark is some(marked) and is_in_reach(journey, marked) { to == marked })
      and (mark == to or is_first_choice(journey, to))
    none => every to: Deck { not is_in_reach(journey, to) }
  }
}

// Unless a mark says otherwise, a tower that's due a parcel is never passed over, and the deck that
// the courier has just left is only offered if there's no other.
spec fn is_first_choice(journey: Journey, to: Deck) -> Bool {
  every other: Deck {
    if other != to and is_in_reach(journey, other) {
      (journey.is_due_at(to) or not journey.is_due_at(other)) and just_left(journey) != to
    }
  }
}

// The highlight doesn't move under a press without a cause. It leaves a deck that's still in reach
// only for the marked one or for a delivery, or if that's the deck that the courier has just left.
spec fn is_settled(journey: Journey, mark: Deck?, before: Deck?, after: Deck?) -> Bool {
  if before is some(from) and after is some(to) and from != to and is_in_reach(journey, from) {
    mark == to or journey.is_due_at(to) or just_left(journey) == from
  }
}

// The claims share this with the code, so it has its own.
fn just_left(journey: Journey) -> Deck? {
  spec decks = journey.decks
  spec here = journey.deck()
  claim match result {
    some(left) => left != here and any at in 0..decks.size {
      decks[at] == left and every later in at + 1..decks.size { decks[later] == here }
    }
    none => every deck in decks { deck == here }
  }

  journey.decks.last_where(earlier => earlier != journey.deck())
}

fn is_in_reach(journey: Journey, to: Deck) -> Bool {
  journey.sky.can_step(journey.deck(), to, journey.tick())
}

pub fn Courier.new(sky: Frozen<Sky>) -> Courier {
  claim result.journey.sky == sky and result.journey.decks == [sky.depot] and result.mark is none

  journey = Journey(sky)
  Courier { aim: choose_aim(journey, none, none), journey }
}

// Takes up a journey where it was left, unless it went on after its last delivery. The highlight
// stays on `aim` if the rules allow that.
pub fn Courier.resume(take journey: Journey, mark: Deck?, aim: Deck?) -> Courier? {
  claim (result is none) == runs_past_its_end(journey.sky, journey.decks)
  claim if result is some(courier) {
    identical(courier.journey, journey)
      and courier.mark == mark
      and (if is_fair_aim(journey, mark, aim) { courier.aim == aim })
  }

  if journey.sky.addresses.all(address => journey.decks[..journey.tick()].has(address)) {
    return none
  }

  Courier { aim: choose_aim(journey, mark, aim), journey, mark }
}

// Lets a tick go by. The clock stops once the last parcel is delivered.
pub fn Courier.wait(edit self) {
  claim if old @journey.is_complete() {
    identical(self, old self)
  } else {
    @journey.decks == old @journey.decks + [old @journey.deck()]
  }

  claim @journey.sky == old @journey.sky and @mark == old @mark
  claim is_settled(@journey, @mark, old @aim, @aim)

  if @journey.is_complete() { return }
  @journey.wait()
  @aim = choose_aim(@journey, @mark, @aim)
}

// Steps to the highlighted deck, which takes a tick. Returns false if there isn't one.
pub fn Courier.step(edit self) -> Bool {
  claim result == (old @aim is not none)
  claim match old @aim {
    some(to) => @journey.decks == old @journey.decks + [to]
    none => identical(self, old self)
  }

  claim @journey.sky == old @journey.sky
  claim @mark == if old @mark == old @aim { none } else { old @mark }

  to = @aim else return false
  _ = @journey.go(to)
  if @mark == to { @mark = none }
  @aim = choose_aim(@journey, @mark, none)
  true
}

pub fn Courier.set_mark(edit self, mark: Deck?) {
  claim @mark == mark and identical(@journey, old @journey)
  claim is_settled(@journey, @mark, old @aim, @aim)

  @mark = mark
  @aim = choose_aim(@journey, mark, @aim)
}

// When several decks are in reach, the highlight goes to the marked one, or else to one that's
// waiting for a parcel. Failing that it stays where it is, so that it doesn't move under a press.
// The deck that the courier has just left comes last.
fn choose_aim(journey: Journey, mark: Deck?, current: Deck?) -> Deck? {
  claim is_fair_aim(journey, mark, result)
  claim is_settled(journey, mark, current, result)
  claim if is_fair_aim(journey, mark, current) { result == current }

  if journey.is_complete() { return none }
  if mark is some(marked) and is_in_reach(journey, marked) { return marked }
  (sky, deck, tick) = (journey.sky, journey.deck(), journey.tick())
  previous = just_left(journey)
  sky.alongside(deck, tick).min_by(to => {
    gap = squared_gap(sky.spot(deck, tick), sky.spot(to, tick))
    (not journey.is_due_at(to), previous == to, current != to, gap)
  })
}
