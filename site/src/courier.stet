// The player's side of the rules: which deck is highlighted, what a press does, and the plan.
import ./journey { Journey }
import ./plans
import ./sky { Deck, Sky, Tick, squared_gap }

// `aim` is the highlighted deck. `mark` is one that the player has picked out, in reach or not.
// `planned_end` is the last tick that the plan had when the planner was closed.
pub type Courier {
  pub readonly journey: Journey,
  pub readonly aim: Deck?,
  pub readonly mark: Deck? = none,
  pub readonly plan: List<Deck> = [],
  pub readonly planned_end: Tick? = none,
}
  claim is_fair_aim(@journey, @mark, @aim)
  claim not runs_past_its_end(@journey.sky, @journey.decks)
  claim plans.is_tidy(@journey, @plan)
  claim every deck in @plan { deck < @journey.sky.tracks.size }
  claim if @mark is none { @plan.is_empty() }
  claim every method except [adopt_plan] { @planned_end == old @planned_end }

// The clock stops at the last delivery, so until the latest tick there was a parcel in the bag.
pub spec fn runs_past_its_end(sky: Sky, decks: [Deck]) -> Bool {
  every address in sky.addresses {
    any tick in 0..decks.size - 1 { decks[tick] == address }
  }
}

// Until the round is over, a deck is highlighted exactly when one is in reach, and it's one of
// those. Marking a deck that's in reach highlights it, so the player has every step that the
// search has.
pub spec fn is_fair_aim(journey: Journey, mark: Deck?, aim: Deck?) -> Bool {
  if journey.is_complete() { return aim is none }
  match aim {
    some(to) => journey.reaches_now(to)
      and (if mark is some(marked) and journey.reaches_now(marked) { to == marked })
      and (mark == to or is_first_choice(journey, to))
    none => every to: Deck { not journey.reaches_now(to) }
  }
}

// Unless a mark says otherwise, a tower that's due a parcel is never passed over, and the deck that
// the courier has just left is only offered if there's no other.
spec fn is_first_choice(journey: Journey, to: Deck) -> Bool {
  every other: Deck {
    if other != to and journey.reaches_now(other) {
      (journey.is_due_at(to) or not journey.is_due_at(other)) and just_left(journey) != to
    }
  }
}

// The highlight doesn't move under a press without a cause. It leaves a deck that's still in reach
// only for the marked one or for a delivery, or if that's the deck that the courier has just left.
spec fn is_settled(journey: Journey, mark: Deck?, before: Deck?, after: Deck?) -> Bool {
  if before is some(from) and after is some(to) and from != to and journey.reaches_now(from) {
    mark == to or journey.is_due_at(to) or just_left(journey) == from
  }
}

// The claims share this with the code, so it has its own.
fn just_left(journey: Journey) -> Deck? {
  spec decks = journey.decks
  spec here = journey.deck()
  claim match result {
    some(left) => left != here and any at in 0..decks.size {
      decks[at] == left and every later in at + 1..decks.size { decks[later] == here }
    }
    none => every deck in decks { deck == here }
  }

  journey.decks.last_where(earlier => earlier != journey.deck())
}

pub fn Courier.new(sky: Frozen<Sky>) -> Courier {
  claim result.journey.sky == sky and result.journey.decks == [sky.depot] and result.mark is none
  claim result.plan.is_empty()

  journey = Journey(sky)
  Courier { aim: choose_aim(journey, none, none), journey }
}

// Takes up a journey where it was left, unless it went on after its last delivery. The highlight
// stays on `aim` if the rules allow that.
pub fn Courier.resume(
  take journey: Journey,
  mark: Deck?,
  aim: Deck?,
  plan: [Deck],
  planned_end: Tick?,
) -> Courier? {
  proved require every deck in plan { deck < journey.sky.tracks.size }
  claim (result is none) == runs_past_its_end(journey.sky, journey.decks)
  claim if result is some(courier) {
    identical(courier.journey, journey)
      and courier.plan == plans.tidied(journey, plan)
      and courier.planned_end == planned_end
      and courier.mark == (if mark is none { courier.plan.first() } else { mark })
      and (if is_fair_aim(journey, courier.mark, aim) { courier.aim == aim })
  }

  if journey.sky.addresses.all(address => journey.decks[..journey.tick()].has(address)) {
    return none
  }

  kept = plans.tidied(journey, plan)
  marked = if mark is none { kept.first() } else { mark }
  Courier { aim: choose_aim(journey, marked, aim), journey, mark: marked, plan: kept, planned_end }
}

// The player is waiting for the marked deck, and for any tower that's due a parcel.
pub fn Courier.is_awaited(self, deck: Deck) -> Bool { @mark == deck or @journey.is_due_at(deck) }

// Lets a tick go by. The clock stops once the last parcel is delivered.
pub fn Courier.wait(edit self) {
  claim if old @journey.is_complete() {
    identical(self, old self)
  } else {
    @journey.decks == old @journey.decks + [old @journey.deck()]
  }

  claim @journey.sky == old @journey.sky and @mark == old @mark and @plan == old @plan
  claim is_settled(@journey, @mark, old @aim, @aim)

  if @journey.is_complete() { return }
  @journey.wait()
  @aim = choose_aim(@journey, @mark, @aim)
}

// Steps to the highlighted deck, which takes a tick. Returns false if there isn't one.
pub fn Courier.step(edit self) -> Bool {
  claim result == (old @aim is not none)
  claim match old @aim {
    some(to) => @journey.decks == old @journey.decks + [to]
    none => identical(self, old self)
  }

  claim @journey.sky == old @journey.sky

  // A step to the plan's first deck crosses it off. Any other loses only what's no longer needed.
  spec is_planned = result and old @aim == (old @plan).first()
  claim if is_planned { @plan == (old @plan)[1..] }
  claim if not is_planned {
    @plan.size <= old @plan.size and @plan == (old @plan)[..@plan.size]
  }

  claim if not is_planned and @plan != old @plan { plans.serves_all(@journey, @plan) }
  claim @mark
    == if old @mark == old @aim or (is_planned and not @plan.is_empty()) {
      @plan.first()
    } else {
      old @mark
    }

  to = @aim else return false
  _ = @journey.go(to)
  has_next = @plan.first() == to and @plan.size > 1
  @plan = plans.tidied(@journey, @plan)
  if @mark == to or has_next { @mark = @plan.first() }
  @aim = choose_aim(@journey, @mark, none)
  true
}

// Whenever nothing else is marked, the plan's first deck is.
pub fn Courier.set_mark(edit self, mark: Deck?) {
  claim @mark == if mark is none { @plan.first() } else { mark }
  claim identical(@journey, old @journey) and @plan == old @plan
  claim is_settled(@journey, @mark, old @aim, @aim)

  @mark = if mark is none { @plan.first() } else { mark }
  @aim = choose_aim(@journey, @mark, @aim)
}

pub type PlanChange = add(Deck) | remove(at: Size) | clear

// Only a deck that's offered can be added. A mark on the first entry stays on whichever is first.
pub fn Courier.change_plan(edit self, change: PlanChange) {
  spec before = old @plan
  claim identical(@journey, old @journey)
  claim @plan == match change {
    :add(deck) if plans.arrival_if_added(@journey, before, deck) is not none => before + [deck]
    :remove(at) if at < before.size => plans.tidied(@journey, before[..at] + before[at + 1..])
    :clear => []
    else => before
  }

  claim @mark
    == if old @mark is none or old @mark == before.first() { @plan.first() } else { old @mark }

  var plan = @plan
  match change {
    :add(deck) => if plans.arrival_if_added(@journey, plan, deck) is not none { plan.push(deck) }
    :remove(at) => if at < plan.size { plan = plans.tidied(@journey, plan[..at] + plan[at + 1..]) }
    :clear => plan.clear()
  }

  if @mark is none or @mark == @plan.first() { @mark = plan.first() }
  @plan = plan
  @aim = choose_aim(@journey, @mark, @aim)
}

// What closing the planner does to the courier.
pub fn Courier.adopt_plan(edit self) {
  claim identical(@journey, old @journey) and @plan == old @plan
  claim @mark == if @plan.is_empty() { old @mark } else { @plan.first() }
  claim @planned_end == plans.last_tick(@journey, @plan)

  @planned_end = plans.last_tick(@journey, @plan)
  if not @plan.is_empty() { @set_mark(@plan.first()) }
}

// How many ticks later the plan ends than it did when the planner was closed.
pub fn Courier.delay(self) -> Int? { Int(try plans.last_tick(@journey, @plan)) - try @planned_end }

// When several decks are in reach, the highlight goes to the marked one, or else to one that's
// waiting for a parcel. Failing that it stays where it is, so that it doesn't move under a press.
// The deck that the courier has just left comes last.
fn choose_aim(journey: Journey, mark: Deck?, current: Deck?) -> Deck? {
  claim is_fair_aim(journey, mark, result)
  claim is_settled(journey, mark, current, result)
  claim if is_fair_aim(journey, mark, current) { result == current }

  if journey.is_complete() { return none }
  if mark is some(marked) and journey.reaches_now(marked) { return marked }
  (sky, deck, tick) = (journey.sky, journey.deck(), journey.tick())
  previous = just_left(journey)
  sky.alongside(deck, tick).min_by(to => {
    gap = squared_gap(sky.spot(deck, tick), sky.spot(to, tick))
    (not journey.is_due_at(to), previous == to, current != to, gap)
  })
}
