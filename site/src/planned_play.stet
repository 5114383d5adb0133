// A plan tells the truth, and the planner has the player's own rules. The page doesn't use this
// file. It makes and follows plans with a round's own controls, so that that can be proved.
import ./city { City }
import ./courier { Courier }
import ./journey { Journey }
import ./pacer { FrameTime }
import ./plans { are_first_arrivals, arrivals, deck_after, last_tick, serves_all, tick_after }
import ./round { Round }
import ./sky { Deck, Tick }
import ./verdict

pub type Move = frame(FrameTime) | skip | pause

// Closes the planner, and presses whenever the plan's next deck is outlined, whatever frames, skips
// and pauses come between. Returns the tick at which each step arrived.
pub fn follow(edit round: Round, moves: [Move]) -> List<Tick> {
  require round.is_planning and not round.is_menu_open

  spec start = old round.courier.journey
  spec plan = old round.courier.plan
  spec shown = arrivals(start, plan)
  claim result.size <= shown.size and result == shown[..result.size]
  claim round.courier.journey.deck() == deck_after(start, plan, result.size)

  // Nor does an entry's tick ever come without the courier arriving.
  claim if result.size < shown.size { round.tick() < shown[result.size] }

  round.close_planner()
  count = arrivals(round.courier.journey, round.courier.plan).size
  var arrived = List<Tick>()
  for move in moves {
    invariant arrived.size <= count and arrived == shown[..arrived.size]
    invariant round.courier.journey.deck() == deck_after(start, plan, arrived.size)
    invariant if arrived.size < count {
      round.courier.journey.sky == start.sky
        and round.courier.plan == plan[arrived.size..]
        and is_following(round)
        and tick_after(start, shown, arrived.size) <= round.tick() < shown[arrived.size]
    }

    if arrived.size == count { break }
    if step_or_make(edit round, move) { arrived.push(round.tick()) }
  }

  arrived
}

// Returns whether it stepped. A tick goes by only if there was no chance to.
fn step_or_make(edit round: Round, move: Move) -> Bool {
  proved require is_following(round)
  spec before = old round.courier.journey
  spec plan = old round.courier.plan
  spec has_chance = before.reaches_now(plan[0])
  claim round.courier.journey.sky == before.sky
  claim if not round.courier.plan.is_empty() { is_following(round) }
  claim round.courier.plan == if result { plan[1..] } else { plan[..] }
  claim round.courier.journey.deck() == if result { plan[0] } else { before.deck() }
  claim if result { has_chance and round.tick() == before.tick() + 1 }
  claim if not result {
    before.tick() <= round.tick() <= before.tick() + (if has_chance { 0 } else { 1 })
  }

  is_outlined = round.aim() == round.courier.plan.first()
  if is_outlined and round.press() { return true }
  match move {
    :frame(seconds) => round.run_frame(seconds)
    :skip => if not is_outlined { round.skip() }
    :pause => round.toggle_pause()
  }

  false
}

spec fn is_following(round: Round) -> Bool {
  round.phase == :playing
    and not (round.is_planning or round.is_menu_open)
    and round.courier.plan.first() is some(next)
    and round.courier.mark == next
    and not (round.is_skipping() and round.courier.journey.reaches_now(next))
}

// No plan finishes sooner than the earliest journey, at whatever tick of a round it's made.
pub fn ticks_behind(city: City, journey: Journey, plan: [Deck]) -> Int? {
  require journey.sky == city.best.sky and serves_all(journey, plan)
  claim match last_tick(journey, plan) {
    some(finish) => result == finish - city.best.tick() and finish >= city.best.tick()
    none => result is none
  }

  _ = try last_tick(journey, plan)
  verdict.ticks_behind(city, plans.look_ahead(journey, plan))
}

// Adds each deck of the earliest journey, as a player would at tick 0.
pub fn plan_the_earliest(city: City) -> Courier {
  claim result.journey.sky == city.best.sky and result.journey.tick() == 0
  claim serves_all(result.journey, result.plan)
  claim last_tick(result.journey, result.plan) == city.best.tick()

  var courier = Courier(city.sky())
  spec start = courier.journey
  best = city.best.decks
  for tick in 1..best.size {
    invariant identical(courier.journey, start) and is_ahead_of(start, courier.plan, best[..tick])

    if best[tick] != best[tick - 1] { keep_ahead(edit courier, best[..tick], best[tick]) }
  }

  _ = ticks_behind(city, courier.journey, courier.plan)
  courier
}

// The plan is whole, and ends no later than this journey. Unless it's finished, it has been on all
// the journey's decks, and ends on the same one.
spec fn is_ahead_of(start: Journey, plan: [Deck], decks: [Deck]) -> Bool {
  ticks = arrivals(start, plan)
  ticks.size == plan.size
    and tick_after(start, ticks, ticks.size) < decks.size
    and (serves_all(start, plan)
      or (decks.last() == deck_after(start, plan, plan.size)
        and every deck in decks { start.decks.has(deck) or plan.has(deck) }))
}

// A courier who's early can wait, so the first chance is no later than the one that was taken.
fn keep_ahead(edit courier: Courier, decks: [Deck], to: Deck) {
  proved require is_ahead_of(courier.journey, courier.plan, decks) and 1 <= decks.size <= 480
  proved require courier.journey.sky.can_step(decks[decks.size - 1], to, decks.size - 1)
  claim identical(courier.journey, old courier.journey)
  claim is_ahead_of(courier.journey, courier.plan, decks + [to])

  before = arrivals(courier.journey, courier.plan)
  courier.change_plan(:add(to))
  after = arrivals(courier.journey, courier.plan)
  proof first_arrivals_agree(
    courier.journey,
    courier.plan,
    before,
    after,
    min(before.size, after.size),
  )
}

proof fn first_arrivals_agree(start: Journey, plan: [Deck], a: [Tick], b: [Tick], count: Size) {
  require are_first_arrivals(start, plan, a) and are_first_arrivals(start, plan, b)
  require count <= a.size and count <= b.size
  claim a[..count] == b[..count]

  if count > 0 { first_arrivals_agree(start, plan, a, b, count - 1) }
}
