// One round in one city, and everything that the player or the clock can do to it.
import ./city { City }
import ./courier { Courier, PlanChange }
import ./pacer { FrameTime, Pace, Pacer }
import ./plans
import ./skips
import ./sky { Deck, Tick }
import ./waits { Timer, Waits }

pub type Phase = briefing | playing | finished

// What a press on the map, or on a row of the list, does.
pub type DeckPress = step | set_mark(Deck?) | ignore

// In a race, a ghost takes the earliest journey while the player takes theirs.
// `newcomer` is the last unmarked deck that the clock gave the outline to when no deck had it.
pub type Round {
  pub readonly city: City,
  pub readonly courier: Courier,
  pub readonly phase: Phase,
  pub readonly pacer: Pacer = Pacer(),
  pub readonly waits: Waits,
  pub readonly is_race: Bool,
  pub readonly is_paused: Bool = false,
  pub readonly is_menu_open: Bool = false,
  pub readonly is_planning: Bool = false,
  pub readonly skip_until: Tick? = none,
  newcomer: Deck? = none,
}
  // The player is under the same sky as the journey that they're judged against.
  claim @courier.journey.sky == @city.best.sky
  claim if @phase == :briefing { @courier.journey.decks.size == 1 and @skip_until is none }
  claim if @phase == :finished { @courier.journey.is_complete() }
  // A skip hasn't passed its stop, and nothing that's awaited is in reach before that.
  claim if @skip_until is some(stop) {
    @courier.journey.tick() < stop and skips.misses_nothing(@courier, stop)
  }
  claim if @is_planning {
    @is_paused and @skip_until is none and @phase == :playing and not @courier.journey.is_complete()
  }
  // These cover any method that's added later too.
  claim every method {
    identical(@city, old @city) and @is_race == old @is_race and moves_as_shown(old self, self)
  }
  claim every method except [press] { @courier.journey.deck() == old @courier.journey.deck() }
  claim every method except [press, run_frame] { @tick() == old @tick() }
  claim every method except [press, run_frame, close_planner, set_menu_open] {
    @waits.seconds_unsteady() == old @waits.seconds_unsteady()
  }
  claim every method except [press, set_mark, change_plan, close_planner] {
    @courier.mark == old @courier.mark
  }
  // Planning never takes a step, costs a tick or delivers a parcel.
  claim every method {
    if old @is_planning or @is_planning { identical(@courier.journey, old @courier.journey) }
  }
  claim every method except [open_planner, close_planner] { @is_planning == old @is_planning }
  claim every method except [press, change_plan] { @courier.plan == old @courier.plan }
  claim every method except [close_planner] { @courier.planned_end == old @courier.planned_end }
  // No way of stopping a skip costs the player their pause, and only P ever ends one.
  claim every method {
    if old @is_skipping() and old @is_paused { @is_paused }
  }
  claim every method except [toggle_pause, open_planner] { @is_paused == old @is_paused }
  claim every method except [run_frame] {
    @newcomer == old @newcomer and identical(@waits.newcomer, old @waits.newcomer)
  }
  claim every method except [run_frame] { identical(@waits.late_pause, old @waits.late_pause) }
  // A press that was meant for something else doesn't step. So presses are ignored whenever their
  // meaning turns into a step, unless the player has brought that about with another control.
  claim every method except [set_mark, toggle_pause, stop_skipping] {
    spec (before, after) = (meaning_of_press(old self), meaning_of_press(self))
    if after is :step(_) and before != after and before != :nothing { not @waits.is_steady() }
  }
  // The second half of a double press changes nothing. So a step, or closing the help, shuts the
  // map and the list, and they stay shut for as long as presses are ignored.
  claim every method {
    spec has_stepped = @courier.journey.deck() != old @courier.journey.deck()
    spec has_closed_help = old @is_menu_open and not @is_menu_open
    (if has_stepped or has_closed_help { is_shut(self) and @waits.seconds_unsteady() == 0.3 })
      and (if is_shut(old self) and not @waits.is_steady() { is_shut(self) })
  }
  // The help's wait is never swapped for one that blocks less.
  claim every method {
    spec is_waiting_on_help =
      old (@is_menu_open or has_just_closed_help(self)) and not @waits.is_steady()
    if is_waiting_on_help and not @is_menu_open and @phase != :finished {
      has_just_closed_help(self)
    }
  }
  // Nothing else shuts the map and the list.
  claim every method except [set_menu_open] {
    if is_after_step_or_help(self) and not is_after_step_or_help(old self) {
      @courier.journey.deck() != old @courier.journey.deck()
    }
  }

// No press on the map or on a row does anything, wherever it is and whenever it went down.
spec fn is_shut(round: Round) -> Bool {
  (every pressed: Deck? { round.map_press(pressed) == :ignore }) and every deck: Deck {
    round.row_press(deck) == :ignore
      and every begun: DeckPress { round.held_row_press(deck, begun) == :ignore }
  }
}

spec fn is_after_step_or_help(round: Round) -> Bool { round.waits.cause() is some(:step | :help) }

spec fn has_just_closed_help(round: Round) -> Bool {
  round.waits.cause() == :help and not round.is_menu_open and round.phase != :finished
}

// What the big button says.
spec type Meaning = start | stop_skipping | step(Deck) | nothing

spec fn meaning_of_press(round: Round) -> Meaning {
  if round.phase == :briefing { return :start }
  if round.is_skipping() { return :stop_skipping }
  if round.aim() is some(to) { :step(to) } else { :nothing }
}

// At most one tick goes by, and only while the player is there to act on it. In that tick the
// courier stays put, or steps to the deck that was highlighted.
spec fn moves_as_shown(before: Round, after: Round) -> Bool {
  (was, now) = (before.courier.journey.decks, after.courier.journey.decks)
  has_waited =
    now == was + [before.courier.journey.deck()] and (before.is_skipping() or not before.is_paused)
  has_stepped = before.aim() is some(to) and now == was + [to]
  now == was or (heeds_presses(before) and (has_waited or has_stepped))
}

pub spec fn heeds_presses(round: Round) -> Bool {
  round.phase == :playing
    and not (round.is_menu_open or round.is_planning)
    and not round.courier.journey.is_complete()
    and round.waits.is_steady()
}

pub fn Round.new(take city: City, is_started: Bool, is_race: Bool = false) -> Round {
  claim identical(result.city, city) and result.courier.journey.decks == [city.best.sky.depot]
  claim result.phase == if is_started { :playing } else { :briefing }
  claim if meaning_of_press(result) is :step(_) { not result.waits.is_steady() }
  claim result.waits.seconds_unsteady() == if is_started { 0.3 } else { 0.0 }
  claim if is_started { result.waits.cause() == :press }
  claim result.courier.mark is none and result.is_race == is_race
  claim not (result.is_paused or result.is_menu_open or result.is_skipping())
  claim result.courier.plan.is_empty() and not result.is_planning

  var waits = Waits()
  if is_started { waits.start(:press) }
  phase = if is_started { Phase.playing } else { Phase.briefing }
  Round { courier: Courier(city.sky()), city, phase, waits, is_race }
}

// A round that the player has come back to. A press at that moment was meant for the screen before.
pub fn Round.resume(take city: City, take courier: Courier, is_race: Bool) -> Round {
  proved require courier.journey.sky == city.best.sky
  claim identical(result.city, city) and identical(result.courier, courier)
  claim result.is_race == is_race and is_waiting(result) and result.waits.cause() == :press

  var waits = Waits()
  waits.start(:press)
  phase = if courier.journey.is_complete() { Phase.finished } else { Phase.playing }
  Round { city, courier, phase, waits, is_race, is_paused: true }
}

// No tick can pass until the player asks for one, and no press can step for 0.3 seconds.
pub spec fn is_waiting(round: Round) -> Bool {
  round.phase == (if round.is_delivered() { Phase.finished } else { Phase.playing })
    and round.is_paused
    and not (round.is_menu_open or round.is_planning or round.is_skipping())
    and round.waits.seconds_unsteady() == 0.3
}

pub fn Round.tick(self) -> Tick { @courier.journey.tick() }

pub fn Round.is_delivered(self) -> Bool { @courier.journey.is_complete() }

pub fn Round.is_skipping(self) -> Bool { @skip_until is not none }

// A skip can run during a pause, and then the game isn't shown as paused.
pub fn Round.is_at_rest(self) -> Bool { @is_paused and not @is_skipping() }

// Whether P means Resume, and not Pause.
pub fn Round.can_resume(self) -> Bool {
  @is_at_rest() and not @is_planning and not @waits.blocks(:resume)
}

// The highlighted deck. Ships flash by too fast to choose from during a skip, so there's none then,
// nor in the planner.
pub fn Round.aim(self) -> Deck? {
  claim result == if @skip_until is none and not @is_planning { @courier.aim } else { none }

  if @is_skipping() or @is_planning { none } else { @courier.aim }
}

pub fn Round.is_under_way(self) -> Bool {
  @phase == :playing and not @is_menu_open and not @is_planning and not @is_delivered()
}

// The help's wait doesn't reach into the help, if that's opened again, or into the results, which
// have no frames to count it in.
pub fn Round.blocks_other_presses(self) -> Bool {
  claim result == has_just_closed_help(self)

  @waits.blocks(:other_press) and not @is_menu_open and @phase != :finished
}

// Time slows while there's a step to take, and more for one that the player has been waiting for.
// A skip works during a pause too, which lets the game be played in turns.
fn Round.pace(self) -> Pace {
  if @is_skipping() { return :skipping }
  if @phase != :playing or @is_paused or @is_delivered() { return :paused }
  aim = @aim() else return :open_sky
  if @courier.is_awaited(aim) { :careful } else { :passing }
}

pub fn Round.run_frame(edit self, seconds: FrameTime) {
  // Presses are ignored afresh only for a jump of the highlight or the end of a skip. Otherwise
  // that time runs down.
  claim if old @aim() is some(from) and @aim() is some(to) and from != to {
    @waits.seconds_unsteady() == 0.15
  } else if old @is_skipping() and not @is_skipping() {
    @waits.seconds_unsteady() == 0.15
  } else if not @is_menu_open {
    @waits.seconds_unsteady() == max(old @waits.seconds_unsteady() - seconds, 0.0)
  }

  // The frame that gives an unmarked deck the outline doesn't turn a press on it into a step.
  claim if @aim() is some(to) and old @aim() != to and @courier.mark != to {
    @map_press(to) != :step
  }

  claim if old @aim() is none and @aim() is some(to) and @courier.mark != to {
    @newcomer == to and identical(@waits.newcomer, Timer(:newcomer))
  } else {
    @newcomer == old @newcomer and identical(@waits.newcomer, (old @waits.newcomer).after(seconds))
  }

  claim if old @is_skipping() and not @is_skipping() {
    identical(@waits.late_pause, Timer(:late_pause)) and not @can_resume()
  } else {
    identical(@waits.late_pause, (old @waits.late_pause).after(seconds))
  }

  // A skip ends at its stop, and no sooner.
  claim @skip_until == if old @skip_until == @tick() { none } else { old @skip_until }
  claim @phase == old @phase and @is_menu_open == old @is_menu_open and @is_paused == old @is_paused

  // A tick ends only in a frame that began with steps allowed, so the player had a chance at them.
  (pace, is_held) = (@pace(), @waits.blocks(:tick))
  @waits.run(seconds, @is_menu_open)
  if @is_menu_open or not @pacer.run(seconds, pace, is_held: is_held) { return }
  earlier_aim = @aim()
  @courier.wait()
  if @skip_until == @courier.journey.tick() {
    @skip_until = none
    @pacer.note_end_of_skip()
    @waits.start(:late_pause)
    @waits.start(:surprise)
  }

  if earlier_aim is not none and @courier.aim is not none and @courier.aim != earlier_aim {
    @waits.start(:surprise)
  }

  if earlier_aim is none and @aim() is not none and @aim() != @courier.mark {
    @newcomer = @aim()
    @waits.start(:newcomer)
  }
}

// Only a press on the highlighted deck is a step, so that missing a moving ship costs nothing.
// `pressed` is the deck that the pointer is on, if any.
pub fn Round.map_press(self, pressed: Deck?) -> DeckPress {
  spec is_on_aim = pressed is not none and pressed == @aim()
  spec is_too_new =
    pressed == @newcomer and @waits.newcomer.is_running() and pressed != @courier.mark
  claim if is_after_step_or_help(self) {
    result == :ignore
  } else if not is_on_aim {
    result is :set_mark(_)
  }

  claim if is_on_aim and @waits.is_steady() {
    result == if is_too_new { DeckPress.set_mark(pressed) } else { DeckPress.step }
  }

  // While presses are ignored, it marks nothing either.
  claim if is_on_aim and not @waits.is_steady() { result == :ignore }

  if @waits.blocks(:map_or_row) { return :ignore }
  deck = pressed else return :set_mark(none)
  is_marked = @courier.mark == deck
  is_new = @newcomer == deck and @waits.blocks(:step_to_newcomer)
  if @aim() == deck and @waits.blocks(:step) { return :ignore }
  if @aim() == deck and (is_marked or not is_new) { return :step }
  :set_mark(if is_marked or deck == @courier.journey.deck() { none } else { deck })
}

// A row stands for its deck on the map. So if that's alongside while another has the highlight, a
// press only marks it, since a step's destination is always highlighted beforehand.
pub fn Round.row_press(self, deck: Deck) -> DeckPress {
  spec is_alongside = @courier.journey.reaches_now(deck)
  claim result == @map_press(deck)
  claim if result == :step { is_alongside and @aim() == deck and @waits.is_steady() }
  claim if not (is_alongside or is_after_step_or_help(self)) and deck != @courier.journey.deck() {
    result == :set_mark(if @courier.mark == deck { none } else { some(deck) })
  }

  @map_press(deck)
}

// What a pointer does as it comes up, if its press on a row meant `begun` as it went down. It steps
// only if it meant that both times.
pub fn Round.held_row_press(self, deck: Deck, begun: DeckPress) -> DeckPress {
  claim if begun == :step or is_after_step_or_help(self) {
    result == @row_press(deck)
  } else {
    result == begun
  }

  claim if result == :step { begun == :step and @row_press(deck) == :step }

  if @waits.blocks(:map_or_row) { return :ignore }
  if begun == :step { @row_press(deck) } else { begun }
}

// The deck that a pointer is for, as it goes down on the big button. The second half of a double
// press is for none, however long it's held.
pub fn Round.button_target(self) -> Deck? {
  claim result == if @waits.is_steady() or @waits.cause() == :surprise { @aim() } else { none }

  if @waits.blocks(:hold_button) { none } else { @aim() }
}

// Whether a pointer that went down on the big button for `target` presses it as it comes up.
pub fn Round.heeds_button(self, target: Deck?) -> Bool {
  claim if @is_skipping() or (target is some(deck) and @aim() == deck) { result }

  @is_skipping() or (target is not none and target == @aim())
}

// Whatever happens while it's held, a click on the big button gets through only to stop a skip, or
// to step to the deck that was highlighted both as it went down and as it came up.
pub proof fn a_click_steps_only_where_it_said(down: Round, up: Round) {
  require up.heeds_button(down.button_target())
  claim up.is_skipping() or (up.aim() is not none and up.aim() == down.aim())
}

// The press of Space, the big button, or the highlighted deck or its row. Returns whether it took a
// step.
pub fn Round.press(edit self) -> Bool {
  claim result == old (heeds_presses(self) and @aim() is not none)
  claim if result {
    old @aim() is some(to) and @courier.journey.decks == old @courier.journey.decks + [to]
  } else {
    identical(@courier, old @courier)
  }

  spec stops_skip = old (@is_skipping() and not has_just_closed_help(self))
  claim @waits.seconds_unsteady()
    == if result or stops_skip { 0.3 } else { old @waits.seconds_unsteady() }
  claim if result { @waits.cause() == :step }
  claim if has_just_closed_help(old self) { identical(self, old self) } else { not @is_skipping() }
  claim @courier.mark == old @courier.mark
    or old @courier.mark == @courier.journey.deck()
    or (old @courier.plan).first() == @courier.journey.deck()

  if @blocks_other_presses() { return false }
  if @is_skipping() {
    @stop_skipping()
    @waits.start(:press)
    return false
  }

  if not @is_under_way() or @waits.blocks(:step) or not @courier.step() { return false }
  @pacer.note_step()
  @waits.start(:step)
  true
}

pub fn Round.set_mark(edit self, mark: Deck?) {
  claim @courier.mark == (if mark is none { @courier.plan.first() } else { mark })
    and not @is_skipping()
  claim heeds_presses(self) == old heeds_presses(self)

  @stop_skipping()
  @courier.set_mark(mark)
}

pub fn Round.skip(edit self) {
  claim if old @is_under_way() and skips.skip_stop(old @courier) is some(stop) {
    @skip_until == stop.opens
  } else {
    @skip_until == old @skip_until
  }

  claim identical(self, Round { ..old self, skip_until: @skip_until })

  if @is_under_way() and skips.skip_stop(@courier) is some(stop) { @skip_until = stop.opens }
}

fn Round.stop_skipping(edit self) {
  if not @is_skipping() { return }
  @skip_until = none
  @pacer.note_end_of_skip()
}

pub fn Round.toggle_pause(edit self) {
  // It stops the ticks if any were passing, or a skip has only just ended. Otherwise it sets them
  // going, unless the planner is open.
  claim @is_paused
    == old (@is_skipping() or not @is_paused or @waits.late_pause.is_running() or @is_planning)
  claim not @is_skipping() and identical(@courier, old @courier)

  @is_paused = not @can_resume()
  @stop_skipping()
}

pub fn Round.open_planner(edit self) {
  claim @is_planning == old (@is_planning or @is_under_way())
  claim @is_paused == (old @is_paused or @is_planning) and identical(@courier, old @courier)

  if not @is_under_way() { return }
  @stop_skipping()
  @is_paused = true
  @is_planning = true
}

pub fn Round.change_plan(edit self, change: PlanChange) {
  claim if has_just_closed_help(old self) { identical(self, old self) }

  if @is_planning and not @blocks_other_presses() { @courier.change_plan(change) }
}

// A press at this moment was meant for the planner.
pub fn Round.close_planner(edit self) {
  claim not @is_planning
  claim if old @is_planning {
    @courier.planned_end == plans.last_tick(@courier.journey, @courier.plan)
  }

  claim if old @is_planning {
    @is_paused
      and @waits.seconds_unsteady() == 0.3
      and (if @courier.plan.first() is some(first) { @courier.mark == first })
  } else {
    identical(self, old self)
  }

  if not @is_planning { return }
  @courier.adopt_plan()
  @waits.start(:press)
  @is_planning = false
}

pub fn Round.set_menu_open(edit self, is_open: Bool) {
  claim identical(self, Round { ..old self, is_menu_open: is_open, waits: @waits })
  claim if is_open { identical(@waits, old @waits) } else { @waits.cause() == :help }

  @is_menu_open = is_open
  if not is_open { @waits.start(:help) }
}

pub fn Round.show_results(edit self) {
  claim @phase == if @is_delivered() { :finished } else { old @phase }

  if @is_delivered() { @phase = :finished }
}
