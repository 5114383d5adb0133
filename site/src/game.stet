// The round that's on the page. This passes each press on to its rules in round.stet, plays the
// sounds, and tells autosave.stet what has happened.
import storage
import ./autosave { Autosave }
import ./board
import ./choice
import ./city { City }
import ./courier { PlanChange }
import ./fleet
import ./moves { Move }
import ./pacer { FrameTime }
import ./plans
import ./records
import ./round { DeckPress, Round }
import ./saves
import ./skips
import ./sky { Deck }
import ./sound

var current = saves.open(City(choice.number))

// The pacer changes in every frame, so views read these parts, and not the whole round.
pub live city = @current.city
pub live courier = @current.courier
pub live phase = @current.phase
pub live pacer = @current.pacer
pub live is_racing = @current.is_race
pub live is_at_rest = @current.is_at_rest()
pub live can_resume = @current.can_resume()
pub live is_menu_open = @current.is_menu_open
pub live blocks_other_presses = @current.blocks_other_presses()
pub live is_planning = @current.is_planning
pub live is_skipping = @current.is_skipping()
pub live aim = @current.aim()
pub live can_step_by_row = @aim is some(deck) and @current.row_press(deck) == :step

pub live tick = @courier.journey.tick()
pub live is_delivered = @courier.journey.is_complete()
pub live connections = if @is_delivered { [] } else { board.connections(@courier) }
pub live skip_stop = if @is_delivered { none } else { skips.skip_stop(@courier) }

pub live plan = @courier.plan
pub live arrivals = plans.arrivals(@courier.journey, @plan)
pub live path = plans.path(@courier.journey, @plan)
pub live delay = @courier.delay()
pub live deliveries = plans.deliveries(@courier.journey, @plan)

// The offers and the look ahead are only worked out while the planner is open.
pub live offers = if @is_planning { plans.offers(@courier.journey, @plan) } else { [] }

pub live look_ahead = if @is_planning {
  some(plans.look_ahead(@courier.journey, @plan))
} else {
  none
}

pub live city_title = "{@city.name()}, "
  + (if @city.number == choice.today { "today's city" } else { "No. {@city.number}" })

live progress = autosave.progress_of(@courier, @is_planning, @is_racing)
var saver = Autosave(@city.number, @progress)
live other_tabs = storage.watch(saves.prefix, on.outside_change: @saver.hear_other_tab(@progress))

pub live has_progress = @progress is not none
pub live is_at_risk = @has_progress and not @saver.is_saved

task save_progress {
  restart on @progress

  @saver.keep_up(@progress)
}

// Opens the chosen city's saved round, or else its briefing.
pub fn open_round() {
  replace_round(saves.open(City(choice.number)))
  @saver = Autosave(@city.number, @progress)
}

// The help goes with the round that it was open in, and that counts as closing it.
fn replace_round(take next: Round) {
  was_menu_open = @is_menu_open
  @current = next
  if was_menu_open { close_menu() }
}

pub fn start(as_race: Bool = false) {
  replace_round(Round(@city, is_started: true, is_race: as_race))
  sound.wake()
}

pub fn run_frame(seconds: FrameTime) {
  earlier_aim = @aim
  @current.run_frame(seconds)
  if @aim is not none and @aim != earlier_aim { sound.play(:alongside) }
}

// The last step is given a moment to land before the results cover it.
task finish {
  run while @phase == :playing and @is_delivered and not @is_menu_open

  await sleep(1500ms)
  @current.show_results()
}

// Playing on is what makes this tab's round the one that's saved.
fn play(move: Move) -> Bool {
  has_played = moves.make(edit @current, move)
  if has_played { @saver.take_over(@progress) }
  has_played
}

// A round that has come back had no press of Start, so each press that moves it on wakes the sound.
pub fn step() {
  sound.wake()
  is_delivery = @aim is some(to) and @courier.journey.is_due_at(to)
  if not play(:step) { return }
  if @is_delivered {
    records.note(@city.number, @tick)
    sound.play(:last_delivery)
  } else {
    sound.play(if is_delivery { :delivery } else { :step })
  }
}

pub fn button_target() -> Deck? { @current.button_target() }

pub fn release_button(target: Deck?) {
  if @current.heeds_button(target) { step() }
}

pub fn press_map(pressed: Deck?) {
  if @is_planning { return change_plan(:add(pressed else return)) }
  carry_out(@current.map_press(pressed))
}

pub fn row_press(deck: Deck) -> DeckPress { @current.row_press(deck) }

pub fn press_row(deck: Deck) { carry_out(row_press(deck)) }

pub fn release_row(deck: Deck, begun: DeckPress) { carry_out(@current.held_row_press(deck, begun)) }

fn carry_out(press: DeckPress) {
  match press {
    :step => step()
    :set_mark(mark) => set_mark(mark)
    :ignore => {}
  }
}

fn set_mark(mark: Deck?) { _ = play(:mark(mark)) }

pub fn move_mark(is_down: Bool) {
  listed = @connections.map(connection => connection.deck)
  set_mark(board.neighbor_of_mark(@courier.mark, listed, is_down))
}

// This gives the keyboard the ships that aren't listed, which a mouse can mark on the map.
pub fn move_mark_through_fleet(is_down: Bool) {
  others = fleet.ships.filter(ship => ship != @courier.journey.deck())
  set_mark(board.neighbor_of_mark(@courier.mark, others, is_down))
}

pub fn skip() {
  sound.wake()
  _ = play(:skip)
}

pub fn toggle_pause() {
  sound.wake()
  @current.toggle_pause()
}

pub fn open_planner() { @current.open_planner() }

pub fn change_plan(change: PlanChange) { _ = play(:change_plan(change)) }

pub fn close_planner() { @current.close_planner() }

pub fn open_menu() { @current.set_menu_open(true) }

pub fn close_menu() { @current.set_menu_open(false) }
