// The state of the game, and everything that the player can do to it.
import ./board
import ./choice
import ./city { City }
import ./courier { Courier }
import ./pacer { FrameTime, Pace, Pacer }
import ./records
import ./sky { Deck, Tick }
import ./sound

pub type Phase = briefing | playing | finished

pub var city = City(choice.number)
pub var courier = Courier(@city.sky())
pub var phase = Phase.briefing
pub var pacer = Pacer()
pub var is_paused = false
pub var is_menu_open = false
pub var is_racing = false
var skip_until: Tick? = none

pub live tick = @courier.journey.tick()
pub live is_delivered = @courier.journey.is_complete()
pub live is_skipping = @skip_until is not none
pub live connections = if @is_delivered { [] } else { board.connections(@courier) }
pub live skip_stop = if @is_delivered { none } else { board.skip_stop(@courier) }

// Ships flash by too fast to choose from during a skip, so none is highlighted or stepped to.
pub live aim = if @is_skipping { none } else { @courier.aim }

// Time slows while there's a step to take, and more for one that the player has been waiting for.
// A skip works during a pause too, which lets the game be played in turns.
live pace = if @is_skipping {
  Pace.skipping
} else if @is_paused or @is_delivered {
  Pace.paused
} else if @aim is some(aim) {
  if board.is_awaited(@courier, aim) { Pace.careful } else { Pace.passing }
} else {
  Pace.open_sky
}

pub live city_title = "{@city.name()}, "
  + (if @city.number == choice.today { "today's city" } else { "No. {@city.number}" })

task follow_address {
  restart on choice.number

  if @city.number == choice.number { return }
  @city = City(choice.number)
  reset(:briefing)
}

// In a race, a ghost takes the earliest journey while the player takes theirs.
pub fn start(as_race: Bool = false) {
  reset(:playing)
  @is_racing = as_race
  sound.wake()
}

fn reset(to: Phase) {
  @courier = Courier(@city.sky())
  @pacer = Pacer()
  @is_paused = false
  @is_menu_open = false
  @skip_until = none
  @phase = to
}

pub fn run_frame(seconds: FrameTime) {
  if @phase != :playing or @is_menu_open or not @pacer.run(seconds, @pace) { return }
  earlier_aim = @aim
  @courier.wait()
  if @skip_until == @tick { stop_skipping() }
  if @aim is none or @aim == earlier_aim { return }
  if earlier_aim is not none { @pacer.note_jump_of_highlight() }
  sound.play(:alongside)
}

// The last step is given a moment to land before the results cover it.
task finish {
  run while @phase == :playing and @is_delivered and not @is_menu_open

  await sleep(1500ms)
  @phase = :finished
}

pub fn step() {
  if @is_skipping { return stop_skipping() }
  if @phase != :playing or not @pacer.is_steady() { return }
  to = @aim else return
  is_delivery = @courier.journey.is_due_at(to)
  _ = @courier.step()
  @pacer.note_step()
  if @is_delivered {
    records.note(@city.number, @tick)
    sound.play(:last_delivery)
  } else {
    sound.play(if is_delivery { :delivery } else { :step })
  }
}

pub fn set_mark(mark: Deck?) {
  stop_skipping()
  @courier.set_mark(mark)
}

pub fn toggle_mark(deck: Deck) {
  set_mark(if @courier.mark == deck { none } else { deck })
}

pub fn move_mark(is_down: Bool) {
  set_mark(board.neighbor_of_mark(@courier.mark, @connections, is_down))
}

pub fn skip() { @skip_until = @skip_stop?.opens }

fn stop_skipping() {
  if not @is_skipping { return }
  @skip_until = none
  @pacer.note_end_of_skip()
}

pub fn toggle_pause() {
  stop_skipping()
  @is_paused = not @is_paused
}

pub fn open_menu() { @is_menu_open = true }

pub fn close_menu() { @is_menu_open = false }
