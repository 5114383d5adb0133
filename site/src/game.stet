// The state of the game, and everything that the player can do to it.
import ./city { City }
import ./courier { Courier }
import ./pacer { Pace, Pacer }

pub type Phase = briefing | playing

pub var city = City(1)
pub var courier = Courier(@city.sky())
pub var phase = Phase.briefing
pub var pacer = Pacer()
pub var is_paused = false

pub live tick = @courier.journey.tick()

// Time slows while there's a step to take, and more for one that the player has been waiting for.
live pace = if @is_paused or @courier.journey.is_complete() {
  Pace.paused
} else if @courier.aim is some(aim) {
  if @courier.mark == aim or @courier.journey.is_due_at(aim) { Pace.careful } else { Pace.passing }
} else {
  Pace.open_sky
}

pub fn start() {
  @courier = Courier(@city.sky())
  @pacer = Pacer()
  @is_paused = false
  @phase = :playing
}

pub fn run_frame(seconds: F64) {
  if @phase != :playing or not @pacer.run(seconds, @pace) { return }
  earlier_aim = @courier.aim
  @courier.wait()
  if earlier_aim is not none and @courier.aim != earlier_aim { @pacer.note_jump_of_highlight() }
}

pub fn step() {
  if @phase != :playing or not @pacer.is_steady() { return }
  if @courier.step() { @pacer.note_step() }
}

pub fn toggle_pause() { @is_paused = not @is_paused }
