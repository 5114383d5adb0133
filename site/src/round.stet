// One round in one city, and everything that the player or the clock can do to it.
import ./board
import ./city { City }
import ./courier { Courier }
import ./pacer { FrameTime, Pace, Pacer }
import ./sky { Deck, Tick }

pub type Phase = briefing | playing | finished

pub type Round {
  pub readonly city: City,
  pub readonly courier: Courier,
  pub readonly phase: Phase,
  pub readonly pacer: Pacer = Pacer(),
  pub readonly is_paused: Bool = false,
  pub readonly is_menu_open: Bool = false,
  pub readonly skip_until: Tick? = none,
}

pub fn Round.new(take city: City, is_started: Bool) -> Round {
  Round { courier: Courier(city.sky()), city, phase: if is_started { :playing } else { :briefing } }
}

pub fn Round.tick(self) -> Tick { @courier.journey.tick() }

pub fn Round.is_delivered(self) -> Bool { @courier.journey.is_complete() }

pub fn Round.is_skipping(self) -> Bool { @skip_until is not none }

// The highlighted deck. Ships flash by too fast to choose from during a skip, so there's none then.
pub fn Round.aim(self) -> Deck? {
  if @is_skipping() { none } else { @courier.aim }
}

pub fn Round.is_under_way(self) -> Bool {
  @phase == :playing and not @is_menu_open and not @is_delivered()
}

// Time slows while there's a step to take, and more for one that the player has been waiting for.
// A skip works during a pause too, which lets the game be played in turns.
fn Round.pace(self) -> Pace {
  if @is_skipping() { return :skipping }
  if @is_paused or @is_delivered() { return :paused }
  aim = @aim() else return :open_sky
  if board.is_awaited(@courier, aim) { :careful } else { :passing }
}

pub fn Round.run_frame(edit self, seconds: FrameTime) {
  pace = @pace()
  if @phase != :playing or @is_menu_open or not @pacer.run(seconds, pace) { return }
  earlier_aim = @aim()
  @courier.wait()
  if @skip_until == @courier.journey.tick() {
    @skip_until = none
    @pacer.note_end_of_skip()
  }

  if earlier_aim is not none and @courier.aim is not none and @courier.aim != earlier_aim {
    @pacer.note_jump_of_highlight()
  }
}

// The press of Space, the big button or the highlighted deck. Returns whether it took a step.
pub fn Round.press(edit self) -> Bool {
  if @is_skipping() {
    @stop_skipping()
    return false
  }

  if not @is_under_way() or not @pacer.is_steady() or not @courier.step() { return false }
  @pacer.note_step()
  true
}

pub fn Round.set_mark(edit self, mark: Deck?) {
  @stop_skipping()
  @courier.set_mark(mark)
}

pub fn Round.skip(edit self) {
  if @is_under_way() and board.skip_stop(@courier) is some(stop) { @skip_until = stop.opens }
}

fn Round.stop_skipping(edit self) {
  if not @is_skipping() { return }
  @skip_until = none
  @pacer.note_end_of_skip()
}

pub fn Round.toggle_pause(edit self) {
  @stop_skipping()
  @is_paused = not @is_paused
}

pub fn Round.set_menu_open(edit self, is_open: Bool) { @is_menu_open = is_open }

pub fn Round.show_results(edit self) {
  if @is_delivered() { @phase = :finished }
}
