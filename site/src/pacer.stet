// Turns seconds on the wall into ticks. A journey is scored in ticks, so the clock is free to slow
// down, hurry and stop without changing anyone's score.

pub table Pace | ticks_a_second: F64 {
  paused       | 0.0
  careful      | 2.0
  passing      | 3.4
  open_sky     | 6.0
  skipping     | 40.0
}

pub const hop_seconds = 0.3

// A press this soon after the highlight has jumped, or a skip has ended, was meant for what was
// there before.
const reaction_seconds = 0.15

// A press this soon after another is the second half of a double press.
const double_press_seconds = 0.3

// How long a frame is taken to have lasted, in seconds.
pub type FrameTime = F64 where 0.0 <= it <= 0.1

// A hidden tab gets no frames, so a long gap counts as a short one.
pub fn frame_time(milliseconds: F64) -> FrameTime { (milliseconds / 1000.0).clamp(0.0, 0.1) }

// What presses are being ignored after. Each of these guards against all that the one before does.
pub type Guard = surprise | press | step | help

// The picture is `lead` ticks ahead of the rules, and the next tick comes when that reaches a half.
// Presses are ignored for `steadying` more seconds, because of `cause`.
pub type Pacer {
  pub readonly lead: F64 = 0.0,
  pub readonly since_step: F64 = F64.infinity(),
  pub readonly steadying: F64 = 0.0,
  cause: Guard = :surprise,
  rate: F64 = 0.0,
}
  claim 0.0 <= @steadying <= 0.3

pub fn Pacer.new() -> Pacer {
  claim result.is_steady()

  Pacer {}
}

// Runs for one frame, and returns whether a tick is due. There's never more than one, so every
// tick is painted however slow the frames are.
pub fn Pacer.run(edit self, seconds: FrameTime, pace: Pace) -> Bool {
  // Presses were heeded before the frame that ends a tick, so the player had a chance at its steps.
  claim if result { old @is_steady() and pace != :paused }
  claim @steadying == if seconds >= old @steadying { 0.0 } else { old @steadying - seconds }
  claim if old @is_steady() { @is_steady() }
  claim @cause == old @cause

  was_steady = @is_steady()
  @since_step += seconds
  @steadying = max(@steadying - seconds, 0.0)
  easing = 1.0 - (-8.0 * seconds).exp()

  // The clock gathers speed gently, but brakes at once.
  @rate = min(@rate + (pace.ticks_a_second - @rate) * easing, pace.ticks_a_second)
  if pace == :paused {
    @lead -= @lead * easing
    return false
  }

  // A tick can't end while presses are ignored, or the player would lose its steps.
  @lead = min(@lead + @rate * seconds, if was_steady { 1.0 } else { max(@lead, 0.0) })
  if @lead < 0.5 or not was_steady { return false }
  @lead -= 1.0
  true
}

pub fn Pacer.is_steady(self) -> Bool { @steadying == 0.0 }

pub fn Pacer.guard(self) -> Guard? {
  if @is_steady() { none } else { @cause }
}

// Whether a press on the map or on a row is ignored altogether, and not just as a step.
pub fn Pacer.shuts_map_and_list(self) -> Bool {
  claim if result { not @is_steady() }

  @guard() is some(:step | :help)
}

// A step takes its tick at once, and the picture catches up during the hop.
pub fn Pacer.note_step(edit self) {
  claim @steadying == 0.3 and @guard() == :step

  @lead -= 1.0
  @since_step = 0.0
  @steadying = hop_seconds
  @cause = :step
}

// After a skip the clock starts from rest, to give the player a moment.
pub fn Pacer.note_end_of_skip(edit self) {
  claim identical(@steadying, old @steadying) and @guard() == old @guard()

  @lead = -0.5
  @rate = 0.0
}

// A press has started the round, brought it back, stopped a skip or closed the planner.
// It doesn't cut short a stronger guard.
pub fn Pacer.note_press(edit self) {
  claim @steadying == 0.3
  claim @guard() == if old @shuts_map_and_list() { old @guard() } else { some(Guard.press) }

  if not @shuts_map_and_list() { @cause = :press }
  @steadying = double_press_seconds
}

pub fn Pacer.note_help_closed(edit self) {
  claim @steadying == 0.3 and @guard() == :help

  @steadying = double_press_seconds
  @cause = :help
}

// What a press would do has changed, and not by anything that the player did.
pub fn Pacer.note_surprise(edit self) {
  claim @steadying == 0.15 and @guard() == :surprise

  @steadying = reaction_seconds
  @cause = :surprise
}
