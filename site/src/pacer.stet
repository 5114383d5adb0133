// Turns seconds on the wall into ticks. A journey is scored in ticks, so the clock is free to slow
// down, hurry and stop without changing anyone's score. It's also held back during most of the
// waits after a press, which are all in waits.stet.

pub table Pace | ticks_a_second: F64 {
  paused       | 0.0
  careful      | 2.0
  passing      | 3.4
  open_sky     | 6.0
  skipping     | 40.0
}

// How long a frame is taken to have lasted, in seconds.
pub type FrameTime = F64 where 0.0 <= it <= 0.1

// A hidden tab gets no frames, so a long gap counts as a short one.
pub fn frame_time(milliseconds: F64) -> FrameTime { (milliseconds / 1000.0).clamp(0.0, 0.1) }

// The picture is `lead` ticks ahead of the rules, and the next tick comes when that reaches a half.
pub type Pacer {
  pub readonly lead: F64 = 0.0,
  pub readonly since_step: F64 = F64.infinity(),
  rate: F64 = 0.0,
}

pub fn Pacer.new() -> Pacer { Pacer {} }

// Runs for one frame, and returns whether a tick is due. There's never more than one, so every
// tick is painted however slow the frames are. While it's held, the picture goes no further than
// the tick that the rules are at.
pub fn Pacer.run(edit self, seconds: FrameTime, pace: Pace, is_held: Bool = false) -> Bool {
  claim if result { not is_held and pace != :paused }

  @since_step += seconds
  easing = 1.0 - (-8.0 * seconds).exp()

  // The clock gathers speed gently, but brakes at once.
  @rate = min(@rate + (pace.ticks_a_second - @rate) * easing, pace.ticks_a_second)
  if pace == :paused {
    @lead -= @lead * easing
    return false
  }

  @lead = min(@lead + @rate * seconds, if is_held { max(@lead, 0.0) } else { 1.0 })
  if @lead < 0.5 or is_held { return false }
  @lead -= 1.0
  true
}

// A step takes its tick at once, and the picture catches up during the hop.
pub fn Pacer.note_step(edit self) {
  @lead -= 1.0
  @since_step = 0.0
}

// After a skip the clock starts from rest, to give the player a moment.
pub fn Pacer.note_end_of_skip(edit self) {
  @lead = -0.5
  @rate = 0.0
}
