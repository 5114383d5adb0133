import ./pacer { Pace, Pacer }

// Runs a frame as a round does, and returns whether a tick is due.
fn run_frame(edit waits: Waits, edit pacer: Pacer, seconds: FrameTime, pace: Pace) -> Bool {
  is_held = waits.blocks(:tick)
  waits.run(seconds, is_menu_open: false)
  pacer.run(seconds, pace, is_held: is_held)
}

test "no tick goes by while presses are ignored, and that ends even in a pause" (
  pace: Pace,
  is_step: Bool,
) {
  var waits = Waits(), pacer = Pacer()
  while not pacer.run(0.016, :skipping) {}
  if is_step { pacer.note_step() }
  waits.start(if is_step { :step } else { :surprise })
  expect waits.blocks(:step)
  while waits.blocks(:step) { expect not run_frame(edit waits, edit pacer, 0.1, pace) }
}

type Milliseconds = Int where 0 <= it <= 100
type Happening = frame(Milliseconds, Pace) | start(Wait) | end_of_skip

// The README's times are counted down here in whole milliseconds. The timers' floats may fall on
// either side when exactly none are left, so that one moment isn't judged.
test "each wait lasts for just as long as the rules say" (happenings: List<Happening>) {
  var waits = Waits(), pacer = Pacer(), no_step = -1, no_newcomer = -1, no_resume = -1
  for happening in happenings {
    match happening {
      :frame(length, pace) => {
        is_due = run_frame(edit waits, edit pacer, F64(length) / 1000.0, pace)
        expect not (is_due and no_step > 0)
        no_step -= length
        no_newcomer -= length
        no_resume -= length
      }
      :start(wait) => {
        waits.start(wait)
        if wait == :step { pacer.note_step() }
        match wait {
          :surprise => no_step = 150
          :press | :step | :help => no_step = 300
          :newcomer => no_newcomer = 300
          :late_pause => no_resume = 300
        }
      }
      :end_of_skip => pacer.note_end_of_skip()
    }

    if no_step != 0 { expect waits.blocks(:step) == (no_step > 0) }
    if no_newcomer != 0 { expect waits.blocks(:step_to_newcomer) == (no_newcomer > 0) }
    if no_resume != 0 { expect waits.blocks(:resume) == (no_resume > 0) }
  }
}

test "at 60 frames a second, each wait of 0.3 seconds is rounded as it always was" {
  (wait, frames) = each((Wait.step, 19), (Wait.newcomer, 18), (Wait.late_pause, 18))
  var timer = Timer(wait)
  for _ in 0..frames {
    expect timer.is_running()
    timer = timer.after(1.0 / 60.0)
  }

  expect not timer.is_running()
}
