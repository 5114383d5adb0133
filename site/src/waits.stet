// For a moment after something has changed, a press was probably meant for what was there before.
// So each such change starts a wait. The table says what starts each, how long it lasts and what it
// blocks, and the rest of the game only asks `Waits.blocks`.
import ./pacer { FrameTime }

pub type Act =
  // A step, however it's asked for. A press on the outlined deck doesn't mark it instead.
  | step
  // The end of a tick, which would cost the player the steps that are blocked.
  | tick
  // A step by a pointer that goes down on the big button now, however long it's held.
  | hold_button
  // Any press on the map or on a row of the list, even to mark.
  | map_or_row
  // Enter, Space and Escape, stopping a skip with the big button, and changing the plan. These are
  // never blocked inside the help, or on the results.
  | other_press
  // A step by a press on the new deck or its row, unless that's marked. The press marks it instead.
  | step_to_newcomer
  // Ending a pause. P and its button mean Pause instead.
  | resume

pub table Wait | seconds: F64 | blocked: List<Act> {
  // A skip has ended by itself, or the outline has jumped by itself from one deck to another.
  surprise     | 0.15         | [:step, :tick]
  // A press has started the round, brought it back, stopped a skip or closed the planner.
  press        | 0.3          | [:step, :tick, :hold_button]
  // The courier has stepped.
  step         | 0.3          | [:step, :tick, :hold_button, :map_or_row]
  // The help has closed.
  help         | 0.3          | [:step, :tick, :hold_button, :map_or_row, :other_press]
  // The clock has given an unmarked deck the outline, when no deck had it.
  newcomer     | 0.3          | [:step_to_newcomer]
  // A skip has ended by itself.
  late_pause   | 0.3          | [:resume]
}

// The first four waits share the timer `steadying`, so only the latest of them is running.
pub type Waits {
  pub readonly steadying: Timer = Timer.ended(:surprise),
  pub readonly newcomer: Timer = Timer.ended(:newcomer),
  pub readonly late_pause: Timer = Timer.ended(:late_pause),
}
  claim @steadying.wait is :surprise | :press | :step | :help and 0.0 <= @steadying.clock <= 0.3
  claim @newcomer.wait == :newcomer and @late_pause.wait == :late_pause

pub fn Waits.new() -> Waits {
  claim result.is_steady() and not (result.newcomer.is_running() or result.late_pause.is_running())

  Waits {}
}

pub fn Waits.blocks(self, act: Act) -> Bool {
  claim result == match act {
    :step | :tick => not @is_steady()
    :hold_button => @cause() is some(:press | :step | :help)
    :map_or_row => @cause() is some(:step | :help)
    :other_press => @cause() == :help
    :step_to_newcomer => @newcomer.is_running()
    :resume => @late_pause.is_running()
  }

  @steadying.blocks(act) or @newcomer.blocks(act) or @late_pause.blocks(act)
}

pub fn Waits.start(edit self, wait: Wait) {
  claim identical(@newcomer, if wait == :newcomer { Timer(wait) } else { old @newcomer })
  claim identical(@late_pause, if wait == :late_pause { Timer(wait) } else { old @late_pause })
  claim match wait {
    :surprise => @seconds_unsteady() == 0.15 and @cause() == :surprise
    :press => @seconds_unsteady() == 0.3
      and @cause() == if old @cause() is some(:step | :help) { old @cause() } else { some(wait) }
    :step | :help => @seconds_unsteady() == 0.3 and @cause() == wait
    :newcomer | :late_pause => identical(@steadying, old @steadying)
  }

  match wait {
    :newcomer => @newcomer = Timer(wait)
    :late_pause => @late_pause = Timer(wait)
    // A press doesn't cut short a wait that blocks more. It starts that one afresh.
    :press if @blocks(:map_or_row) => @steadying = Timer(@steadying.wait)
    else => @steadying = Timer(wait)
  }
}

// Waits run in a pause too. Behind the help, those that block a tick stand still, as the ticks do.
pub fn Waits.run(edit self, seconds: FrameTime, is_menu_open: Bool) {
  spec left = old @seconds_unsteady()
  claim @seconds_unsteady()
    == if is_menu_open { left } else if seconds >= left { 0.0 } else { left - seconds }
  claim @steadying.wait == old @steadying.wait
  claim identical(@newcomer, (old @newcomer).after(seconds))
  claim identical(@late_pause, (old @late_pause).after(seconds))

  if not is_menu_open { @steadying = @steadying.after(seconds) }
  @newcomer = @newcomer.after(seconds)
  @late_pause = @late_pause.after(seconds)
}

// The claims speak of the waits in these words, so that they don't depend on the table.
pub spec fn Waits.seconds_unsteady(self) -> F64 { @steadying.clock }

pub spec fn Waits.is_steady(self) -> Bool { @seconds_unsteady() == 0.0 }

pub spec fn Waits.cause(self) -> Wait? {
  if @is_steady() { none } else { @steadying.wait }
}

// `clock` runs down by the wait's seconds, to `end_of(wait)`.
pub data Timer { wait: Wait, clock: F64 }

// This only settles how the seconds are rounded. At 60 frames a second, 0.3 seconds are 19 frames
// when they're counted down to zero, and 18 when they're counted down from it.
fn end_of(wait: Wait) -> F64 {
  claim result == if wait == :newcomer or wait == :late_pause { -0.3 } else { 0.0 }

  if wait is :newcomer | :late_pause { -wait.seconds } else { 0.0 }
}

pub fn Timer.new(wait: Wait) -> Timer {
  claim result.wait == wait and result.is_running()
  claim result.clock - end_of(wait) == if wait == :surprise { 0.15 } else { 0.3 }

  Timer { wait, clock: end_of(wait) + wait.seconds }
}

fn Timer.ended(wait: Wait) -> Timer { Timer { wait, clock: end_of(wait) } }

pub fn Timer.after(self, seconds: FrameTime) -> Timer {
  claim result.wait == @wait
  claim identical(result.clock, max(@clock - seconds, end_of(@wait)))

  Timer { wait: @wait, clock: max(@clock - seconds, end_of(@wait)) }
}

pub fn Timer.is_running(self) -> Bool { @clock > end_of(@wait) }

fn Timer.blocks(self, act: Act) -> Bool { @is_running() and @wait.blocked.has(act) }
