fn ticks_in(edit pacer: Pacer, seconds: F64, pace: Pace, frames_a_second: F64 = 60.0) -> Int {
  var ticks = 0
  for _ in 0..(seconds * frames_a_second).to_int_clamped() {
    if pacer.run(1.0 / frames_a_second, pace) { ticks += 1 }
  }

  ticks
}

test "the clock keeps the same time on slow and fast screens" {
  var pacer = Pacer()
  expect ticks_in(edit pacer, 10.0, :open_sky, frames_a_second: each(20.0, 60.0, 144.0)) == 59
}

test "a pause stops the ticks, and settles the picture on the tick that the rules are at" {
  var pacer = Pacer()
  _ = ticks_in(edit pacer, 1.05, :open_sky)
  pacer.note_step()
  expect ticks_in(edit pacer, 2.0, :paused) == 0
  expect pacer.lead.abs() < 0.001 and pacer.is_steady()
}

test "the clock doesn't coast after a skip" {
  var pacer = Pacer()
  while pacer.rate < 39.0 or not pacer.run(0.016, :skipping) { _ = pacer.run(0.016, :skipping) }
  expect ticks_in(edit pacer, 0.2, :careful) == 0
}

test "no tick goes by while presses are ignored" (pace: Pace, is_step: Bool) {
  var pacer = Pacer()
  while not pacer.run(0.016, :skipping) {}
  if is_step { pacer.note_step() } else { pacer.note_surprise() }
  expect not pacer.is_steady()
  while not pacer.is_steady() { expect not pacer.run(0.1, pace) }
}

type Milliseconds = Int where 0 <= it <= 100
type Happening = frame(Milliseconds, Pace) | step | press | surprise | end_of_skip

// The README's times are counted down here in whole milliseconds. The pacer's floats may fall on
// either side when exactly none are left, so that one moment isn't judged.
test "presses are ignored for just as long as the rules say" (happenings: List<Happening>) {
  var pacer = Pacer(), left = -1
  for happening in happenings {
    match happening {
      :frame(length, pace) => {
        is_due = pacer.run(F64(length) / 1000.0, pace)
        expect not (is_due and left > 0)
        left -= length
      }
      :step => {
        pacer.note_step()
        left = 300
      }
      :press => {
        pacer.note_press()
        left = 300
      }
      :surprise => {
        pacer.note_surprise()
        left = 150
      }
      :end_of_skip => pacer.note_end_of_skip()
    }

    if left != 0 { expect pacer.is_steady() == (left < 0) }
  }
}

expect [16.0, 600_000.0, -1.0].map(gap => F64(frame_time(gap))) == [0.016, 0.1, 0.0]
