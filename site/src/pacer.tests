fn ticks_in(edit pacer: Pacer, seconds: F64, pace: Pace, frames_a_second: F64 = 60.0) -> Int {
  var ticks = 0
  for _ in 0..(seconds * frames_a_second).to_int_clamped() {
    if pacer.run(1.0 / frames_a_second, pace) { ticks += 1 }
  }

  ticks
}

test "the clock keeps the same time on slow and fast screens" {
  var pacer = Pacer()
  expect ticks_in(edit pacer, 10.0, :open_sky, frames_a_second: each(20.0, 60.0, 144.0)) == 59
}

test "a pause stops the ticks, and settles the picture on the tick that the rules are at" {
  var pacer = Pacer()
  _ = ticks_in(edit pacer, 1.05, :open_sky)
  pacer.note_step()
  expect ticks_in(edit pacer, 2.0, :paused) == 0
  expect pacer.lead.abs() < 0.001
}

test "the clock doesn't coast after a skip" {
  var pacer = Pacer()
  while pacer.rate < 39.0 or not pacer.run(0.016, :skipping) { _ = pacer.run(0.016, :skipping) }
  expect ticks_in(edit pacer, 0.2, :careful) == 0
}

expect [16.0, 600_000.0, -1.0].map(gap => F64(frame_time(gap))) == [0.016, 0.1, 0.0]
