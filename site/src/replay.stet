// The clock that the two journeys are replayed by.

// However long the journey was, its replay takes this many seconds.
const replay_seconds = 12.0

pub var time = 0.0
pub var is_playing = false
var length = 0.0

pub live tick = @time.floor().to_int_clamped()

// The finished drawings are shown first, since they're what the player has come to see.
pub fn load(ticks: Int) {
  @length = F64(ticks)
  seek(ticks)
}

pub fn seek(to: Int) {
  @is_playing = false
  @time = F64(to)
}

pub fn toggle() {
  if @time >= @length { @time = 0.0 }
  @is_playing = not @is_playing
}

task play {
  run while @is_playing

  var last_frame = await Window.next_frame()
  while @time < @length {
    now = await Window.next_frame()
    seconds = min(now - last_frame, 100.0) / 1000.0
    last_frame = now
    @time = min(@time + seconds * @length / replay_seconds, @length)
  }

  @is_playing = false
}
