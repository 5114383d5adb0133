import ./city { CityNumber }
import ./pacer

// The claims would hold of a clock that never moved, so these see that the round is finished.
test "the earliest journey is played to its end, on any screen" (number: CityNumber) {
  frames_a_second = each(10, 60, 144)
  frames = List.filled(200 * frames_a_second, FrameTime(1.0 / F64(frames_a_second)))
  round = play(City(number), frames)
  expect round.courier.journey.decks == round.city.best.decks
}

type Stutter = List<u8> where 1 <= it.size <= 8

test "and when the frames come unevenly" (number: CityNumber, stutter: Stutter) {
  // Each run of frames ends with one of a tenth of a second, so that time does pass.
  gaps = stutter.map(gap => pacer.frame_time(F64(gap))) + [FrameTime(0.1)]
  round = play(City(number), List.filled_by(2000 * gaps.size, frame => gaps[frame % gaps.size]))
  expect round.courier.journey.decks == round.city.best.decks
}
