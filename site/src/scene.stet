// Where everything is on a canvas at one moment. Between whole ticks, ships glide from one spot of
// their timetable to the next.
import ./fleet
import ./journey { Journey }
import ./lens { Lens }
import ./point { Point }
import ./sky { Deck, Sky }

// `time` is in ticks. `seconds` drives what moves even while the clock is stopped, such as clouds.
pub data Scene { sky: Frozen<Sky>, lens: Lens, time: F64, seconds: F64 = 0.0 }

pub fn Scene.pixel(self, deck: Deck) -> Point { @pixel_at(deck, @time) }

pub fn Scene.pixel_at(self, deck: Deck, time: F64) -> Point {
  in_lap = time.floor_mod(F64(@sky.tracks[deck].size))
  tick = in_lap.floor().to_int_clamped(0, 1_000_000)
  (from, to) = (Point.at(@sky.spot(deck, tick)), Point.at(@sky.spot(deck, tick + 1)))
  @lens.show(from.toward(to, in_lap - F64(tick)))
}

// An oval round a deck. It lies along a ship, so that it's plain which one is meant in a crowd.
// The length and the girth are from its middle to its edge, in pixels.
pub data Outline { middle: Point, length: F64, girth: F64, angle: F64 }

// The highlight's line is this many pixels thick, with its dark edges.
pub const outline_width = 6.0

pub fn Scene.outline(self, deck: Deck, margin: F64 = 0.0) -> Outline {
  (length, girth, angle) = if fleet.is_ship(deck) {
    (44.0, 22.0, @heading(deck))
  } else {
    (32.0, 32.0, 0.0)
  }

  size = @lens.sprite_scale()
  Outline {
    middle: @pixel(deck),
    length: (length + margin) * size,
    girth: (girth + margin) * size,
    angle,
  }
}

// Whether a point is inside the outline, or on its line.
fn Outline.holds(self, point: Point) -> Bool {
  offset = (point - @middle).turned(-@angle)
  edge = outline_width / 2.0
  (offset.x / (@length + edge)).hypot(offset.y / (@girth + edge)) <= 1.0
}

// The deck that a pointer is on. Decks in reach often overlap, so all that's within the highlighted
// one's outline is its own. Elsewhere it's the nearest deck, if any is close enough.
pub fn Scene.deck_under(self, pointer: Point, aim: Deck?) -> Deck? {
  if aim is some(aimed) and @outline(aimed).holds(pointer) { return aimed }
  var nearest: Deck? = none, gap = max(36.0 * @lens.sprite_scale(), 24.0)
  for deck in 0..@sky.tracks.size {
    distance = @pixel(deck).distance_to(pointer)
    if distance < gap { (nearest, gap) = (deck, distance) }
  }

  nearest
}

// The decks that a journey is between at this time, and how far across it is. While it's riding,
// and after its end, the two are the same.
pub fn Scene.crossing(self, journey: Journey) -> (Deck, Deck, F64) {
  tick = @time.floor().to_int_clamped(0, journey.tick())
  (from, to) = (journey.decks[tick], journey.decks[min(tick + 1, journey.tick())])
  (from, to, if from == to { 0.0 } else { max(@time - F64(tick), 0.0) })
}

pub fn Scene.heading(self, ship: Deck) -> F64 {
  (@pixel_at(ship, @time + 3.0) - @pixel_at(ship, @time - 3.0)).angle()
}

// The line that a deck follows from one time to another, with a point for every other tick.
pub fn Scene.course(self, deck: Deck, from: F64, to: F64) -> List<Point> {
  count = ((to - from) / 2.0).ceil().to_int_clamped(1, 100_000)
  List.filled_by(count + 1, index => @pixel_at(deck, min(from + 2.0 * F64(index), to)))
}

pub fn Scene.whole_loop(self, ship: Deck) -> List<Point> {
  @course(ship, 0.0, F64(@sky.tracks[ship].size))
}
