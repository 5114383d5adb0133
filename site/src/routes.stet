// Lays out the towers, and the loops that the ships fly between them.
import math { tau }
import random { Rng }
import ./point { Point }
import ./sky { Spot }

pub const map_width = 1500.0
pub const map_height = 1000.0

// A loop passes this far from the tower that it serves, which is well within reach.
const mooring_gap = 46.0

// A loop is drawn through this many points before it's cut into ticks.
const outline_size = 160

pub fn between(edit rng: Rng, low: F64, high: F64) -> F64 { low + (high - low) * rng.float() }

// Each tower goes at whichever of a few random places is furthest from the others.
pub fn place_towers(edit rng: Rng, count: Size) -> List<Point> {
  var towers = List<Point>()
  for _ in 0..count {
    var choices = List<Point>()
    for _ in 0..14 {
      x = between(edit rng, 130.0, map_width - 130.0)
      choices.push(Point { x, y: between(edit rng, 130.0, map_height - 140.0) })
    }

    towers.push(choices.max_by(choice => gap_to_nearest(choice, towers)) else never)
  }

  towers
}

pub fn gap_to_nearest(point: Point, others: [Point]) -> F64 {
  var gap = F64.infinity()
  for other in others { gap = min(gap, point.distance_to(other)) }
  gap
}

// One lap of a loop that serves this tower, as a spot for each tick. The number of ticks is a
// multiple of the number of ships, so that those can be evenly spaced.
pub fn plan_lap(edit rng: Rng, tower: Point, towers: [Point], ship_count: Size) -> List<Spot> {
  outline = outline_past(edit rng, tower)
  efforts = running_efforts(outline, towers)
  whole = efforts[outline_size]
  paces_a_tick = between(edit rng, 10.0, 14.0)
  tick_count = (whole / paces_a_tick).to_int_clamped(0, 1000) / ship_count * ship_count
  List.filled_by(tick_count, tick => {
    effort = whole * F64(tick) / F64(tick_count)
    index = efforts.partition_point(spent => spent <= effort) - 1
    share = (effort - efforts[index]) / (efforts[index + 1] - efforts[index])
    outline[index].toward(outline[(index + 1) % outline_size], share).nearest_spot()
  })
}

// How far round the loop each of its points is, where a pace near a tower counts for more. That
// makes ships slow down as they pass one.
fn running_efforts(outline: [Point], towers: [Point]) -> List<F64> {
  var efforts: List<F64> = [0.0]
  for index, point in outline {
    nearness = (-(gap_to_nearest(point, towers) / 85.0).powi(2)).exp()
    length = point.distance_to(outline[(index + 1) % outline.size])
    efforts.push(efforts[index] + length * (1.0 + 1.3 * nearness))
  }

  efforts
}

// Tries ever smaller loops until one stays over the map.
fn outline_past(edit rng: Rng, tower: Point) -> List<Point> {
  var size = 1.0
  loop {
    shape = random_oval(edit rng, size)
    side = if rng.chance(0.5) { mooring_gap } else { -mooring_gap }
    shift = tower + Point.polar(shape[0].angle(), side) - shape[0]
    outline = shape.map(point => point + shift)
    if outline.all(is_over_map) { return outline }
    size *= 0.997
  }
}

// A lopsided oval around the origin, which may run either way.
fn random_oval(edit rng: Rng, size: F64) -> List<Point> {
  length = between(edit rng, 300.0, 560.0) * size
  width = between(edit rng, 140.0, 280.0) * size
  bend = between(edit rng, -0.45, 0.45)
  tilt = between(edit rng, 0.0, tau)
  start = between(edit rng, 0.0, tau)
  turn = if rng.chance(0.5) { tau } else { -tau }
  List.filled_by(outline_size, index => {
    angle = start + turn * F64(index) / F64(outline_size)
    across = angle.sin() + bend * (2.0 * angle).cos()
    Point { x: length * angle.cos(), y: width * across }.turned(tilt)
  })
}

fn is_over_map(point: Point) -> Bool {
  40.0 <= point.x <= map_width - 40.0 and 40.0 <= point.y <= map_height - 40.0
}
