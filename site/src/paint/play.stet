// The picture of a round that's being played.
import browser
import math { tau }
import ../courier { Courier }
import ../fleet { Tower }
import ../point { Point }
import ../scene { Scene }
import ../sky { Deck, reach }
import ./markers { paint_addresses, paint_courier, paint_label, paint_tower_names }
import ./pen { Pen, cream, disc, faded, line, night, ring }
import ./ships { paint_ship }
import ./traffic

const highlight: Literal = "#ffffff"

pub fn paint_briefing(pen: Pen, scene: Scene, courier: Courier) {
  traffic.paint_clouds(pen, scene)
  traffic.paint_loops(pen, scene, 0.3)
  traffic.paint_towers(pen, scene)
  traffic.paint_ships(pen, scene)
  paint_addresses(pen, scene, courier.journey)
  depot = scene.pixel(scene.sky.depot)
  paint_courier(pen, scene, depot, depot, 1.0)
  paint_label(
    pen,
    scene,
    "You start here",
    depot + Point { y: 66.0 * scene.lens.sprite_scale() + 5.0 },
    cream,
  )
}

pub fn paint_play(pen: Pen, scene: Scene, courier: Courier, hop: F64) {
  journey = courier.journey
  here = scene.pixel(journey.deck())
  traffic.paint_clouds(pen, scene)
  traffic.paint_loops(pen, scene, 0.24)
  if courier.aim is some(aim) { paint_way_ahead(pen, scene, aim, is_dashed: true) }
  paint_way_ahead(pen, scene, journey.deck(), is_dashed: false)
  traffic.paint_towers(pen, scene)
  others = Tower.all.filter(tower => not journey.sky.addresses.has(Int(tower)))
  paint_tower_names(pen, scene, others, "#b9b6d3")
  traffic.paint_ships(pen, scene)
  paint_addresses(pen, scene, journey)
  paint_reach(pen, scene, here)
  for deck in [courier.aim, journey.deck()] {
    if deck is some(ship) and fleet.is_ship(ship) { paint_ship(pen, scene, ship) }
  }

  if courier.aim is some(aim) {
    paint_gangway(pen, here, scene.pixel(aim), scene.lens.sprite_scale())
    paint_aim(pen, scene, aim)
    paint_ship_name(pen, scene, aim, away_from: here, color: highlight)
  }

  just_left = journey.decks.last_where(deck => deck != journey.deck()) else journey.deck()
  paint_courier(pen, scene, scene.pixel(just_left), here, hop)
}

// A ship's loop, which is boldest where the ship goes next.
fn paint_way_ahead(pen: Pen, scene: Scene, deck: Deck, is_dashed: Bool) {
  if not fleet.is_ship(deck) { return }
  third = F64(scene.sky.tracks[deck].size) / 3.0
  for part, opacity in [0.95, 0.7, 0.45] {
    from = scene.time + third * F64(part)
    faded(pen, opacity, () => {
      pen.line_cap = :butt
      if is_dashed { pen.set_line_dash([7.0, 6.0]) }
      width = (if is_dashed { 3.0 } else { 4.5 }) - F64(part) * 0.6
      line(pen, scene.course(deck, from, from + third), fleet.color_of(deck), width)
    })
  }
}

// A deck is in reach when its middle is inside this circle.
fn paint_reach(pen: Pen, scene: Scene, here: Point) {
  radius = F64(reach) * scene.lens.scale()
  disc(pen, here, radius, "rgb(255 246 226 / 0.1)")
  ring(pen, here, radius, "rgb(255 246 226 / 0.55)", 1.2)
}

fn paint_aim(pen: Pen, scene: Scene, aim: Deck) {
  paint_outline(pen, scene, aim, night, width: 6.0)
  paint_outline(pen, scene, aim, highlight, width: 3.5)
  pulse = (scene.seconds * 1.6).floor_mod(1.0)
  faded(pen, 1.0 - pulse, () => {
    paint_outline(pen, scene, aim, highlight, width: 2.0, margin: 16.0 * pulse)
  })
}

// An oval that lies along a ship, so that it's plain which one is meant in a crowd.
fn paint_outline(pen: Pen, scene: Scene, deck: Deck, color: Str, width: F64, margin: F64 = 0.0) {
  (middle, size) = (scene.pixel(deck), scene.lens.sprite_scale())
  (length, girth, angle) = if fleet.is_ship(deck) {
    (44.0, 22.0, scene.heading(deck))
  } else {
    (32.0, 32.0, 0.0)
  }

  pen.stroke_style = color
  pen.line_width = width
  pen.begin_path()
  pen.ellipse(middle.x, middle.y, (length + margin) * size, (girth + margin) * size, angle, 0, tau)
  pen.stroke()
}

// Towers already have their names under them.
fn paint_ship_name(pen: Pen, scene: Scene, deck: Deck, away_from: Point, color: Str) {
  if not fleet.is_ship(deck) { return }
  middle = scene.pixel(deck)
  gap = 44.0 * scene.lens.sprite_scale() + 14.0
  at = middle + Point { y: if middle.y > away_from.y { gap } else { -gap } }
  paint_label(pen, scene, fleet.name_of(deck), at, color)
}

fn paint_gangway(pen: Pen, here: Point, there: Point, size: F64) {
  pen.save()
  pen.line_cap = :butt
  line(pen, [here, there], "#4a2d1a", 11.0 * size)
  pen.set_line_dash([4.0 * size, 1.5 * size])
  line(pen, [here, there], "#f5d9a0", 8.0 * size)
  pen.restore()
}
