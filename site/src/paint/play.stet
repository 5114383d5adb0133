// The picture of a round that's being played or planned.
import browser
import math { tau }
import ../connection { Connection }
import ../fleet { Tower }
import ../journey { Journey }
import ../legs { Leg, legs_of }
import ../point { Point }
import ../scene { Scene, outline_width }
import ../sky { Deck, reach }
import ./markers {
  paint_addresses, paint_courier, paint_label, paint_names, paint_sparks, paint_tower_names, under,
}
import ./pen { Pen, cream, disc, faded, line, night, ring }
import ./ships { paint_ship }
import ./towers { paint_tower }
import ./traffic
import ./trail { paint_legs }

const highlight: Literal = "#ffffff"
const ghost_blue: Literal = "#bfe6ff"
const hop_seconds = 0.3

pub fn paint_briefing(pen: Pen, scene: Scene, journey: Journey) {
  traffic.paint_clouds(pen, scene)
  traffic.paint_loops(pen, scene, 0.3)
  traffic.paint_towers(pen, scene)
  traffic.paint_ships(pen, scene)
  paint_addresses(pen, scene, journey)
  depot = scene.pixel(scene.sky.depot)
  paint_courier(pen, scene, depot, depot, 1.0)
  paint_label(pen, scene, "You start here", under(scene, scene.sky.depot), cream)
}

// `aim` is the deck that a press would step to, and `previewed` those whose loops are to be shown.
pub data Cues {
  aim: Deck?,
  previewed: List<Deck>,
  connections: List<Connection>,
  planned_path: List<Leg>,
  ghost: Journey?,
  since_step: F64,
}

pub fn paint_play(pen: Pen, scene: Scene, journey: Journey, cues: Cues) {
  traffic.paint_clouds(pen, scene)
  traffic.paint_loops(pen, scene, 0.24)
  faded(pen, 0.3, () => paint_legs(pen, scene, cues.planned_path))
  for deck in cues.previewed { paint_way_ahead(pen, scene, deck, is_dashed: true) }
  paint_way_ahead(pen, scene, journey.deck(), is_dashed: false)
  traffic.paint_towers(pen, scene)
  paint_other_tower_names(pen, scene)
  paint_meeting_places(pen, scene, journey, cues)
  traffic.paint_ships(pen, scene)
  paint_addresses(pen, scene, journey)
  if cues.ghost is some(ghost) { paint_ghost(pen, scene, ghost) }
  paint_transfer(pen, scene, journey.deck(), cues)
  paint_player(pen, scene, journey, cues.since_step)
}

// `ahead` is the journey as the plan would leave it. Decks that aren't offered are dimmed.
pub fn paint_look_ahead(
  pen: Pen,
  scene: Scene,
  ahead: Journey,
  path: [Leg],
  offered: [Deck],
  hovered: Deck?,
) {
  (own, here) = (ahead.deck(), scene.pixel(ahead.deck()))
  previewed = offered.filter(deck => hovered == deck)
  opacities = List.filled_by(fleet.deck_count, deck => if deck == own or offered.has(deck) {
    1.0
  } else {
    0.35
  })

  traffic.paint_loops(pen, scene, 0.16)
  for deck in previewed { paint_way_ahead(pen, scene, deck, is_dashed: true) }
  if not offered.is_empty() {
    faded(pen, 0.6, () => paint_way_ahead(pen, scene, own, is_dashed: true))
  }

  paint_legs(pen, scene, path)
  for tower in Tower.all {
    faded(pen, opacities[Int(tower)], () => paint_tower(pen, scene, tower))
  }

  paint_other_tower_names(pen, scene)
  for ship in fleet.ships {
    faded(pen, opacities[ship], () => paint_ship(pen, scene, ship))
  }

  paint_addresses(pen, scene, ahead)
  paint_names(pen, scene, previewed + [own], here, deck => fleet.color_of(deck))
  paint_courier(pen, scene, here, here, 1.0)
}

// A small map has room only for the addresses' names.
fn paint_other_tower_names(pen: Pen, scene: Scene) {
  if scene.lens.scale() <= 0.4 { return }
  others = Tower.all.filter(tower => not scene.sky.addresses.has(Int(tower)))
  paint_tower_names(pen, scene, others, "#b9b6d3")
}

fn paint_player(pen: Pen, scene: Scene, journey: Journey, since_step: F64) {
  legs = legs_of(journey)
  (previous, current) = (legs[max(legs.size, 2) - 2], legs[legs.size - 1])
  here = scene.pixel(current.deck)
  if current.is_delivery(journey) { paint_sparks(pen, scene, here, age: since_step) }
  paint_courier(pen, scene, scene.pixel(previous.deck), here, min(since_step / hop_seconds, 1.0))
}

fn paint_ghost(pen: Pen, scene: Scene, ghost: Journey) {
  (from, to, hop) = scene.crossing(ghost)
  (start, end) = (scene.pixel(from), scene.pixel(to))
  faded(pen, 0.6, () => paint_courier(pen, scene, start, end, hop))
  above = start.toward(end, hop) - Point { y: 36.0 * scene.lens.sprite_scale() + 16.0 }
  paint_label(pen, scene, "Ghost", above, ghost_blue)
}

// The ships that matter now are painted again, so that they're on top of any crowd.
fn paint_transfer(pen: Pen, scene: Scene, own: Deck, cues: Cues) {
  here = scene.pixel(own)
  paint_reach(pen, scene, here)
  for deck in cues.previewed + [own] {
    if fleet.is_ship(deck) { paint_ship(pen, scene, deck) }
  }

  for deck in cues.previewed {
    if cues.aim == deck or deck == own { continue }
    paint_outline(pen, scene, deck, fleet.color_of(deck), width: 1.5)
  }

  if cues.aim is some(aim) {
    paint_gangway(pen, here, scene.pixel(aim), scene.lens.sprite_scale())
    paint_aim(pen, scene, aim)
  }

  // The outlined deck is the last to be previewed, and its name has the first choice of place.
  var named = List<Deck>()
  for deck in reverse cues.previewed {
    if deck != own and not named.has(deck) { named.push(deck) }
  }

  paint_names(pen, scene, named, here, deck => if cues.aim == deck {
    highlight
  } else {
    fleet.color_of(deck)
  })
}

// A bead on the courier's loop at each place where something will come alongside.
fn paint_meeting_places(pen: Pen, scene: Scene, journey: Journey, cues: Cues) {
  if not fleet.is_ship(journey.deck()) { return }
  for connection in cues.connections {
    if connection.opens <= journey.tick() { continue }
    place = scene.pixel_at(journey.deck(), F64(connection.opens))
    radius =
      (if cues.previewed.has(connection.deck) { 11.0 } else { 6.5 }) * scene.lens.sprite_scale()
    disc(pen, place, radius + 2.0, night)
    disc(pen, place, radius, fleet.color_of(connection.deck))
  }
}

// A ship's loop, which is boldest where the ship goes next.
fn paint_way_ahead(pen: Pen, scene: Scene, deck: Deck, is_dashed: Bool) {
  if not fleet.is_ship(deck) { return }
  third = F64(scene.sky.tracks[deck].size) / 3.0
  for part, opacity in [0.95, 0.7, 0.45] {
    from = scene.time + third * F64(part)
    faded(pen, opacity, () => {
      pen.line_cap = :butt
      if is_dashed { pen.set_line_dash([7.0, 6.0]) }
      width = (if is_dashed { 3.0 } else { 4.5 }) - F64(part) * 0.6
      line(pen, scene.course(deck, from, from + third), fleet.color_of(deck), width)
    })
  }
}

// A deck is in reach when its middle is inside this circle.
fn paint_reach(pen: Pen, scene: Scene, here: Point) {
  radius = F64(reach) * scene.lens.scale()
  disc(pen, here, radius, "rgb(255 246 226 / 0.1)")
  ring(pen, here, radius, "rgb(255 246 226 / 0.55)", 1.2)
}

fn paint_aim(pen: Pen, scene: Scene, aim: Deck) {
  paint_outline(pen, scene, aim, night, width: outline_width)
  paint_outline(pen, scene, aim, highlight, width: 3.5)
  pulse = (scene.seconds * 1.6).floor_mod(1.0)
  faded(pen, 1.0 - pulse, () => {
    paint_outline(pen, scene, aim, highlight, width: 2.0, margin: 16.0 * pulse)
  })
}

fn paint_outline(pen: Pen, scene: Scene, deck: Deck, color: Str, width: F64, margin: F64 = 0.0) {
  oval = scene.outline(deck, margin: margin)
  pen.stroke_style = color
  pen.line_width = width
  pen.begin_path()
  pen.ellipse(oval.middle.x, oval.middle.y, oval.length, oval.girth, oval.angle, 0, tau)
  pen.stroke()
}

fn paint_gangway(pen: Pen, here: Point, there: Point, size: F64) {
  pen.save()
  pen.line_cap = :butt
  line(pen, [here, there], "#4a2d1a", 11.0 * size)
  pen.set_line_dash([4.0 * size, 1.5 * size])
  line(pen, [here, there], "#f5d9a0", 8.0 * size)
  pen.restore()
}
