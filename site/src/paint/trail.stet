// The picture of a finished journey, replayed as far as the scene's time.
import browser
import ../fleet
import ../journey { Journey }
import ../legs { Leg, legs_of }
import ../scene { Scene }
import ./markers { paint_addresses, paint_courier }
import ./pen { Pen, box, cream, disc, faded, line, night, placed, shape }
import ./ships { paint_ship }
import ./traffic

// A trail has an arrowhead for each this many ticks.
const arrow_spacing = 18

pub fn paint_trail(pen: Pen, scene: Scene, journey: Journey) {
  box(pen, 0.0, 0.0, scene.lens.width, scene.lens.height, "rgb(18 21 43 / 0.3)")
  traffic.paint_towers(pen, scene)
  legs = legs_of(journey)
  faded(pen, 0.3, () => {
    for leg in legs { paint_ride(pen, scene, leg, until: F64(leg.last)) }
  })

  paint_legs(pen, scene, legs.filter(leg => F64(leg.first) <= scene.time), until: scene.time)
  paint_addresses(pen, scene, journey)
  paint_traveler(pen, scene, journey)
}

pub fn paint_legs(pen: Pen, scene: Scene, legs: [Leg], until: F64 = F64.infinity()) {
  for leg in legs {
    paint_ride(pen, scene, leg, until: min(F64(leg.last), until))
  }

  for index in 1..legs.size { paint_step(pen, scene, legs[index - 1], legs[index]) }
}

fn paint_ride(pen: Pen, scene: Scene, leg: Leg, until: F64) {
  if not fleet.is_ship(leg.deck) { return }
  (course, color) = (scene.course(leg.deck, F64(leg.first), until), fleet.color_of(leg.deck))
  size = scene.lens.sprite_scale()
  line(pen, course, night, 13.0 * size)
  line(pen, course, color, 7.5 * size)
  for tick in leg.first + arrow_spacing / 2..leg.last by arrow_spacing {
    if F64(tick) > until { break }
    then = Scene { ..scene, time: F64(tick) }
    placed(pen, then.pixel(leg.deck), size, angle: then.heading(leg.deck), () => {
      shape(pen, [(14.0, 0.0), (-10.0, 13.0), (-10.0, -13.0)], color)
    })
  }
}

fn paint_step(pen: Pen, scene: Scene, from: Leg, to: Leg) {
  ends = [scene.pixel_at(from.deck, F64(from.last)), scene.pixel_at(to.deck, F64(to.first))]
  size = scene.lens.sprite_scale()
  line(pen, ends, cream, 4.0 * size)
  for end in ends {
    disc(pen, end, 8.5 * size, night)
    disc(pen, end, 6.0 * size, cream)
  }
}

fn paint_traveler(pen: Pen, scene: Scene, journey: Journey) {
  (from, to, hop) = scene.crossing(journey)
  for deck in [from, to] {
    if fleet.is_ship(deck) { paint_ship(pen, scene, deck) }
  }

  paint_courier(pen, scene, scene.pixel(from), scene.pixel(to), hop)
}
