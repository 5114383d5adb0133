// What's painted over the sky to tell its story: names, parcels and the courier.
import browser
import math { pi }
import ../fleet { Tower }
import ../journey { Journey }
import ../point { Point }
import ../scene { Scene }
import ../sky { Deck }
import ./pen { Pen, box, cream, disc, glow, gold, line, night, oval, placed, ring, shape }

const mint: Literal = "#8be0b0"
pub const coat: Literal = "#e8362f"

fn label_size(scene: Scene) -> F64 { (17.0 * scene.lens.sprite_scale()).clamp(10.0, 15.0) }

// A name on a dark plate, which is kept inside the canvas.
pub fn paint_label(pen: Pen, scene: Scene, text: Str, at: Point, color: Str) {
  size = label_size(scene)
  pen.font = "600 {size}px system-ui, sans-serif"
  pen.text_align = :center
  pen.text_baseline = :middle
  half = pen.measure_text(text).width / 2.0 + size * 0.5
  x = max(min(at.x, scene.lens.width - half), half)
  y = max(min(at.y, scene.lens.height - size), size)
  pen.fill_style = "rgb(14 16 38 / 0.8)"
  pen.begin_path()
  pen.round_rect(x - half, y - size * 0.8, 2.0 * half, size * 1.6, size * 0.8)
  pen.fill()
  pen.fill_style = color
  pen.fill_text(text, x, y + 0.5)
}

pub fn paint_tower_names(pen: Pen, scene: Scene, towers: [Tower], color: Str) {
  for tower in towers {
    paint_label(pen, scene, tower.title, under(scene, Int(tower)), color)
  }
}

// Where a tower's name goes.
pub fn under(scene: Scene, tower: Deck) -> Point {
  scene.pixel(tower) + Point { y: 66.0 * scene.lens.sprite_scale() + 5.0 }
}

// A tower's name goes under it. A ship's goes on its far side from the courier, or on its near side
// if another of these names is there.
pub fn paint_names(
  pen: Pen,
  scene: Scene,
  decks: [Deck],
  courier: Point,
  color_of: fn(Deck) -> Literal,
) {
  (size, gap) = (label_size(scene), 44.0 * scene.lens.sprite_scale() + 14.0)
  var taken = List<Point>()
  for deck in decks.sorted_by(deck => fleet.is_ship(deck)) {
    middle = scene.pixel(deck)
    away = Point { y: if middle.y > courier.y { gap } else { -gap } }
    far = middle + away
    is_taken =
      taken.any(at => (at.x - far.x).abs() < 7.0 * size and (at.y - far.y).abs() < 1.6 * size)
    place = if not fleet.is_ship(deck) {
      under(scene, deck)
    } else if is_taken {
      middle - away
    } else {
      far
    }

    paint_label(pen, scene, fleet.name_of(deck), place, color_of(deck))
    taken.push(place)
  }
}

// Each address has a parcel over it until the scene's time passes its delivery, and then a check.
pub fn paint_addresses(pen: Pen, scene: Scene, journey: Journey) {
  size = scene.lens.sprite_scale()
  for parcel, address in journey.sky.addresses {
    is_delivered = is_served(scene, journey, address)
    bob = if is_delivered { 0.0 } else { 3.0 * (scene.seconds * 2.5 + F64(parcel)).sin() }
    placed(pen, scene.pixel(address) + Point { y: bob - 70.0 } * size, size, () => {
      if is_delivered { paint_check(pen) } else { paint_parcel(pen) }
    })
  }

  // On a very small map the names would hide the journey.
  if scene.lens.scale() < 0.2 { return }
  for address in journey.sky.addresses {
    color = if is_served(scene, journey, address) { mint } else { gold }
    paint_tower_names(pen, scene, [Tower.all[address]], color)
  }
}

// A parcel changes hands in the middle of the step onto its tower.
fn is_served(scene: Scene, journey: Journey, address: Deck) -> Bool {
  journey.decks.find(address) is some(tick) and F64(tick) - 0.5 <= scene.time
}

fn paint_parcel(pen: Pen) {
  glow(pen, Point {}, 52.0, "255 201 77", 0.45)
  shape(pen, [(-10.0, 14.0), (0.0, 28.0), (10.0, 14.0)], gold)
  disc(pen, Point {}, 20.0, gold)
  box(pen, -11.0, -9.0, 22.0, 18.0, "#7a4a22")
  box(pen, -1.5, -9.0, 3.0, 18.0, cream)
  box(pen, -11.0, -1.5, 22.0, 3.0, cream)
}

fn paint_check(pen: Pen) {
  disc(pen, Point { y: 4.0 }, 15.0, mint)
  line(
    pen,
    [Point { x: -7.0, y: 4.0 }, Point { x: -2.0, y: 10.0 }, Point { x: 7.0, y: -2.0 }],
    night,
    3.5,
  )
}

// Sparks fly out from a delivery, and fade as `age` goes from 0 to 1.
pub fn paint_sparks(pen: Pen, scene: Scene, middle: Point, age: F64) {
  if age >= 1.0 { return }
  size = scene.lens.sprite_scale()
  spread = 120.0 * size * (1.0 - (1.0 - age).powi(3))
  for spark in 0..24 {
    at = middle + Point.polar(F64(spark) * 2.4, spread * (0.5 + F64(spark % 4) / 6.0))
    disc(pen, at, 6.0 * size * (1.0 - age), if spark % 2 == 0 { gold } else { mint })
  }
}

// `hop` is how far the courier has got from one deck to the next, from 0 to 1.
pub fn paint_courier(pen: Pen, scene: Scene, from: Point, to: Point, hop: F64) {
  size = max(scene.lens.sprite_scale(), 0.6)
  feet = from.toward(to, hop) - Point { y: 26.0 * size * (pi * hop).sin() }
  placed(pen, feet, size, () => {
    glow(pen, Point { y: -12.0 }, 34.0, "255 255 255", 0.4)
    oval(pen, 0.0, 1.0, 9.0, 4.0, night)
    paint_figure(pen, flutter: 2.5 * (scene.seconds * 9.0).sin())
  })
}

fn paint_figure(pen: Pen, flutter: F64) {
  (neck, head) = (Point { y: -20.0 }, Point { y: -26.0 })
  line(pen, [Point { x: -3.0 }, Point { y: -12.0 }, Point { x: 3.0 }], cream, 3.5)
  line(
    pen,
    [neck, Point { x: -9.0, y: -21.0 - flutter * 0.5 }, Point { x: -17.0, y: flutter - 20.0 }],
    cream,
    3.0,
  )
  line(pen, [Point { y: -16.0 }, Point { y: -11.0 }], night, 15.0)
  line(pen, [Point { y: -16.0 }, Point { y: -11.0 }], coat, 11.5)
  box(pen, 3.0, -13.0, 8.0, 7.0, gold)
  disc(pen, head, 6.5, night)
  disc(pen, head, 5.0, "#f2c49b")
  shape(pen, [(-5.5, -28.0), (-4.0, -34.0), (4.0, -34.0), (5.0, -30.0), (9.0, -28.0)], coat)
}
