// A tower, seen from the side. Its gangway is at the origin, with the shaft below and a crown
// above.
import browser
import math { tau }
import ../fleet { Tower }
import ../point { Point }
import ../scene { Scene }
import ./pen { Pen, box, cream, disc, glow, line, night, oval, placed, shape }

const stone: Literal = "#d8c3a5"
const copper: Literal = "#5fae9d"
const lamplight: Literal = "#ffd98a"

pub fn paint_tower(pen: Pen, scene: Scene, tower: Tower) {
  placed(pen, scene.pixel(Int(tower)), scene.lens.sprite_scale(), () => {
    paint_shaft(pen)
    paint_crown(pen, tower, scene.seconds)
    oval(pen, 0.0, 3.0, 20.0, 6.0, "#7d6a68")
    oval(pen, 0.0, 0.5, 20.0, 5.5, "#f3e3c3")
  })
}

fn paint_shaft(pen: Pen) {
  glow(pen, Point { y: 48.0 }, 52.0, "255 190 110", 0.28)
  oval(pen, 0.0, 50.0, 26.0, 11.0, "#4b4360")
  shape(pen, [(-9.0, 0.0), (9.0, 0.0), (13.0, 50.0), (0.0, 54.0), (-13.0, 50.0)], "#b9a08f")
  shape(pen, [(0.0, 0.0), (9.0, 0.0), (13.0, 50.0), (0.0, 54.0)], "#76657a")
  for y in [14.0, 26.0, 38.0] {
    box(pen, -7.0, y, 3.0, 6.0, "#4a3a4a")
    box(pen, 4.0, y, 3.0, 6.0, lamplight)
  }
}

fn paint_crown(pen: Pen, tower: Tower, seconds: F64) {
  match tower {
    :post_office => paint_post_office(pen, seconds)
    :clock_tower => paint_clock(pen, seconds)
    :observatory => paint_observatory(pen)
    :lighthouse => paint_lantern(pen, seconds)
    :opera => paint_opera(pen)
    :cathedral => paint_spire(pen)
    :glasshouse => paint_glasshouse(pen)
    :windmill => paint_mill(pen, seconds)
  }
}

fn paint_post_office(pen: Pen, seconds: F64) {
  box(pen, -12.0, -17.0, 24.0, 17.0, stone)
  shape(pen, [(-15.0, -17.0), (0.0, -27.0), (15.0, -17.0)], "#c4524f")
  box(pen, -0.7, -43.0, 1.4, 17.0, cream)
  shape(pen, [(0.0, -43.0), (15.0, -39.0 + 1.5 * (seconds * 4.0).sin()), (0.0, -34.0)], "#f2555a")
}

fn paint_clock(pen: Pen, seconds: F64) {
  face = Point { y: -16.0 }
  box(pen, -11.0, -27.0, 22.0, 27.0, stone)
  shape(pen, [(-14.0, -27.0), (0.0, -44.0), (14.0, -27.0)], copper)
  disc(pen, face, 8.5, cream)
  line(pen, [face + Point.polar(seconds, 6.5), face, face + Point.polar(-2.4, 4.5)], night, 1.5)
}

fn paint_observatory(pen: Pen) {
  line(pen, [Point { y: -14.0 }, Point { x: 18.0, y: -32.0 }], "#c9a04e", 5.0)
  oval(pen, 0.0, -12.0, 15.0, 15.0, "#c5cee0")
  shape(pen, [(1.0, -10.0), (4.0, -26.0), (8.0, -24.5), (6.0, -10.0)], night)
  box(pen, -15.0, -11.0, 30.0, 11.0, stone)
}

fn paint_lantern(pen: Pen, seconds: F64) {
  sweep = 70.0 * (seconds * 0.9).sin()
  shape(pen, [(0.0, -23.0), (sweep, -33.0), (sweep, -13.0)], "rgb(255 230 160 / 0.2)")
  glow(pen, Point { y: -23.0 }, 24.0, "255 225 150", 0.7)
  box(pen, -8.0, -17.0, 16.0, 17.0, cream)
  box(pen, -8.0, -12.0, 16.0, 5.0, "#c4524f")
  box(pen, -6.0, -28.0, 12.0, 11.0, lamplight)
  shape(pen, [(-9.0, -28.0), (0.0, -37.0), (9.0, -28.0)], "#c4524f")
}

fn paint_opera(pen: Pen) {
  oval(pen, 0.0, -21.0, 12.0, 11.0, "#d9a441")
  shape(pen, [(-5.0, -30.0), (0.0, -42.0), (5.0, -30.0)], "#d9a441")
  box(pen, -15.0, -18.0, 30.0, 18.0, stone)
  for x in [-11.0, -2.5, 6.0] { box(pen, x, -14.0, 5.0, 12.0, "#8e2f4a") }
}

fn paint_spire(pen: Pen) {
  box(pen, -12.0, -17.0, 24.0, 17.0, stone)
  shape(pen, [(-8.0, -17.0), (0.0, -50.0), (8.0, -17.0)], "#8f96c4")
  for x in [-11.0, 11.0] {
    shape(pen, [(x - 3.0, -17.0), (x, -30.0), (x + 3.0, -17.0)], stone)
  }

  disc(pen, Point { y: -11.0 }, 4.0, "#c95f9b")
}

fn paint_glasshouse(pen: Pen) {
  glow(pen, Point { y: -14.0 }, 30.0, "150 255 200", 0.35)
  panes = [(-16.0, 0.0), (-16.0, -16.0), (-8.0, -27.0), (0.0, -32.0), (8.0, -27.0), (16.0, -16.0)]
  shape(pen, panes + [(16.0, 0.0)], "#86d6b4")
  for x in [-8.0, 0.0, 8.0] { box(pen, x - 0.6, -27.0, 1.2, 27.0, cream) }
  box(pen, -16.0, -16.0, 32.0, 1.2, cream)
}

fn paint_mill(pen: Pen, seconds: F64) {
  shape(pen, [(-10.0, 0.0), (-7.0, -24.0), (0.0, -31.0), (7.0, -24.0), (10.0, 0.0)], "#a5684b")
  for sail in 0..4 {
    placed(pen, Point { y: -25.0 }, 1.0, angle: seconds * 0.8 + F64(sail) * tau / 4.0, () => {
      shape(pen, [(0.0, 0.0), (21.0, 0.0), (21.0, 6.0), (6.0, 5.0)], cream)
    })
  }
}
