// An airship, seen from above. Its gangway is at its middle, and its nose points along x.
import browser
import ../fleet
import ../point { Point }
import ../scene { Scene }
import ../sky { Deck }
import ./pen { Pen, box, cream, glow, line, oval, placed, shape }

pub fn paint_shadow(pen: Pen, scene: Scene, ship: Deck) {
  size = scene.lens.sprite_scale()
  under = scene.pixel(ship) + Point { x: 16.0, y: 44.0 } * size
  placed(pen, under, size, angle: scene.heading(ship), () => {
    oval(pen, 0.0, 0.0, 31.0, 10.0, "rgb(5 6 22 / 0.32)")
  })
}

pub fn paint_ship(pen: Pen, scene: Scene, ship: Deck) {
  color = fleet.color_of(ship)
  placed(pen, scene.pixel(ship), scene.lens.sprite_scale(), angle: scene.heading(ship), () => {
    glow(pen, Point { x: 38.0 }, 18.0, "255 230 170", 0.3)
    paint_fins(pen, color)
    paint_engines(pen, scene.time * 4.0 + F64(ship))
    paint_envelope(pen, color, stripes: ship % fleet.ships_a_line + 1)
  })
}

fn paint_fins(pen: Pen, color: Str) {
  fins = [(-16.0, 0.0), (-29.0, -12.0), (-36.0, -12.0), (-32.0, 0.0), (-36.0, 12.0), (-29.0, 12.0)]
  shape(pen, fins, color)
  shape(pen, fins, "rgb(20 14 40 / 0.3)")
}

fn paint_engines(pen: Pen, spin: F64) {
  blade = 1.5 + 3.0 * spin.sin().abs()
  for side in [-14.0, 14.0] {
    oval(pen, -3.0, side, 5.0, 2.3, "#c9b28a")
    line(pen, [Point { x: -9.0, y: side - blade }, Point { x: -9.0, y: side + blade }], cream, 1.1)
  }
}

// The ships of a line have one, two and three stripes.
fn paint_envelope(pen: Pen, color: Str, stripes: Int) {
  pen.save()
  pen.begin_path()
  pen.move_to(33, 0)
  pen.bezier_curve_to(32, -17, -10, -16, -35, 0)
  pen.bezier_curve_to(-10, 16, 32, 17, 33, 0)
  pen.clip()
  box(pen, -36.0, -14.0, 72.0, 28.0, color)
  for stripe in 0..stripes { box(pen, 20.0 - 4.5 * F64(stripe), -14.0, 2.2, 28.0, cream) }
  for rib in [-5.5, 0.0, 5.5] { box(pen, -36.0, rib - 0.3, 72.0, 0.6, "rgb(20 14 40 / 0.2)") }

  roundness = pen.create_linear_gradient(0, -13, 0, 13)
  roundness.add_color_stop(0, "rgb(20 14 50 / 0.5)")
  roundness.add_color_stop(0.42, "rgb(255 255 255 / 0.22)")
  roundness.add_color_stop(1, "rgb(20 14 50 / 0.55)")
  pen.fill_style = roundness
  pen.fill_rect(-36, -14, 72, 28)
  pen.restore()
}
