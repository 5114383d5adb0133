// The layers of the sky that every picture of it shares.
import browser
import ../fleet { Tower, deck_count, ships_a_line, tower_count }
import ../point { Point }
import ../scene { Scene }
import ./pen { Pen, faded, glow, line }
import ./ships { paint_shadow, paint_ship }
import ./towers { paint_tower }

pub fn paint_clouds(pen: Pen, scene: Scene) {
  (width, height, scale) = (scene.lens.width, scene.lens.height, scene.lens.scale())
  for cloud in 0..6 {
    drift = (F64(cloud) * 0.618 + scene.seconds * 0.004 * (1.0 + F64(cloud % 3))).floor_mod(1.0)
    middle = Point { x: (drift * 1.6 - 0.3) * width, y: (F64(cloud) + 0.5) / 6.0 * height }
    for puff in -1..=1 {
      offset = Point { x: 80.0 * F64(puff), y: 22.0 * F64(puff * puff) } * scale
      glow(pen, middle + offset, 110.0 * scale, "225 200 235", 0.07)
    }
  }
}

pub fn paint_loops(pen: Pen, scene: Scene, opacity: F64) {
  faded(pen, opacity, () => {
    for ship in tower_count..deck_count by ships_a_line {
      line(pen, scene.whole_loop(ship), fleet.color_of(ship), 1.3)
    }
  })
}

pub fn paint_towers(pen: Pen, scene: Scene) {
  for tower in Tower.all { paint_tower(pen, scene, tower) }
}

pub fn paint_ships(pen: Pen, scene: Scene) {
  for ship in tower_count..deck_count { paint_shadow(pen, scene, ship) }
  for ship in tower_count..deck_count { paint_ship(pen, scene, ship) }
}
