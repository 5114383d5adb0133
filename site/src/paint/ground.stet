// The streets, river and rooftops under the ships. They're only scenery, and are painted once.
import browser
import ../lens { Lens }
import ../point { Point }
import ../routes { map_height, map_width }
import ./pen { Pen, box, disc, glow, line, polygon }

const block_size = 74.0
const blocks_each_way = 24
const river_width = 84.0

// The streets are a grid that's been bent and turned. Positions in it count blocks from the middle
// of the map.
data StreetGrid { lens: Lens, seed: F64 }

data House { corners: List<Point>, height: F64, luck: F64 }

pub fn paint_ground(pen: Pen, lens: Lens, city_number: Int) {
  grid = StreetGrid { lens, seed: F64(city_number % 9973) * 0.731 }
  box(pen, 0.0, 0.0, lens.width, lens.height, "#302c4a")
  var houses = List<House>()
  for column in -blocks_each_way..blocks_each_way {
    for row in -blocks_each_way..blocks_each_way {
      paint_block(pen, grid, F64(column), F64(row), edit houses)
    }
  }

  paint_river(pen, grid)
  houses.sort_by(house => house.corners[0].y.to_int_clamped())
  for house in houses { paint_house(pen, house, lens.scale()) }
  paint_dusk(pen, lens)
}

// A number from 0 to 1 that's always the same for a position, however much of the city is in view.
fn StreetGrid.luck(self, across: F64, down: F64) -> F64 {
  ((across * 127.1 + down * 311.7 + @seed).sin() * 43758.5453).floor_mod(1.0)
}

fn StreetGrid.pixel(self, across: F64, down: F64) -> Point {
  bent = Point {
    x: across + 0.8 * (down * 0.33 + @seed).sin(),
    y: down + 0.7 * (across * 0.27 + 2.0 * @seed).sin(),
  }

  middle = Point { x: map_width, y: map_height } / 2.0
  @lens.show(middle + bent.turned(0.7 * (3.0 * @seed).sin()) * block_size)
}

fn StreetGrid.square(self, across: F64, down: F64, side: F64) -> List<Point> {
  [
    @pixel(across, down),
    @pixel(across + side, down),
    @pixel(across + side, down + side),
    @pixel(across, down + side),
  ]
}

// The row that the middle of the river is in.
fn StreetGrid.river_at(self, across: F64) -> F64 {
  2.4 * (across * 0.24 + 5.0 * @seed).sin() + 0.7 * (across * 0.6 + @seed).sin()
}

fn StreetGrid.is_dry(self, across: F64, down: F64) -> Bool {
  (down - @river_at(across)).abs() > 1.0
}

fn paint_block(pen: Pen, grid: StreetGrid, column: F64, row: F64, edit houses: List<House>) {
  (corner, scale) = (grid.pixel(column, row), grid.lens.scale())
  if not grid.lens.sees(corner, 2.0 * block_size * scale) { return }
  is_park = (column * 0.6 + grid.seed).sin() * (row * 0.75 - grid.seed).sin() > 0.8
  lawn = grid.square(column + 0.06, row + 0.06, 0.88)
  polygon(pen, lawn, if is_park { "#1b3140" } else { "#1b1f3b" })
  glow(pen, corner, 20.0 * scale, "255 170 90", 0.3 * grid.luck(row, column))

  lots = if grid.luck(column, row) < 0.6 { 3 } else { 2 }
  side = 0.8 / F64(lots)
  for lot in 0..lots * lots {
    (across, down) = (column + 0.1 + side * F64(lot % lots), row + 0.1 + side * F64(lot / lots))
    luck = grid.luck(across, down)
    if luck < 0.1 or not grid.is_dry(across + side / 2.0, down + side / 2.0) { continue }
    if is_park {
      paint_tree(pen, grid.pixel(across + side * luck, down + side * grid.luck(down, luck)), scale)
    } else {
      height = 4.0 + 13.0 * grid.luck(down, across).powi(3)
      houses.push(House { corners: grid.square(across, down, side * 0.88), height, luck })
    }
  }
}

fn paint_tree(pen: Pen, foot: Point, scale: F64) {
  disc(pen, foot, 9.0 * scale, "#172836")
  disc(pen, foot - Point { x: 1.0, y: 3.0 } * scale, 8.0 * scale, "#24454f")
}

fn paint_river(pen: Pen, grid: StreetGrid) {
  scale = grid.lens.scale()
  course = List.filled_by(blocks_each_way * 8, index => {
    across = F64(index) / 4.0 - F64(blocks_each_way)
    grid.pixel(across, grid.river_at(across))
  })

  line(pen, course, "#3b3757", (river_width + 14.0) * scale)
  line(pen, course, "#16304f", river_width * scale)
  line(pen, course, "#193858", river_width * 0.6 * scale)
  for column in -blocks_each_way..blocks_each_way by 4 {
    (across, down) = (F64(column), grid.river_at(F64(column)))
    bridge = [grid.pixel(across, down - 0.85), grid.pixel(across, down + 0.85)]
    line(pen, bridge, "#3b3757", 11.0 * scale)
    for lamp in 1..5 {
      disc(pen, bridge[0].toward(bridge[1], F64(lamp) / 5.0), 1.3 * scale, "#d9a566")
    }
  }
}

fn paint_house(pen: Pen, house: House, scale: F64) {
  rise = Point { y: -house.height * scale }
  roof = house.corners.map(corner => corner + rise)
  for index, corner in house.corners {
    next = (index + 1) % 4
    polygon(pen, [corner, house.corners[next], roof[next], roof[index]], "#151830")
    if house.luck > 0.45 {
      window_at = corner.toward(house.corners[next], house.luck - 0.2) + rise * 0.5
      box(pen, window_at.x, window_at.y - scale, 2.0 * scale, 2.2 * scale, "#e0a75e")
    }
  }

  hue = (222.0 + 60.0 * (house.luck * 7.0).floor_mod(1.0).powi(2)).round()
  polygon(pen, roof, "hsl({hue} 26% {(20.0 + house.height * 0.55).round()}%)")
  (ridge_start, ridge_end) = (roof[0].toward(roof[1], 0.5), roof[3].toward(roof[2], 0.5))
  polygon(pen, [roof[0], ridge_start, ridge_end, roof[3]], "rgb(255 215 200 / 0.05)")
}

// A haze pushes the ground back behind the ships, and the last of the sun is in one corner.
fn paint_dusk(pen: Pen, lens: Lens) {
  box(pen, 0.0, 0.0, lens.width, lens.height, "rgb(22 26 58 / 0.3)")
  span = max(lens.width, lens.height)
  glow(pen, Point {}, span * 0.85, "255 130 110", 0.2)
  glow(pen, Point { x: lens.width, y: lens.height }, span * 0.7, "6 10 36", 0.5)
}
