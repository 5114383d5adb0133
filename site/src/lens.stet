// Fits the whole map into a canvas. On a tall screen the map is turned on its side.
import ./point { Point }
import ./routes { map_height, map_width }

// The size is the canvas's, in CSS pixels.
pub data Lens { width: F64, height: F64 }

fn Lens.is_turned(self) -> Bool { @height > @width }

// Pixels to a pace.
pub fn Lens.scale(self) -> F64 {
  min(max(@width, @height) / map_width, min(@width, @height) / map_height)
}

// Ships and towers shrink less than the map does, so that they can still be seen on a phone.
pub fn Lens.sprite_scale(self) -> F64 { (0.28 + @scale() * 0.55).clamp(@scale(), @scale() * 1.6) }

// Where a place on the map is on the canvas.
pub fn Lens.show(self, place: Point) -> Point {
  offset = (place - Point { x: map_width, y: map_height } / 2.0) * @scale()
  middle = Point { x: @width, y: @height } / 2.0
  middle + (if @is_turned() { Point { x: offset.y, y: offset.x } } else { offset })
}

pub fn Lens.sees(self, pixel: Point, margin: F64) -> Bool {
  -margin <= pixel.x <= @width + margin and -margin <= pixel.y <= @height + margin
}
