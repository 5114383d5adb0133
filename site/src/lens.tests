test "the map is centered in a wide canvas" {
  lens = Lens { width: 950.0, height: 500.0 }
  expect lens.show(Point {}) == Point { x: 100.0, y: 0.0 }
  expect lens.show(Point { x: 1500.0, y: 1000.0 }) == Point { x: 850.0, y: 500.0 }
}

test "the map is turned to fill a tall canvas" {
  lens = Lens { width: 500.0, height: 950.0 }
  expect lens.show(Point { x: 1500.0, y: 0.0 }) == Point { x: 0.0, y: 850.0 }
}
