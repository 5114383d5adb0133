import ./small_skies { depot, express, ferry, near_tower, track, two_ships }

fn can_step_to(x: Int, y: Int) -> Bool {
  sky = Sky { tracks: [track([(0, 0)]), track([(x, y)])], depot: 0, addresses: [1, 1, 1] }
  sky.can_step(0, 1, 0)
}

test "reach is a circle, and includes its edge" {
  expect can_step_to(64, 0) and can_step_to(0, -64) and can_step_to(45, 45)
  expect not can_step_to(65, 0) and not can_step_to(64, 1) and not can_step_to(-46, 45)
}

test "a gangway is open only at the ticks when its ship is there, lap after lap" {
  sky = two_ships()
  open_ticks = List.filled_by(12, tick => tick).filter(tick => sky.can_step(depot, ferry, tick))
  expect open_ticks == [1, 5, 9]
  expect sky.can_step(depot, ferry, 4_000_000_001)
}

test "a ship is alongside towers and other ships, but never itself" {
  sky = two_ships()
  expect sky.alongside(ferry, 0) == []
  expect sky.alongside(ferry, 2) == [express]
  expect sky.alongside(ferry, 3) == [near_tower]
  expect sky.alongside(ferry, 6) == []
}

expect not two_ships().can_step(depot, 99, 1)
