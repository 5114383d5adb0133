import math { tau }
import ./city { City }
import ./small_skies { depot, ferry, travel, two_ships }

fn scene_at(time: F64) -> Scene {
  Scene { sky: Frozen.of(two_ships()), lens: Lens { width: 1500.0, height: 1000.0 }, time }
}

test "a ship is drawn on its timetable at whole ticks, and on the way to the next between them" {
  expect scene_at(2.0).pixel(ferry) == Point { x: 200.0, y: 200.0 }
  expect scene_at(6.5).pixel(ferry) == Point { x: 300.0, y: 125.0 }
  expect scene_at(-0.5).pixel(ferry) == Point { x: 300.0, y: -75.0 }
}

test "every deck is drawn where the rules have it, however late the tick" (tick: u32) {
  scene = scene_at(F64(tick))
  for deck in 0..scene.sky.tracks.size {
    expect scene.pixel(deck) == Point.at(scene.sky.spot(deck, Int(tick)))
  }
}

test "a course ends exactly where it's asked to" {
  course = scene_at(0.0).course(ferry, 1.0, 4.0)
  expect course.map(point => point.x) == [0.0, 400.0, 200.0]
}

test "the pointer picks the nearer of two decks, and nothing in open sky" {
  expect scene_at(1.0).deck_under(Point { y: 30.0 }, none) == ferry
  expect scene_at(1.0).deck_under(Point { y: 20.0 }, none) == scene_at(1.0).sky.depot
  expect scene_at(1.0).deck_under(Point { y: 100.0 }, none) is none
}

test "the highlighted deck has all of its outline, but no more, against a nearer one" {
  // The depot's ring is 32 pixels from its middle, and 3 more to the outside of its line.
  expect scene_at(1.0).deck_under(Point { y: 34.5 }, depot) == depot
  expect scene_at(1.0).deck_under(Point { y: 35.5 }, depot) == ferry
}

test "in any crowd and on any screen, a press on the highlighted deck is on that deck" {
  (width, height) = each((1600.0, 1000.0), (750.0, 500.0), (390.0, 550.0), (360.0, 350.0))
  sky = City(1).sky()
  for tick in 0..120 {
    scene = Scene { sky, lens: Lens { width, height }, time: F64(tick) - 0.3 }
    for aim in sky.alongside(27, tick) {
      oval = scene.outline(aim)
      for hour in 0..12 {
        way = Point.polar(tau * F64(hour) / 12.0, 1.0)
        to_line = Point { x: way.x * oval.length, y: way.y * oval.girth }.turned(oval.angle)
        for share in [0.0, 0.5, 1.0] {
          expect scene.deck_under(oval.middle + to_line * share, aim) == aim
        }
      }
    }
  }
}

test "a replayed courier crosses during the tick of the step, and stays put after the end" {
  journey = travel([depot, ferry])
  expect scene_at(-0.4).crossing(journey) == (depot, depot, 0.0)
  expect scene_at(1.25).crossing(journey) == (depot, ferry, 0.25)
  expect scene_at(9.5).crossing(journey) == (ferry, ferry, 0.0)
}
