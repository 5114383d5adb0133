import ./city { City }
import ./player { deck_named, peony, robin, standing_on }
import ./small_skies { depot, far_tower, ferry, on_express, track, two_ships }

test "a skip goes to the next connection, or the marked one, but stops for a delivery" {
  var courier = Courier(City(1).sky())
  expect skip_stop(courier)?.opens == 13
  courier.set_mark(peony)
  expect skip_stop(courier)?.opens == 16

  courier = on_express()
  courier.set_mark(ferry)
  expect skip_stop(courier)?.deck == far_tower
}

test "there's nowhere to skip to if nothing ever comes" {
  var sky = two_ships()
  sky.tracks[depot] = track([(5000, 5000)])
  expect skip_stop(Courier(Frozen.of(sky))) is none
}

test "a skip beside the marked ship goes one tick, and from its last to the next of any kind" {
  // Robin is in reach from tick 13 to 27, and Thistle from 32.
  thistle = deck_named("Thistle")
  (from, deck, to) = each((13, robin, 14), (26, robin, 27), (27, thistle, 32))
  var courier = standing_on(depot, tick: from)
  courier.set_mark(robin)
  stop = skip_stop(courier) else panic("there's a stop")
  expect (stop.deck, stop.opens) == (deck, to)
}

test "a skip beside an address goes one tick, and from its last to when it comes round again" {
  // Aboard Marigold, the Windmill is alongside until 37 and again from 235. Poppy is due at 500.
  (marigold, windmill, poppy) = (11, 7, 8)
  (from, to) = each((32, 33), (36, 37), (37, 235))
  var courier = standing_on(marigold, city: 1, tick: from)
  expect courier.aim == windmill
  courier.set_mark(poppy)
  stop = skip_stop(courier) else panic("there's a stop")
  expect (stop.deck, stop.opens) == (windmill, to)
}
