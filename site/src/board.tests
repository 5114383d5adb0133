import ./city { City, CityNumber }
import ./small_skies {
  depot, express, far_tower, ferry, last_tower, near_tower, track, travel, two_ships,
}

// The courier is on the express at tick 3.
fn on_express() -> Courier {
  var courier = Courier(Frozen.of(two_ships()))
  courier.wait()
  expect courier.step() and courier.step()
  courier
}

fn standing_on(deck: Deck, city: CityNumber = 1, tick: Tick = 0) -> Courier {
  var courier = Courier(Frozen.of(Sky { ..City(city).sky().value, depot: deck }))
  for _ in 0..tick { courier.wait() }
  courier
}

test "the board lists each deck's next pass, soonest first" {
  expect connections(on_express()) == [
    Connection { deck: far_tower, opens: 4, closes: 5 },
    Connection { deck: last_tower, opens: 6, closes: 7 },
    Connection { deck: ferry, opens: 10, closes: 11 },
  ]
}

test "a connection that's open now says when it closes" {
  expect next_connection(City(1).sky(), 0, 10, 20) == Connection { deck: 10, opens: 20, closes: 28 }
}

test "a long board is cut short, but keeps the addresses and the marked deck" {
  var courier = Courier(Frozen.of(Sky { ..City(1).sky().value, depot: 27 }))
  listed = connections(courier)
  expect listed.size > usual_rows
  expect listed[usual_rows..].all(connection => courier.journey.is_due_at(connection.deck))

  courier.set_mark(35)
  expect connections(courier).size == listed.size + 1
}

test "every deck of a crowd is listed, so that any of them can be marked" {
  // Eight ships are round the Windmill here, and none of them is awaited.
  courier = standing_on(7, city: 360, tick: 120)
  crowd = courier.journey.sky.alongside(7, 120)
  expect crowd.size == 8
  listed = connections(courier)[..8].map(connection => connection.deck)
  expect listed.sorted() == crowd and listed == [30, 42, 35, 15, 25, 9, 27, 20]
}

test "the board looks further ahead than any lap" {
  expect City(each(1..20)).sky().tracks.all(track => track.size < horizon)
}

test "a ship's addresses are in the order that it passes them, without those already served" {
  expect addresses_passed(travel([]), express, 3) == [far_tower, last_tower]
  expect addresses_passed(travel([]), express, 5) == [last_tower, far_tower]
  expect addresses_passed(travel([depot, ferry, ferry]), ferry, 3) == [near_tower]
  expect addresses_passed(travel([depot, ferry, ferry, near_tower]), ferry, 4) == []
}

test "a skip goes to the next connection, or the marked one, but stops for a delivery" {
  var courier = Courier(City(1).sky())
  expect skip_stop(courier)?.opens == 13
  courier.set_mark(36)
  expect skip_stop(courier)?.opens == 16

  courier = on_express()
  courier.set_mark(ferry)
  expect skip_stop(courier)?.deck == far_tower
}

test "there's nowhere to skip to if nothing ever comes" {
  var sky = two_ships()
  sky.tracks[depot] = track([(5000, 5000)])
  expect skip_stop(Courier(Frozen.of(sky))) is none
}

test "a skip beside the marked ship goes one tick, and from its last to the next of any kind" {
  // Robin is in reach from tick 13 to 27, and Thistle from 32.
  (robin, thistle) = (10, 34)
  (from, deck, to) = each((13, robin, 14), (26, robin, 27), (27, thistle, 32))
  var courier = standing_on(depot, tick: from)
  courier.set_mark(robin)
  stop = skip_stop(courier) else panic("there's a stop")
  expect (stop.deck, stop.opens) == (deck, to)
}

test "a skip beside an address goes one tick, and from its last to when it comes round again" {
  // Aboard Marigold, the Windmill is alongside until 37 and again from 235. Poppy is due at 500.
  (marigold, windmill, poppy) = (11, 7, 8)
  (from, to) = each((32, 33), (36, 37), (37, 235))
  var courier = standing_on(marigold, city: 1, tick: from)
  expect courier.aim == windmill
  courier.set_mark(poppy)
  stop = skip_stop(courier) else panic("there's a stop")
  expect (stop.deck, stop.opens) == (windmill, to)
}

test "the mark moves through the rows, and off either end" {
  listed = connections(on_express()).map(connection => connection.deck)
  expect neighbor_of_mark(none, listed, is_down: true) == far_tower
  expect neighbor_of_mark(far_tower, listed, is_down: true) == last_tower
  expect neighbor_of_mark(ferry, listed, is_down: true) is none
  expect neighbor_of_mark(far_tower, listed, is_down: false) is none
  expect neighbor_of_mark(depot, listed, is_down: false) == ferry
  expect neighbor_of_mark(none, [], is_down: false) is none
}
