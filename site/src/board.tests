import ./city { City }
import ./player { jay, standing_on }
import ./small_skies {
  depot, express, far_tower, ferry, last_tower, near_tower, on_express, travel,
}

test "the board lists each deck's next pass, soonest first" {
  expect connections(on_express()) == [
    Connection { deck: far_tower, opens: 4, closes: 5 },
    Connection { deck: last_tower, opens: 6, closes: 7 },
    Connection { deck: ferry, opens: 10, closes: 11 },
  ]
}

test "a long board is cut short, but keeps the addresses and the marked deck" {
  var courier = Courier(Frozen.of(Sky { ..City(1).sky().value, depot: jay }))
  listed = connections(courier)
  expect listed.size > usual_rows
  expect listed[usual_rows..].all(connection => courier.journey.is_due_at(connection.deck))

  courier.set_mark(35)
  expect connections(courier).size == listed.size + 1
}

test "every deck of a crowd is listed, so that any of them can be marked" {
  // Eight ships are round the Windmill here, and none of them is awaited.
  courier = standing_on(7, city: 360, tick: 120)
  crowd = courier.journey.sky.alongside(7, 120)
  expect crowd.size == 8
  listed = connections(courier)[..8].map(connection => connection.deck)
  expect listed.sorted() == crowd and listed == [30, 42, 35, 15, 25, 9, 27, 20]
}

test "a ship's addresses are in the order that it passes them, without those already served" {
  expect addresses_passed(travel([]), express, 3) == [far_tower, last_tower]
  expect addresses_passed(travel([]), express, 5) == [last_tower, far_tower]
  expect addresses_passed(travel([depot, ferry, ferry]), ferry, 3) == [near_tower]
  expect addresses_passed(travel([depot, ferry, ferry, near_tower]), ferry, 4) == []
}

test "the mark moves through the rows, and off either end" {
  listed = connections(on_express()).map(connection => connection.deck)
  expect neighbor_of_mark(none, listed, is_down: true) == far_tower
  expect neighbor_of_mark(far_tower, listed, is_down: true) == last_tower
  expect neighbor_of_mark(ferry, listed, is_down: true) is none
  expect neighbor_of_mark(far_tower, listed, is_down: false) is none
  expect neighbor_of_mark(depot, listed, is_down: false) == ferry
  expect neighbor_of_mark(none, [], is_down: false) is none
}
