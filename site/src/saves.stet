// The rounds that are kept in the browser. Each city has a key of its own, so that damage to one
// round, or a tab that's playing it, can't touch another.
import json
import ./city { City }
import ./round { Round }
import ./saved_round { SavedRound }

const most_cities = 20
pub const prefix = "sky-gap-round/"

// This lists the cities from the one played last. A time in each round would do as well, until the
// device's clock was put back.
const order_key = "sky-gap-played"

fn key_of(city_number: Int) -> Text { "{prefix}{city_number}" }

pub fn text_of(city_number: Int) -> Text? { Storage.get(:local, key_of(city_number)) }

pub fn read(city_number: Int) -> SavedRound? {
  json.try_decode<SavedRound>(try text_of(city_number))
}

// The city's saved round, or else its briefing.
pub fn open(city: City) -> Round {
  if read(city.number)?.restore(city) is some(round) { return round }
  drop(city.number)
  Round(city, is_started: false)
}

// Returns false if the browser won't save it. What was saved before then goes too, since it would
// come back as a round that the player didn't leave.
pub fn save(city_number: Int, round: SavedRound) -> Bool {
  is_saved = Storage.set(:local, key_of(city_number), json.encode(round))
  if is_saved { note_played(city_number) } else { drop(city_number) }
  is_saved
}

// The list only ranks the rounds that are there, so damage to it costs nothing but their order.
fn note_played(city_number: Int) {
  earlier = json.try_decode<List<Int>>(Storage.get(:local, order_key) else "") else []
  order = [city_number] + earlier
  var cities = Storage.keys(:local).filter_map(key => (try key.strip_prefix(prefix)).to_int())
  cities.sort_by(city => order.find(city) else order.size)
  while cities.size > most_cities and cities.pop() is some(oldest) { drop(oldest) }
  _ = Storage.set(:local, order_key, json.encode(cities))
}

pub fn drop(city_number: Int) { _ = Storage.set(:local, key_of(city_number), none) }
