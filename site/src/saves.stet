// The rounds that are kept in the browser. Each city has a key of its own, so that damage to one
// round, or a tab that's playing it, can't touch another.
import json
import ./city { City }
import ./round { Round }
import ./saved_round { SavedRound }

const prefix = "sky-gap-round/"

fn key_of(city_number: Int) -> Text { "{prefix}{city_number}" }

fn read(city_number: Int) -> SavedRound? {
  json.try_decode<SavedRound>(try Storage.get(:local, key_of(city_number)))
}

// The city's saved round, or else its briefing.
pub fn open(city: City) -> Round {
  if read(city.number)?.restore(city) is some(round) { return round }
  drop(city.number)
  Round(city, is_started: false)
}

// Returns false if the browser won't save it. What was saved before then goes too, since it would
// come back as a round that the player didn't leave.
pub fn save(city_number: Int, round: SavedRound) -> Bool {
  if Storage.set(:local, key_of(city_number), json.encode(round)) { return true }
  drop(city_number)
  false
}

pub fn drop(city_number: Int) { _ = Storage.set(:local, key_of(city_number), none) }
