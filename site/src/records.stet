// The player's best time in each city, which is kept in the browser.
import json { Json }
import storage

data Records { best_ticks: Map<Int, Int> = Map() }
Records is Json

live saved = storage.slot("sky-gap-records", Records {})

pub fn best_in(city_number: Int) -> Int? { @saved.value.best_ticks.get(city_number) }

pub fn note(city_number: Int, ticks: Int) {
  @saved.change(records => {
    records.best_ticks[city_number] = min(ticks, records.best_ticks.get(city_number) else ticks)
  })
}
