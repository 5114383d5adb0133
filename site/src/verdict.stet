// How a finished round compares with the earliest one.
import ./city { City }
import ./journey { Journey }

// Nobody is ever told that they beat the timetable.
pub fn ticks_behind(city: City, journey: Journey) -> Int {
  require journey.sky == city.best.sky and journey.is_complete()
  claim result >= 0
  claim result == journey.decks.size - city.best.decks.size

  Int(journey.tick()) - city.best.tick()
}

pub fn title(city: City, journey: Journey) -> Str {
  title_for((100 * ticks_behind(city, journey)).ceil_div(city.best.tick()))
}

table title_for(percent_behind: Int) -> Str {
  0        => "Not a tick wasted"
  1..=10   => "Express delivery"
  11..=40  => "First-class post"
  41..=100 => "Second-class post"
  else     => "The scenic route"
}
