// Which city is being played. That's in the address, so that a link or Back leads to the same one.
import router
import time
import ./city { CityNumber }

// Everyone gets the same city on a given day, which is numbered by its date in UTC.
pub var today = number_for_now()

// This doesn't follow the date, or midnight would end a round.
var day_opened = @today

live number_in_address = number_in(router.query("city"))
pub live number = @number_in_address else @day_opened
pub live is_in_address = @number_in_address is not none

// One sleep until midnight would run late if the device slept too.
task follow_date {
  loop {
    await sleep(1m)
    @today = number_for_now()
  }
}

fn number_for_now() -> CityNumber { number_of_day(time.date(Clock.now())) }

fn number_of_day(day: time.Date) -> CityNumber {
  Int(day.year).floor_mod(100) * 10_000 + Int(day.month) * 100 + day.day
}

fn number_in(query: Text?) -> CityNumber? { CityNumber.of(try (try query).to_int()) }

pub fn put_in_address() { router.replace("?city={@number}") }

pub fn go_to_new_city() {
  var next = @number
  while next == @number { next = 1 + Random.below(9999) }
  router.push("?city={next}")
}
