import test_tabs { css, wait }
import ./player { best_way, finish_round, lazy_way }

with test_tabs

test "a city's best time is kept, and a slower round doesn't replace it" {
  set_time_limit(180s)
  player = finish_round(best_way)
  tab = player.tab
  tab.click("Try again")
  player.ride(lazy_way)
  wait(2s)
  expect tab.has_text(css(".summary"), "Your best here is 214 ticks.")

  tab.click("New city")
  expect tab.is_visible("Start the round") and tab.count(css(".record")) == 0
  tab.visit("/?city=1")
  expect tab.texts(css(".record")) == ["Your best here is 214 ticks."]
}
