import test_tabs { css, wait }
import ./player { best_way, finish_round, lazy_way, open_city }

with test_tabs

test "a city's best time is kept, and a slower round doesn't replace it" {
  set_time_limit(180s)
  player = finish_round(best_way)
  tab = player.tab
  tab.click("Try again")
  player.ride(lazy_way)
  wait(2s)
  expect tab.has_text(css(".summary"), "Your best here is 214 ticks.")

  tab.click("New city")
  expect tab.is_visible("Start the round") and tab.count(css(".record")) == 0
  tab.visit("/?city=1")
  expect tab.has_text(css(".summary"), "Your best here is 214 ticks.")
  tab.click("Try again")
  tab.reload()
  expect tab.texts(css(".record")) == ["Your best here is 214 ticks."]
}

test "saved times are read back by city, and damaged ones are passed over" {
  (text, is_shown) = each(
    (`{"best_ticks":[[2,300],[1,230]]}`, true),
    (`{"best_ticks":[[2,300]]}`, false),
    (`{"best_ticks":[[1,"230"]]}`, false),
    (`{"best_ticks":[[1,23`, false),
  )

  tab = open_city().tab
  tab.store(:local, "sky-gap-records", text)
  tab.reload()
  expect tab.is_visible("Start the round")
  expect tab.is_visible("Your best here is 230 ticks.") == is_shown
}
