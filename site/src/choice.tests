import test_tabs { css, wait }
import ./player { lazy_way, open_city, start_round }

expect time.Date.parse("2027-01-08").map(number_of_day) == 270108
expect time.Date.parse("2100-01-01").map(number_of_day) == 101

test "an address without a usable number gets today's city" with test_tabs {
  tab = open_city(address: each("/", "/?city=0", "/?city=1000000", "/?city=paris")).tab
  expect tab.has_text(css(".city"), "today's city")
}

// A test's clock starts just after 09:00 UTC on 2027-03-01.
test "past midnight a round goes on in its city, which is no longer today's" with test_tabs {
  player = open_city(address: "/")
  player.tab.click("Start the round")
  player.pause_at(3)
  player.tab.hide()
  wait(16h)
  player.tab.show()
  expect player.tab.texts(css(".city")) == ["Harrowstow, No. 270301"] and player.tick() == 3
}

test "past midnight a reload finds the round, and a fresh visit the new day's city" with test_tabs {
  is_reopened = each(false, true)
  player = open_city(address: "/")
  tab = player.tab
  tab.click("Start the round")
  player.take_a_step()
  expect tab.is_focused(css(".step")) and tab.has_text(css(".city"), "today's city")
  place = player.place()
  if is_reopened { tab.visit("/") }
  tab.hide()
  wait(16h)
  tab.show()
  tab.reload()
  expect tab.texts(css(".city")) == ["Harrowstow, No. 270301"] and player.place() == place
  tab.visit("/")
  expect tab.has_text(css(".city"), "today's city") and tab.is_visible("Start the round")
  tab.back()
  expect player.place() == place
}

test "a city is called today's on its own day, and on no other" with test_tabs {
  day = each(1..=3)
  tab = open_city(address: "/?city={270_300 + day}").tab
  tab.hide()

  // This looks at five minutes past each hour, for three days.
  wait(5m)
  for hour in 9..9 + 72 {
    expect tab.has_text(css(".city"), "today's city") == (day == 1 + hour / 24)
    wait(1h)
  }
}

test "a new city is in the address, and outlasts a reload" with test_tabs {
  tab = open_city().tab
  tab.click("New city")
  title = tab.texts(css(".city")).join("")
  (_, chosen) = tab.address().cut('=')
  expect chosen != "1" and title.ends_with("No. {chosen else ""}")
  tab.reload()
  expect tab.is_visible(title)
}

test "going back in the middle of a round leads to the earlier city's briefing" with test_tabs {
  tab = open_city().tab
  tab.click("New city")
  tab.click("Start the round")
  tab.press("right")
  tab.back()
  wait(1s)
  expect tab.is_visible("Brammouth, No. 1") and tab.is_visible("Start the round")
  expect tab.texts(css(".parcels b")) == ["Windmill", "Opera", "Cathedral"]
}

test "Back asks before it throws away a journey that the browser won't save" with test_tabs {
  player = open_city(address: "/?city=2")
  tab = player.tab
  tab.set_storage_full(true)
  tab.click("New city")
  tab.click("Start the round")
  tab.press("p")
  player.skip()
  wait(1s)
  tab.press("space")
  (address, deck) = (tab.address(), player.deck())
  expect deck != "Post Office"

  tab.back()
  expect tab.address() == address and player.deck() == deck
  expect tab.browser_messages() == ["Leave this round? Your journey so far will be lost."]
  tab.set_allowed(:dialogs, true)
  tab.back()
  expect tab.is_visible("Cinderwick, No. 2") and tab.is_visible("Start the round")
}

test "a reload asks from the first step on, but only if the round isn't saved" with test_tabs {
  set_time_limit(120s)
  (steps, is_full) = (each(0, 1, lazy_way.size), each(true, false))
  player = start_round()
  player.tab.set_storage_full(is_full)
  player.ride(lazy_way[..steps])
  player.tab.reload()
  expect player.tab.browser_messages().has("Leave site?") == (is_full and steps > 0)
}
