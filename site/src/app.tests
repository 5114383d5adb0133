import test_tabs { css, open_tab, wait }

with test_tabs

test "the ground fills the map, and again after the window grows" {
  tab = open_tab("/")
  tab.resize(800, 600)
  wait(100ms)
  tab.resize(1280, 800)
  wait(100ms)
  expect tab.color_at(css(".map canvas:first-child"), 900.0, 600.0).a == 255
}
