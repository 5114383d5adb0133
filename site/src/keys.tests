import test_tabs
import ./player { start_round }

with test_tabs

test "the arrow keys choose between two ships that are both in reach" {
  player = start_round()
  player.pause_at(17)
  for (key, name) in [("down", "Robin"), ("down", "Peony"), ("up", "Robin")] {
    player.tab.press(key)
    expect player.big_button() == "Step to {name}"
  }
}

test "the down arrow only marks a ship that's alongside" {
  player = start_round()
  player.pause_at(13)
  player.tab.press("down")
  expect player.marked() == ["Robin"] and player.place() == ("Post Office", 13)
}

test "the keyboard can mark a ship that's too far off to be listed, and skip to it" {
  player = start_round()
  player.tab.press("p")
  expect not player.board().any(row => row.starts_with("Camellia"))
  for _ in 0..7 { player.tab.press("shift+up") }
  expect player.marked() == ["Camellia"]
  player.skip()
  expect player.big_button() == "Step to Camellia"
}

test "the keyboard goes past the ship that the courier is on" {
  // Robin comes after Poppy and Garnet, and before Marigold.
  player = start_round()
  player.ride(["Robin"])
  for _ in 0..3 { player.tab.press("shift+down") }
  expect player.marked() == ["Marigold"]
}
