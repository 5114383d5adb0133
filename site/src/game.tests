// The claims stop at round.stet. These try the page's wiring to it.
import random
import test_tabs { becomes_true, css, wait }
import ./player { Player, open_city, row_button_of, start_round }

with test_tabs

type Input = press_space | press_button | skip | pause | mark | visit_menu | look | wait_a_while

// Presses and skips come up more often than the rest.
const inputs: List<Input> =
  Input.all + [Input.press_space, Input.press_button, Input.skip, Input.look]

fn make(player: Player, input: Input) {
  tab = player.tab
  match input {
    :press_space => tab.press("space")
    :press_button => tab.click(css(".step"))
    :skip => tab.press("right")
    :pause => tab.press("p")
    :mark => tab.press("down")
    :visit_menu => {
      tab.press("?")
      tab.press("space")
      wait(300ms)
      tab.press("escape")
    }
    :look => wait(100ms)
    :wait_a_while => wait(700ms)
  }
}

test "whatever came before, the courier moves only by a press, and to the deck that was offered" {
  set_time_limit(180s)
  var rng = random.new(5), steps = 0, stopped_skips = 0
  player = start_round()
  for _ in 0..120 {
    input = inputs[rng.below(inputs.size)]
    (label, deck) = (player.big_button(), player.deck())
    make(player, input)
    is_press = input is :press_space | :press_button
    if is_press and label == "Stop skipping" { stopped_skips += 1 }
    if player.deck() == deck { continue }
    expect is_press and label == "Step to {player.deck()}"
    steps += 1
  }

  expect steps >= 5 and stopped_skips >= 3
}

test "whatever came before, a press on a row steps just if it says Step, and else costs no tick" {
  set_time_limit(300s)
  var rng = random.new(7), steps = 0, refusals = 0
  player = start_round()
  player.wait_until(12)
  for _ in 0..60 {
    make(player, inputs[rng.below(inputs.size)])
    wait(100ms * rng.below(4))
    name = player.tab.texts(css(".connection b"))[rng.below(2)]
    (before, label, says_step) = (player.place(), player.big_button(), player.step_rows().has(name))
    is_alongside = player.tab.texts(css(".connection.open b")).has(name)
    player.tab.press_in(row_button_of(name), "enter")
    if says_step {
      expect label == "Step to {name}" and player.place() == (name, before.1 + 1)
      steps += 1
    } else {
      expect player.place() == before
      if is_alongside { refusals += 1 }
    }
  }

  expect steps >= 3 and refusals >= 3
}

test "a press that comes just after a change of city takes no step in either" {
  player = open_city(address: "/?city=2")
  tab = player.tab
  tab.click("New city")
  tab.click("Start the round")
  player.skip()
  expect player.big_button().starts_with("Step to")
  tab.back()
  expect tab.is_visible("Start the round")

  // Space is now the Start button's.
  tab.press("space")
  expect tab.has_text(css(".city"), "No. 2")
  expect player.tick() == 0 and player.deck() == "Post Office"
}

test "the earliest journey can be played with the clock running, in other cities too" {
  set_time_limit(240s)
  number = each(2, 270_109, 999_999)
  best = City(number).best
  player = open_city(address: "/?city={number}")
  player.tab.click("Start the round")
  player.follow(best, (_, _) => player.tab.press("space"))
  wait(2s)
  expect player.tab.texts(css("h1")) == ["Not a tick wasted"]
  summary = "{best.tick()} ticks, {best.step_count} steps"
  expect player.tab.texts(css(".journey header p")) == [summary, summary]
}

test "a double press of Space starts the round and takes no step, though a ship is alongside" {
  player = open_city(address: "/?city=2")
  player.tab.press("space")
  wait(200ms)
  player.tab.press("space")
  expect player.big_button() == "Step to Thistle" and player.deck() == "Post Office"
  wait(300ms)
  player.tab.press("space")
  expect player.deck() == "Thistle"
}
