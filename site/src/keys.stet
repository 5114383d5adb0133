// The keyboard.
import widgets/shortcuts { Command }
import ./game
import ./planner_view

pub type Order =
  | step
  | mark_next
  | mark_previous
  | next_ship
  | previous_ship
  | skip
  | pause
  | plan
  | help

pub const commands: List<Command<Order>> = [
  Command { id: :step, label: "Step across", keys: "space" },
  Command { id: :mark_next, label: "Mark the next connection", keys: "down" },
  Command { id: :mark_previous, label: "Mark the one before", keys: "up" },
  Command { id: :next_ship, label: "Mark the next of all the ships", keys: "shift+down" },
  Command { id: :previous_ship, label: "Mark the ship before", keys: "shift+up" },
  Command { id: :skip, label: "Skip ahead to it", keys: "right" },
  Command { id: :pause, label: "Pause or resume", keys: "p" },
  Command { id: :plan, label: "Plan the journey ahead", keys: "l" },
  Command { id: :help, label: "Show this help", keys: "?" },
]

pub type PlannerOrder = next_row | previous_row | close | help

// Enter and Space are left to the button that has the focus.
pub const planner_commands: List<Command<PlannerOrder>> = [
  Command { id: :next_row, label: "Go to the next row, which Enter adds or removes", keys: "down" },
  Command { id: :previous_row, label: "Go to the row before", keys: "up" },
  Command { id: :close, label: "Close the planner", keys: "l" },
  Command { id: :close, label: "Close the planner", keys: "escape" },
  Command { id: :help, label: "Show this help", keys: "?" },
]

var listener = shortcuts.Listener()

// These can close the help, and a second press of one would go to whatever has the focus then.
// They're among the presses that the help's wait blocks, in waits.stet.
const closing_keys: List<Str> = ["Enter", " ", "Escape"]

pub fn press(event: KeyEvent) {
  if game.blocks_other_presses and closing_keys.has(event.key) { return event.prevent_default() }
  if game.phase != :playing { return }
  if game.is_planning { return press_in_planner(event) }
  order = @listener.press(event, commands) else return

  // A held key would otherwise bounce the courier back and forth.
  if event.repeat { return }
  match order {
    :step => game.step()
    :mark_next => game.move_mark(is_down: true)
    :mark_previous => game.move_mark(is_down: false)
    :next_ship => game.move_mark_through_fleet(is_down: true)
    :previous_ship => game.move_mark_through_fleet(is_down: false)
    :skip => game.skip()
    :pause => game.toggle_pause()
    :plan => game.open_planner()
    :help => game.open_menu()
  }
}

fn press_in_planner(event: KeyEvent) {
  order = @listener.press(event, planner_commands) else return
  match order {
    :next_row => planner_view.move_focus(is_down: true)
    :previous_row => planner_view.move_focus(is_down: false)
    :close => if not event.repeat { game.close_planner() }
    :help => if not event.repeat { game.open_menu() }
  }
}
