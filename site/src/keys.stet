// The keyboard.
import widgets/shortcuts { Command }
import ./game

pub type Order = step | mark_next | mark_previous | next_ship | previous_ship | skip | pause | help

pub const commands: List<Command<Order>> = [
  Command { id: :step, label: "Step across", keys: "space" },
  Command { id: :mark_next, label: "Mark the next connection", keys: "down" },
  Command { id: :mark_previous, label: "Mark the one before", keys: "up" },
  Command { id: :next_ship, label: "Mark the next of all the ships", keys: "shift+down" },
  Command { id: :previous_ship, label: "Mark the ship before", keys: "shift+up" },
  Command { id: :skip, label: "Skip ahead to it", keys: "right" },
  Command { id: :pause, label: "Pause or resume", keys: "p" },
  Command { id: :help, label: "Show this help", keys: "?" },
]

var listener = shortcuts.Listener()

pub fn press(event: KeyEvent) {
  if game.phase != :playing { return }
  order = @listener.press(event, commands) else return

  // A held key would otherwise bounce the courier back and forth.
  if event.repeat { return }
  match order {
    :step => game.step()
    :mark_next => game.move_mark(is_down: true)
    :mark_previous => game.move_mark(is_down: false)
    :next_ship => game.move_mark_through_fleet(is_down: true)
    :previous_ship => game.move_mark_through_fleet(is_down: false)
    :skip => game.skip()
    :pause => game.toggle_pause()
    :help => game.open_menu()
  }
}
