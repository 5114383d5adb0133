// The keyboard.
import widgets/shortcuts { Command }
import ./game

pub type Order = step | pause

pub const commands: List<Command<Order>> = [
  Command { id: :step, label: "Step across", keys: "space" },
  Command { id: :pause, label: "Pause or resume", keys: "p" },
]

var listener = shortcuts.Listener()

pub fn press(event: KeyEvent) {
  if game.phase != :playing { return }
  order = @listener.press(event, commands) else return

  // A held key would otherwise bounce the courier back and forth.
  if event.repeat { return }
  match order {
    :step => game.step()
    :pause => game.toggle_pause()
  }
}
