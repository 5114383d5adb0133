// A pointer that's held on the big button or on a row. Those act as it comes up, and the game goes
// on meanwhile, so what the press meant as it went down is kept here. round.stet decides what it
// then does.
//
// A press calls `go_down`, and later `click`. If its row has moved, `come_up_in_list` ends it
// instead.
import page { Rect }
import ./game
import ./round { DeckPress }
import ./sky { Deck }

pub type Control = big_button | row(Deck)

// `place` is where the row was as the pointer went down.
data HeldRow { deck: Deck, begun: DeckPress, place: Rect }

// A finger can be on the big button while the mouse is on a row.
data Held { button_target: Deck? = none, row: HeldRow? = none }

var held = Held {}

pub fn go_down(control: Control, down: PointerEvent) {
  match control {
    :big_button => @held.button_target = game.button_target()
    :row(deck) => {
      // The page would call this press off, as it does when a pointer goes down anywhere else.
      down.stop_propagation()
      (x, y) = (down.client_x - down.x, down.client_y - down.y)
      place = Rect { x, y, width: down.width, height: down.height }
      @held.row = HeldRow { deck, begun: game.row_press(deck), place }
    }
  }
}

// A press that ends on its own row waits for the click, since Stet drops that if it's the second
// half of a double press on something else. So this keeps it from `come_up_in_list`.
pub fn come_up_on_row(deck: Deck, up: PointerEvent) {
  if @held.row?.deck == deck { up.stop_propagation() }
}

// If the held row has moved away, a tap's click goes to another, and a mouse may send none. Both do
// send a mouseup. A pointer that has left the row's old place has slid off, to call the press off.
pub fn come_up_in_list(up: PointerEvent) {
  row = @held.row.take() else return
  pointer = Rect { x: up.client_x, y: up.client_y, width: 1.0, height: 1.0 }
  if up.button == 0 and row.place.overlaps(pointer) { game.release_row(row.deck, row.begun) }
}

pub fn click(control: Control, event: PointerEvent) {
  // Enter clicks too, and means what a press does now.
  is_by_key = event.click_count == 0
  match control {
    :big_button if is_by_key => game.step()
    :big_button => game.release_button(@held.button_target.take())
    :row(deck) if is_by_key => game.press_row(deck)
    :row(deck) => if @held.row.take() is some(row) and row.deck == deck {
      game.release_row(deck, row.begun)
    }
  }
}

// A press is called off if its control is drawn afresh. One on a row is also called off by a
// pointer that goes down anywhere else, so that one that slid off has no say in the next.
pub fn call_off_row() { @held.row = none }

pub fn call_off_button() { @held.button_target = none }
