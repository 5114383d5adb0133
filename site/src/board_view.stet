// The list of what's coming alongside.
import page { Rect }
import ./board { Connection }
import ./fleet
import ./game
import ./round { DeckPress }
import ./sky { Deck }

// The deck whose row the pointer is on.
pub var hovered: Deck? = none

// A pointer that has gone down on a row, with what that meant and where the row was.
data Hold { deck: Deck, begun: DeckPress, place: Rect }

var hold: Hold? = none

pub view Board() {
  <div role="presentation" style.display="contents" on.mouseup={let_go_off_row(event)}>
    <Connections/>
  </div>
}

view Connections() {
  live deck = game.courier.journey.deck()

  <section class="board" aria-label="Connections">
    <header>
      <h2>
        <Swatch deck={@deck}/>
        if fleet.is_ship(@deck) { "Aboard " } else { "At the " }
        {fleet.name_of(@deck)}
      </h2>
      <small class="passes">
        {bound_for(board.addresses_passed(game.courier.journey, @deck, game.tick))}
      </small>
    </header>
    <h3>"Coming alongside, in ticks"</h3>
    // Each deck gets a fresh list, which is scrolled to its top and has no row hovered or held.
    <ol
      key={@deck}
      tabindex="-1"
      on.mount={(@hovered, @hold) = (none, none)}
      on.pointerleave={@hovered = none}
    >
      for connection in game.connections { <Row connection={connection}/> }
    </ol>
  </section>
}

fn take_hold(down: PointerEvent, deck: Deck) {
  down.stop_propagation()
  (x, y) = (down.client_x - down.x, down.client_y - down.y)
  place = Rect { x, y, width: down.width, height: down.height }
  @hold = Hold { deck, begun: game.begin_row_press(deck), place }
}

// The page calls this for a pointer that goes down anywhere but on a row.
pub fn drop_hold() { @hold = none }

// If the held row has moved away, a tap's click goes to another, and a mouse may send none. Both do
// send a mouseup. A pointer that has left the row's old place has slid off, to call the press off.
fn let_go_off_row(up: PointerEvent) {
  held = @hold.take() else return
  pointer = Rect { x: up.client_x, y: up.client_y, width: 1.0, height: 1.0 }
  if up.button == 0 and held.place.overlaps(pointer) { game.press_row(held.deck, held.begun) }
}

view Row(connection: Connection) {
  live is_open = connection.opens == game.tick
  live is_aimed = game.aim == connection.deck
  live is_marked = game.courier.mark == connection.deck

  task keep_mark_in_view {
    run while @is_marked

    Window.scroll_into_view("connection-{connection.deck}")
  }

  // The row has moved to the front by the time that it's wanted for a step.
  task bring_step_into_view {
    run while @is_aimed and board.is_awaited(game.courier, connection.deck)

    Window.scroll_into_view("connection-{connection.deck}")
  }

  // A press that ends on its own row waits for the click, since Stet drops that if it's the second
  // half of a double press on something else.
  fn press(click: PointerEvent) {
    is_by_key = click.click_count == 0
    if is_by_key { return game.press_row(connection.deck, none) }
    if @hold.take() is some(held) and held.deck == connection.deck {
      game.press_row(held.deck, held.begun)
    }
  }

  <li id="connection-{connection.deck}">
    <button
      class="plain connection"
      class.open={@is_open}
      class.aimed={@is_aimed}
      aria-pressed={@is_marked}
      on.pointerdown={take_hold(event, connection.deck)}
      on.mouseup={if @hold?.deck == connection.deck { event.stop_propagation() }}
      on.click={press(event)}
      on.pointerenter={if not event.touch { @hovered = connection.deck }}
    >
      <Swatch deck={connection.deck}/>
      <b>{fleet.name_of(connection.deck)}</b>
      <small class="passes">{good_for(connection)}</small>
      if @is_aimed and game.can_step_by_row { <span class="step-label">"Step"</span> }
      <span class="when">
        if @is_open {
          "{connection.closes - game.tick} left"
        } else {
          "in {connection.opens - game.tick}"
        }
      </span>
    </button>
  </li>
}

fn good_for(connection: Connection) -> Text {
  if game.courier.journey.is_due_at(connection.deck) { return "Deliver here" }
  bound_for(board.addresses_by_way_of(game.courier.journey, connection))
}

fn bound_for(addresses: [Deck]) -> Text {
  if addresses.is_empty() { "" } else { "for {addresses.map(fleet.name_of).join(", ")}" }
}

pub view Swatch(deck: Deck) {
  <span
    class="swatch"
    class.tower={not fleet.is_ship(deck)}
    style.background-color={fleet.color_of(deck)}
  ></span>
}
