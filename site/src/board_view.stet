// The list of what's coming alongside.
import ./board
import ./connection { Connection }
import ./fleet
import ./game
import ./hold
import ./sky { Deck }
import ./swatch { Swatch }

// The deck whose row the pointer is on.
pub var hovered: Deck? = none

pub view Board() {
  live deck = game.courier.journey.deck()

  <section class="board" aria-label="Connections" on.mouseup={hold.come_up_in_list(event)}>
    <header>
      <h2>
        <Swatch deck={@deck}/>
        if fleet.is_ship(@deck) { "Aboard " } else { "At the " }
        {fleet.name_of(@deck)}
      </h2>
      <small class="passes">
        {bound_for(board.addresses_passed(game.courier.journey, @deck, game.tick))}
      </small>
    </header>
    <h3>"Coming alongside, in ticks"</h3>
    // Each deck gets a fresh list, which is scrolled to its top and has no row hovered or held.
    <ol key={@deck} tabindex="-1" on.mount={start_afresh()} on.pointerleave={@hovered = none}>
      for connection in game.connections { <Row connection={connection}/> }
    </ol>
  </section>
}

fn start_afresh() {
  @hovered = none
  hold.call_off_row()
}

view Row(connection: Connection) {
  live is_open = connection.opens == game.tick
  live is_aimed = game.aim == connection.deck
  live is_marked = game.courier.mark == connection.deck

  task keep_mark_in_view {
    run while @is_marked

    Window.scroll_into_view("connection-{connection.deck}")
  }

  // An awaited deck's row may be behind a crowd that came alongside before it.
  task bring_step_into_view {
    run while @is_aimed and game.courier.is_awaited(connection.deck)

    Window.scroll_into_view("connection-{connection.deck}")
  }

  <li id="connection-{connection.deck}">
    <button
      class="plain connection"
      class.open={@is_open}
      class.aimed={@is_aimed}
      aria-pressed={@is_marked}
      on.pointerdown={hold.go_down(:row(connection.deck), event)}
      on.mouseup={hold.come_up_on_row(connection.deck, event)}
      on.click={hold.click(:row(connection.deck), event)}
      on.pointerenter={if not event.touch { @hovered = connection.deck }}
    >
      <Swatch deck={connection.deck}/>
      <b>{fleet.name_of(connection.deck)}</b>
      <small class="passes">{good_for(connection)}</small>
      if @is_aimed and game.can_step_by_row { <span class="step-label">"Step"</span> }
      <span class="when">
        if @is_open {
          "{connection.closes - game.tick} left"
        } else {
          "in {connection.opens - game.tick}"
        }
      </span>
    </button>
  </li>
}

fn good_for(connection: Connection) -> Text {
  if game.courier.journey.is_due_at(connection.deck) { return "Deliver here" }
  bound_for(board.addresses_by_way_of(game.courier.journey, connection))
}

fn bound_for(addresses: [Deck]) -> Text {
  if addresses.is_empty() { "" } else { "for {addresses.map(fleet.name_of).join(", ")}" }
}
