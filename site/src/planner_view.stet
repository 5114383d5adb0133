// The planner's two lists: the plan so far, and the decks that could come next.
import icons { Icon }
import widgets/list_keys
import ./fleet
import ./game
import ./plans { Offer }
import ./sky { Deck }
import ./swatch { Swatch }

// The offered deck whose row the pointer or the focus is on.
pub var hovered: Deck? = none

const rows = ".entry button, .offer"

// With no row in focus, down goes to the first offer, and up to the last entry.
pub fn move_focus(is_down: Bool) {
  found = Window.find(rows, "id")
  if found.is_empty() { return }
  target = match found.find_where(((_, has_focus)) => has_focus) {
    some(at) => list_keys.item_after(
      if is_down { :next } else { :previous },
      at,
      found.size,
      :stop,
      _ => true,
    ) else at
    none => (game.plan.size - (if is_down { 0 } else { 1 })).clamp(0, found.size - 1)
  }

  Window.focus_match(rows, target)
}

pub view Planner() {
  task keep_end_in_view {
    restart on game.plan.size

    if game.plan.size > 0 { Window.scroll_into_view("entry-{game.plan.size - 1}") }
  }

  // The focus starts on no button, so that a Space that was meant to step does nothing.
  <section class="plan" aria-label="Your plan" tabindex="-1" autofocus>
    <header>
      <h2>"Your plan"</h2>
      if not game.plan.is_empty() {
        <button class="ghost small" on.click={game.change_plan(:clear)}>"Clear"</button>
      }
    </header>
    if game.plan.is_empty() {
      <p class="muted">"Add a ship or a tower from the list or the map, to see where it leads."</p>
    }
    <ol>
      for at, deck in game.plan key (at, deck) { <Entry at={at} deck={deck}/> }
    </ol>
  </section>
  <section class="offers" aria-label="Next connections" tabindex="-1">
    <Offers/>
  </section>
}

view Entry(at: Size, deck: Deck) {
  <li id="entry-{at}" class="entry" class.broken={at == game.arrivals.size}>
    <Swatch deck={deck}/>
    <b>{fleet.name_of(deck)}</b>
    <span class="facts">
      if game.arrivals.get(at) is some(tick) {
        <span class="when">"{tick}"</span>
        if game.deliveries.has(at) { <small class="delivery">"delivery"</small> }
      } else if at == game.arrivals.size {
        <span class="when">"no connection"</span>
      }
    </span>
    <button
      class="ghost icon"
      aria-label="Remove entry {at + 1}, {fleet.name_of(deck)}"
      on.click={game.change_plan(:remove(at))}
    >
      <Icon name={icons.x}/>
    </button>
  </li>
}

view Offers() {
  live end = plans.deck_after(game.courier.journey, game.plan, game.plan.size)

  if game.arrivals.size < game.plan.size {
    <p class="muted">
      "Nothing can follow a missing connection. Remove an entry to mend the plan."
    </p>
  } else if plans.serves_all(game.courier.journey, game.plan) {
    <p class="muted">"That delivers every parcel. Remove an entry to try another way."</p>
  } else {
    <h3>"From {fleet.name_of(@end)}, arriving at tick"</h3>
    // Each plan gets a fresh list, which is scrolled to its top and has no row hovered.
    <ol key={game.plan} on.mount={@hovered = none} on.pointerleave={@hovered = none}>
      for offer in game.offers { <li><OfferButton offer={offer}/></li> }
    </ol>
  }
}

view OfferButton(offer: Offer) {
  <button
    id="offer-{offer.deck}"
    class="plain offer"
    on.click={add(offer.deck)}
    on.pointerenter={if not event.touch { @hovered = offer.deck }}
    on.focus={@hovered = offer.deck}
    on.blur={@hovered = none}
  >
    <Swatch deck={offer.deck}/>
    <b>{fleet.name_of(offer.deck)}</b>
    <span class="when">"{offer.arrival}"</span>
    <small class="passes">
      if plans.is_unserved(game.courier.journey, game.plan, offer.deck) { "Deliver here" }
      for at, pass in offer.passes {
        if at > 0 { ", " }
        <span>"{fleet.name_of(pass.address)} {pass.tick}"</span>
      }
    </small>
  </button>
}

fn add(deck: Deck) {
  @hovered = none
  game.change_plan(:add(deck))
}
