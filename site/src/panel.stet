// What stands beside the map: the briefing, the parcels and the controls.
import icons { Icon }
import widgets/shortcuts { KeyCaps }
import ./fleet { Tower }
import ./game
import ./hold
import ./leaving
import ./plans
import ./records
import ./sky { Deck }

pub view Briefing() {
  <section class="briefing">
    <p class="lead">"You have three parcels, and no ticket."</p>
    <p>
      "Thirty-six airships loop over {game.city.name()}, and none will stop for you. "
      "Step across whenever a ship or a tower comes alongside."
    </p>
    <ol class="tips">
      <li><b>"Step"</b>" to whatever is outlined in white."</li>
      <li><b>"Mark"</b>" a ship to see where it goes."</li>
      <li><b>"Pause"</b>" to think. Only ticks count."</li>
      <li><b>"Plan"</b>" to look several ships ahead."</li>
    </ol>
    <p class="muted">
      "Afterward you'll see the earliest journey that the timetable allowed. The wrong way is sometimes the quick way."
    </p>
    if records.best_in(game.city.number) is some(ticks) {
      <p class="record">"Your best here is {ticks} ticks."</p>
    }
  </section>
  <div class="controls">
    <button class="primary step" autofocus on.click={game.start()}>"Start the round"</button>
    <button on.click={leaving.leave_for_new_city()}><Icon name={icons.dices}/>"New city"</button>
  </div>
}

pub view Parcels() {
  <ul class="parcels" aria-label="Parcels">
    for parcel, address in game.courier.journey.sky.addresses key parcel {
      tower = Tower.all[address]
      delivered_at = game.courier.journey.delivered_at(parcel)
      <li class.delivered={delivered_at is not none}>
        <Icon name={if delivered_at is none { icons.package } else { icons.check }}/>
        <b>{tower.title}</b>
        <small>
          if delivered_at is some(tick) { "tick {tick}" } else { {tower.parcel} }
        </small>
      </li>
    }
  </ul>
}

pub view Controls() {
  <div class="controls in-play" on.mount={hold.call_off_button()}>
    if game.plan.first() is some(next) { <PlanSummary next={next}/> }
    // The button isn't really disabled between ships, since that would take the focus from it.
    <button
      class="primary step"
      autofocus
      class.idle={game.aim is none}
      aria-disabled={game.aim is none and not game.is_skipping}
      on.pointerdown={hold.go_down(:big_button, event)}
      on.click={hold.click(:big_button, event)}
    >
      <span role="status">
        if game.is_skipping {
          "Stop skipping"
        } else if game.aim is some(aim) {
          "Step to {fleet.name_of(aim)}"
        } else if game.courier.journey.is_complete() {
          "All delivered!"
        } else {
          "Nothing alongside"
        }
      </span>
      <Key keys="space"/>
    </button>
    <button class="skip" aria-disabled={game.skip_stop is none} on.click={game.skip()}>
      <Icon name={icons.fast_forward}/>
      <span class="words">
        match game.skip_stop {
          some(stop) if stop.opens == game.tick + 1 => "Skip one tick"
          some(stop) => "Skip to {fleet.name_of(stop.deck)}"
          none => "Skip"
        }
      </span>
      <Key keys="right"/>
    </button>
    <button class="pause" on.click={game.toggle_pause()}>
      <Icon name={if game.can_resume { icons.play } else { icons.pause }}/>
      <span class="words">
        if game.can_resume { "Resume" } else { "Pause" }
      </span>
      <Key keys="p"/>
    </button>
    <button class="open-planner" aria-disabled={game.is_delivered} on.click={game.open_planner()}>
      <Icon name={icons.route}/>"Plan"<Key keys="l"/>
    </button>
  </div>
}

view PlanSummary(next: Deck) {
  <p class="plan-summary">
    <b class="next">
      "Next: {fleet.name_of(next)}"
      if game.arrivals.first() is some(tick) { " {tick}" } else { ", no connection" }
    </b>
    <span class="outcome" class.broken={game.arrivals.size < game.plan.size}>
      {outcome()}
      if game.delay is some(ticks) and ticks != 0 {
        ", "
        <b class={if ticks > 0 { "later" } else { "sooner" }}>
          {ticks.abs().with_noun("tick", "ticks")}
          if ticks > 0 { " later" } else { " sooner" }
        </b>
      }
    </span>
  </p>
}

// Done takes the big button's place, and nothing takes the others'. So the second half of a double
// press on it is ignored, and one on Plan does nothing.
pub view PlannerControls() {
  <div class="controls in-planner">
    <button class="primary done" on.click={game.close_planner()}>"Done"<Key keys="l"/></button>
    <p class="outcome" role="status">{outcome()}</p>
    <p class="hint">
      <Key keys="up"/><Key keys="down"/>" choose a row "<Key keys="enter"/>" add or remove"
    </p>
  </div>
}

fn outcome() -> Text {
  if game.plan.get(game.arrivals.size) is some(missed) {
    return "Broken before {fleet.name_of(missed)}"
  }

  tick = game.arrivals.last() else return "No plan yet"
  if plans.serves_all(game.courier.journey, game.plan) {
    "Finishes at tick {tick}"
  } else {
    "Ends at tick {tick}"
  }
}

view Key(keys: shortcuts.Keys) {
  <span class="key" aria-hidden="true"><KeyCaps keys={keys}/></span>
}
