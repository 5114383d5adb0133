// Mind the Sky Gap: cross a city by stepping between the airships that pass over it.
import site
import widgets/dialog { ConfirmDialog }
import widgets/toasts { ToastList }
import ./board_view { Board }
import ./fleet
import ./game
import ./hold
import ./keys
import ./menu { MenuButton }
import ./panel { Briefing, Controls, Parcels, PlannerControls }
import ./planner_view { Planner }
import ./results { Results }
import ./sky_view { SkyView }

const config = site.Config { base: "./" }

view Page() {
  <div on.keydown={keys.press(event)} on.pointerdown={hold.call_off_row()}>
    if game.phase == :finished {
      // One finished round can give way to another, and its replay and drawings then start afresh.
      journey = game.courier.journey
      <Results key={(game.city.number, journey.decks)} city={game.city} journey={journey}/>
    } else {
      <RoundScreen/>
    }
    <ConfirmDialog/>
    <ToastList/>
  </div>
}

view RoundScreen() {
  // A marked deck may have no row, so the tests read the mark from here.
  <main
    class="game"
    class.planning={game.is_planning}
    data-mark={game.courier.mark.map(deck => fleet.name_of(deck))}
  >
    <header>
      <h1>"Mind the Sky Gap"</h1>
      <p class="city">{game.city_title}</p>
      if game.phase == :playing {
        <p class="clock"><small>"tick "</small><span>"{game.tick}"</span></p>
      }
      <MenuButton/>
    </header>
    <Parcels/>
    <SkyView/>
    if game.phase == :briefing {
      <Briefing/>
    } else if game.is_planning {
      <Planner/>
      <PlannerControls/>
    } else {
      <Board/>
      <Controls/>
    }
  </main>
}
