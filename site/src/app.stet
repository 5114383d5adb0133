// Mind the Sky Gap: cross a city by stepping between the airships that pass over it.
import ./board_view { Board }
import ./game
import ./keys
import ./panel { Briefing, Controls, Parcels }
import ./sky_view { SkyView }

view Page() {
  <main class="dark game" on.keydown={keys.press(event)}>
    <header>
      <h1>"Mind the Sky Gap"</h1>
      <p class="city">"{game.city.name()}, No. {game.city.number}"</p>
      if game.phase == :playing {
        <p class="clock"><small>"tick "</small><span>"{game.tick}"</span></p>
      }
    </header>
    <Parcels/>
    <SkyView/>
    if game.phase == :briefing {
      <Briefing/>
    } else {
      <Board/>
      <Controls/>
    }
  </main>
}
