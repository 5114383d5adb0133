// The screen after the deliveries, with the player's journey beside the earliest one.
import browser
import icons { Icon }
import widgets/toasts
import ./city { City }
import ./fleet
import ./game
import ./journey { Journey }
import ./leaving
import ./legs { Leg, legs_of }
import ./map_view { MapView }
import ./paint/pen { fresh_pen }
import ./paint/trail { paint_trail }
import ./records
import ./replay
import ./scene { Scene }
import ./swatch { Swatch }
import ./verdict

pub view Results(city: City, journey: Journey) {
  live behind = verdict.ticks_behind(city, journey)

  <main class="results" on.mount={replay.load(journey.tick())}>
    <header>
      <div>
        <p class="city">{game.city_title}</p>
        <h1 tabindex="-1" autofocus>{verdict.title(city, journey)}</h1>
        <p class="summary">
          if @behind == 0 {
            "No courier could have done it sooner."
          } else {
            "You finished {@behind.with_noun("tick", "ticks")} after the earliest journey."
          }
          if records.best_in(city.number) is some(ticks) and ticks < journey.tick() {
            " Your best here is {ticks} ticks."
          }
        </p>
      </div>
      <div class="actions">
        <button on.click={await copy_challenge(city, journey)}>"Copy a challenge"</button>
        <button on.click={leaving.start_over()}>"Try again"</button>
        <button on.click={leaving.start_over(as_race: true)}>"Race the earliest"</button>
        <button class="primary" on.click={leaving.leave_for_new_city()}>"New city"</button>
      </div>
    </header>
    <JourneyCard title="Your journey" city={city} journey={journey} span={journey.tick()}/>
    <JourneyCard
      title="The earliest journey"
      city={city}
      journey={city.best}
      span={journey.tick()}
    />
    <footer>
      <button on.click={replay.toggle()}>
        <Icon name={if replay.is_playing { icons.pause } else { icons.play }}/>
        if replay.is_playing { "Pause" } else { "Replay both" }
      </button>
      <input
        type="range"
        aria-label="Tick of the replay"
        min="0"
        max={journey.tick()}
        value={replay.tick}
        on.input={replay.seek(value)}
      />
      <span class="replay-tick">"tick {replay.tick}"</span>
    </footer>
  </main>
}

fn copy_challenge(city: City, journey: Journey) {
  link = "{window.location.origin}{window.location.pathname}?city={city.number}"
  challenge = "I crossed {city.name()} in {journey.tick()} ticks, without a ticket. {link}"
  if await Clipboard.write(challenge) {
    toasts.show("Copied your time and a link to this city.", kind: :success)
  } else {
    toasts.show("This browser wouldn't copy it. The link is {link}", kind: :error, duration: 0s)
  }
}

// `span` is the number of ticks that the card's timeline is wide, which is the same for both.
view JourneyCard(title: Str, city: City, journey: Journey, span: Int) {
  live legs = legs_of(journey)

  <section class="journey" aria-label={title}>
    <header>
      <h2>{title}</h2>
      <p><b>"{journey.tick()} ticks"</b>", {journey.step_count} steps"</p>
    </header>
    <MapView city_number={city.number}>
      <canvas
        role="img"
        aria-label="{title}, on the map"
        on.mount={await keep_painted(element, journey)}
      ></canvas>
    </MapView>
    <div class="timeline" aria-hidden="true">
      for leg in @legs {
        <span
          class.waiting={not fleet.is_ship(leg.deck)}
          class.delivery={leg.is_delivery(journey)}
          style.left="{percent(leg.first, span)}%"
          style.width="{percent(min(leg.last + 1, journey.tick()) - leg.first, span)}%"
          style.color={fleet.color_of(leg.deck)}
        ></span>
      }
      <i style.left="{percent(replay.tick, span)}%"></i>
    </div>
    <ol class="legs">
      for leg in @legs { <li><LegButton leg={leg} journey={journey}/></li> }
    </ol>
  </section>
}

view LegButton(leg: Leg, journey: Journey) {
  <button
    class="plain leg"
    class.delivery={leg.is_delivery(journey)}
    aria-current={leg.first <= min(replay.tick, journey.tick()) <= leg.last}
    on.click={replay.seek(leg.first)}
  >
    <small>"{leg.first} "</small>
    if leg.is_delivery(journey) { <Icon name={icons.package}/> } else { <Swatch deck={leg.deck}/> }
    {fleet.name_of(leg.deck)}
  </button>
}

fn percent(ticks: Int, span: Int) -> F64 { 100.0 * F64(ticks) / F64(span) }

// A still picture is only painted again when its time or its size changes.
fn keep_painted(canvas: HTMLCanvasElement, journey: Journey) {
  var painted: (F64, Int, Int)? = none
  loop {
    _ = await Window.next_frame()
    wanted = (replay.time, Int(canvas.client_width), Int(canvas.client_height))
    if painted == wanted { continue }
    painted = wanted
    (pen, lens) = fresh_pen(canvas) else continue
    paint_trail(pen, Scene { sky: journey.sky, lens, time: replay.time }, journey)
  }
}
