// The map that the game is played on.
import browser
import ./board_view
import ./game
import ./lens { Lens }
import ./map_view { MapView }
import ./pacer { frame_time }
import ./paint/pen { fresh_pen }
import ./paint/play { Cues, paint_briefing, paint_look_ahead, paint_play }
import ./planner_view
import ./point { Point }
import ./scene { Scene }

// The pointer is kept, and not the deck under it, since ships fly out from under a still mouse.
var pointer: Point? = none

pub view SkyView() {
  <MapView city_number={game.city.number}>
    <canvas
      role="img"
      aria-label="The sky over {game.city.name()}"
      on.mount={await animate(element)}
      on.pointerdown={press(event)}
      on.pointermove={if not event.touch { @pointer = Point { x: event.x, y: event.y } }}
      on.pointerleave={@pointer = none}
    ></canvas>
    if game.look_ahead is some(ahead) {
      <p class="look-ahead"><span>"Look ahead: tick {ahead.tick()}"</span></p>
    } else if game.is_at_rest {
      <p class="paused">"Paused"</p>
    }
  </MapView>
}

fn press(event: PointerEvent) {
  if game.phase != :playing or event.button != 0 { return }
  scene = scene_in(Lens { width: event.width, height: event.height })
  game.press_map(scene.deck_under(Point { x: event.x, y: event.y }, game.aim))
}

fn scene_in(lens: Lens, seconds: F64 = 0.0) -> Scene {
  time = if game.phase == :briefing {
    seconds * 4.0
  } else if game.look_ahead is some(ahead) {
    F64(ahead.tick())
  } else {
    F64(game.tick) + game.pacer.lead
  }

  Scene { sky: game.city.sky(), lens, time, seconds }
}

// The game moves on and is painted in the same frame, so a press never meets a stale highlight.
fn animate(canvas: HTMLCanvasElement) {
  @pointer = none
  var last_frame = await Window.next_frame()
  loop {
    now = await Window.next_frame()
    game.run_frame(frame_time(now - last_frame))
    last_frame = now
    is_still = Window.matches_media("(prefers-reduced-motion: reduce)")
    paint(canvas, seconds: if is_still { 0.0 } else { now / 1000.0 })
  }
}

fn paint(canvas: HTMLCanvasElement, seconds: F64) {
  (pen, lens) = fresh_pen(canvas) else return
  scene = scene_in(lens, seconds)
  if game.phase == :briefing { return paint_briefing(pen, scene, game.courier.journey) }
  hovered = if @pointer is some(pointer) {
    scene.deck_under(pointer, game.aim)
  } else if game.is_planning {
    planner_view.hovered
  } else {
    board_view.hovered
  }

  if game.look_ahead is some(ahead) {
    offered = game.offers.map(offer => offer.deck)
    return paint_look_ahead(pen, scene, ahead, game.path, offered, hovered)
  }

  paint_play(pen, scene, game.courier.journey, Cues {
    aim: game.aim,
    previewed: [hovered, game.courier.mark, game.aim].filter_map(deck => deck),
    connections: game.connections,
    planned_path: game.path,
    ghost: if game.is_racing { game.city.best } else { none },
    since_step: game.pacer.since_step,
  })
}
