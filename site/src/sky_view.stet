// The map that the game is played on.
import browser
import ./game
import ./map_view { MapView }
import ./pacer { hop_seconds }
import ./paint/pen { fresh_pen }
import ./paint/play { paint_briefing, paint_play }
import ./scene { Scene }

pub view SkyView() {
  <MapView city_number={game.city.number}>
    <canvas role="img" aria-label="The sky" on.mount={await animate(element)}></canvas>
  </MapView>
}

// The game moves on and is painted in the same frame, so a press never meets a stale highlight.
fn animate(canvas: HTMLCanvasElement) {
  var last_frame = await Window.next_frame()
  loop {
    now = await Window.next_frame()

    // A hidden tab gets no frames, so a long gap counts as a short one.
    game.run_frame(min(now - last_frame, 100.0) / 1000.0)
    last_frame = now
    is_still = Window.matches_media("(prefers-reduced-motion: reduce)")
    paint(canvas, seconds: if is_still { 0.0 } else { now / 1000.0 })
  }
}

fn paint(canvas: HTMLCanvasElement, seconds: F64) {
  (pen, lens) = fresh_pen(canvas) else return
  sky = game.city.sky()
  if game.phase == :briefing {
    paint_briefing(pen, Scene { sky, lens, time: seconds * 4.0, seconds }, game.courier)
  } else {
    scene = Scene { sky, lens, time: F64(game.tick) + game.pacer.lead, seconds }
    paint_play(pen, scene, game.courier, hop: min(game.pacer.since_step / hop_seconds, 1.0))
  }
}
