import browser
import ./paint/ground { paint_ground }
import ./paint/pen { fresh_pen }

// The city's ground, with the caller's own canvas over it for whatever moves.
pub view MapView(city_number: Int, children: view()) {
  <div class="map">
    <canvas
      key={city_number}
      aria-hidden="true"
      on.mount={keep_painted(element, city_number)}
    ></canvas>
    children()
  </div>
}

fn keep_painted(canvas: HTMLCanvasElement, city_number: Int) {
  ResizeObserver(_ => {
    (pen, lens) = fresh_pen(canvas) else return
    paint_ground(pen, lens, city_number)
  }).observe(canvas)
}
