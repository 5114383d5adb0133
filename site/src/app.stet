import browser
import ./city { City }
import ./map_view { MapView }
import ./paint/pen { fresh_pen }
import ./paint/traffic
import ./scene { Scene }

var city = City(1)

fn animate(canvas: HTMLCanvasElement) {
  loop {
    seconds = (await Window.next_frame()) / 1000.0
    (pen, lens) = fresh_pen(canvas) else continue
    scene = Scene { sky: @city.sky(), lens, time: seconds * 5.0, seconds }
    traffic.paint_clouds(pen, scene)
    traffic.paint_loops(pen, scene, 0.3)
    traffic.paint_towers(pen, scene)
    traffic.paint_ships(pen, scene)
  }
}

view Page() {
  <main>
    <MapView city_number={@city.number}>
      <canvas role="img" aria-label="The sky" on.mount={await animate(element)}></canvas>
    </MapView>
  </main>
}
