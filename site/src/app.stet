import ./map_view { MapView }

view Page() {
  <main><MapView city_number={1}><h1>"Mind the Sky Gap"</h1></MapView></main>
}
