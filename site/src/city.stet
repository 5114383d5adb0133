// Generates a city from its number: the timetable, the three addresses, and the journey to beat.
import random { Rng }
import ./fleet { Line, Tower, ships_a_line, tower_count }
import ./journey { Journey }
import ./routes
import ./search
import ./sky { Deck, Sky, Spot, Track }

pub type CityNumber = Int where 1 <= it <= 999_999

// A layout is thrown away unless its earliest journey is of a good length, and needs some steps
// from ship to ship.
const shortest_round = 150
const longest_round = 320
const fewest_midair_steps = 3

pub type City { pub readonly number: CityNumber, pub readonly best: Journey }
  claim @best.is_complete()
  claim search.is_unbeatable(@best)
  claim 150 <= @best.tick() <= 320

pub fn City.new(number: CityNumber) -> City {
  claim result.number == number

  var rng = random.new(number)
  loop {
    best = search.earliest(Frozen.of(lay_out(edit rng)), longest_round) else continue
    if best.tick() >= shortest_round and midair_steps(best) >= fewest_midair_steps {
      return City { number, best }
    }
  }
}

pub fn City.sky(self) -> Frozen<Sky> { @best.sky }

const name_starts: List<Text> = [
  "Alder", "Bram", "Cinder", "Dun", "Ever", "Fal", "Gale", "Harrow", "Isen", "Kings", "Lark",
  "Marl", "Nether", "Orms", "Pen", "Quarl", "Raven", "Stan", "Tarn",
]

const name_ends: List<Text> = [
  "bridge", "mouth", "wick", "haven", "minster", "ford", "gate", "bury", "mere", "stow", "port",
]

pub fn City.name(self) -> Text {
  name_starts[@number % name_starts.size] + name_ends[@number % name_ends.size]
}

fn lay_out(edit rng: Rng) -> Sky {
  towers = routes.place_towers(edit rng, tower_count)
  var tracks: List<Track> = []
  for tower in towers { tracks.push([tower.nearest_spot()]) }
  for index in 0..Line.all.size {
    lap = routes.plan_lap(edit rng, towers[index % tower_count], towers, ships_a_line)
    head_start = rng.below(lap.size)
    for ship in 0..ships_a_line {
      tracks.push(starting_at(lap, head_start + ship * lap.size / ships_a_line))
    }
  }

  var others: List<Deck> = List.filled_by(tower_count - 1, index => index + 1)
  rng.shuffle(edit others)
  Sky { tracks, depot: Int(Tower.post_office), addresses: [others[0], others[1], others[2]] }
}

fn starting_at(lap: [Spot], first: Size) -> Track {
  List.filled_by(lap.size, tick => lap[(first + tick) % lap.size])
}

fn midair_steps(journey: Journey) -> Int {
  var count = 0
  for tick in 0..journey.tick() {
    (from, to) = (journey.decks[tick], journey.decks[tick + 1])
    if from != to and fleet.is_ship(from) and fleet.is_ship(to) { count += 1 }
  }

  count
}
