// The timetable, and the one rule that says when a courier may step from one deck to another.
// Everything here is in whole ticks and whole paces, so no rounding can decide a step.

// How far apart two gangways can be, in paces, and still meet.
pub const reach = 64

pub const parcel_count = 3

pub type Tick = Size
pub type Paces = Int where -100_000 <= it <= 100_000
pub data Spot { x: Paces, y: Paces }

// A deck is anything that can be stood on. It's known by its position in the sky's list.
pub type Deck = Size

// Where a deck's gangway is at each tick of one lap. A tower's track is a single spot.
pub type Track = List<Spot> where it.size >= 1

// The courier starts at the depot, and has one parcel for each address.
pub data Sky { tracks: List<Track>, depot: Deck, addresses: [Deck; parcel_count] }

pub fn Sky.spot(self, deck: Deck, tick: Tick) -> Spot {
  require deck < @tracks.size

  track = @tracks[deck]
  track[tick % track.size]
}

pub fn squared_gap(a: Spot, b: Spot) -> Int {
  (across, down) = (Int(a.x) - b.x, Int(a.y) - b.y)
  across * across + down * down
}

pub fn Sky.can_step(self, from: Deck, to: Deck, tick: Tick) -> Bool {
  from != to
    and from < @tracks.size
    and to < @tracks.size
    and squared_gap(@spot(from, tick), @spot(to, tick)) <= reach * reach
}

// In each tick a courier either stays put or takes one step.
pub fn Sky.allows(self, from: Deck, to: Deck, tick: Tick) -> Bool {
  from == to or @can_step(from, to, tick)
}

// The decks that can be stepped to from this one.
pub fn Sky.alongside(self, from: Deck, tick: Tick) -> List<Deck> {
  claim every to: Deck { result.has(to) == @can_step(from, to, tick) }

  var found = List<Deck>()
  for to in 0..@tracks.size {
    invariant every deck: Deck {
      found.has(deck) == (deck < to and @can_step(from, deck, tick))
    }

    if @can_step(from, to, tick) { found.push(to) }
  }

  found
}

// Reach is a circle of 64 paces, edge and all. The sum and the limit are written out afresh, so
// that a slip in `squared_gap` or `reach` can't hide here too.
pub proof fn reach_is_a_circle(sky: Sky, from: Deck, to: Deck, tick: Tick) {
  require from != to and from < sky.tracks.size and to < sky.tracks.size

  spec across = Int(sky.spot(from, tick).x) - sky.spot(to, tick).x
  spec down = Int(sky.spot(from, tick).y) - sky.spot(to, tick).y
  claim sky.can_step(from, to, tick) == (across * across + down * down <= 64 * 64)
}

pub proof fn steps_join_two_real_decks(sky: Sky, from: Deck, to: Deck, tick: Tick) {
  require sky.can_step(from, to, tick)
  claim from != to and from < sky.tracks.size and to < sky.tracks.size
}

pub proof fn gangways_work_both_ways(sky: Sky, a: Deck, b: Deck, tick: Tick) {
  claim sky.can_step(a, b, tick) == sky.can_step(b, a, tick)
}

// A deck is at each spot of its track in turn, one to a tick, from tick 0 and on every lap.
pub proof fn decks_keep_their_timetable(sky: Sky, deck: Deck, laps: Size, row: Size, tick: Tick) {
  require deck < sky.tracks.size and row < sky.tracks[deck].size
  require tick == laps * sky.tracks[deck].size + row
  claim sky.spot(deck, tick) == sky.tracks[deck][row]
}
