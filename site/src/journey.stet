// A journey through a sky. The player and the search both make theirs with `Journey.go`, and the
// type's claim means that there's no other way to get anywhere.
import ./sky { Deck, Sky, Tick, parcel_count }

pub spec fn is_legal(sky: Sky, decks: [Deck]) -> Bool {
  decks.size >= 1
    and decks[0] == sky.depot
    and every tick in 1..decks.size { sky.allows(decks[tick - 1], decks[tick], tick - 1) }
}

// `decks` has the deck that the courier stood on at each tick so far.
pub type Journey {
  pub readonly sky: Frozen<Sky>,
  pub readonly decks: List<Deck>,
  pub readonly step_count: Int = 0,
}
  claim is_legal(@sky, @decks)
  claim @step_count == steps_in(@decks)

spec fn steps_in(decks: [Deck]) -> Int {
  if decks.size < 2 { return 0 }
  last = decks.size - 1
  steps_in(decks[..last]) + (if decks[last] == decks[last - 1] { 0 } else { 1 })
}

pub fn Journey.new(sky: Frozen<Sky>) -> Journey {
  claim result.sky == sky and result.decks == [sky.depot] and result.step_count == 0

  Journey { sky, decks: [sky.depot] }
}

// Makes a journey over again from its decks, if the timetable allows it.
pub fn Journey.retrace(sky: Frozen<Sky>, decks: [Deck]) -> Journey? {
  claim (result is not none) == is_legal(sky, decks)
  claim if result is some(journey) { journey.sky == sky and journey.decks == decks }

  if decks.first() != sky.depot { return none }
  var journey = Journey(sky)
  for tick in 1..decks.size {
    if not journey.go(decks[tick]) { return none }
  }

  journey
}

pub fn Journey.tick(self) -> Tick { @decks.size - 1 }

pub fn Journey.deck(self) -> Deck { @decks[@tick()] }

// Whether a deck is in the courier's reach at a tick. After the present one, that's if they stay
// where they are. The claims share this with the code, so it has its own.
pub fn Journey.reaches(self, deck: Deck, tick: Tick) -> Bool {
  claim if tick < @decks.size { result == @sky.can_step(@decks[tick], deck, tick) }
  claim if tick >= @tick() { result == @sky.can_step(@deck(), deck, tick) }

  @sky.can_step(@decks[min(tick, @tick())], deck, tick)
}

pub fn Journey.reaches_now(self, deck: Deck) -> Bool {
  claim result == @sky.can_step(@deck(), deck, @tick())

  @reaches(deck, @tick())
}

// Spends one tick in going to a deck. Returns false, and spends nothing, if that's out of reach.
pub fn Journey.go(edit self, to: Deck) -> Bool {
  claim result == old (to == @deck() or @reaches_now(to))
  claim if result { @decks == old @decks + [to] } else { identical(self, old self) }
  claim identical(@sky, old @sky)
  claim @step_count == old @step_count + (if @deck() == old @deck() { 0 } else { 1 })

  if not @sky.allows(@deck(), to, @tick()) { return false }
  if to != @deck() { @step_count += 1 }
  @decks.push(to)
  true
}

pub fn Journey.wait(edit self) {
  claim @decks == old @decks + [old @deck()] and identical(@sky, old @sky)

  _ = @go(@deck())
}

// A parcel is delivered at the first tick that the courier stands at its address.
pub fn Journey.delivered_at(self, parcel: Size) -> Tick? {
  require parcel < parcel_count

  spec address = @sky.addresses[parcel]
  claim match result {
    some(tick) => tick < @decks.size and @decks[tick] == address and not @decks[..tick].has(address)
    none => not @decks.has(address)
  }

  @decks.find(@sky.addresses[parcel])
}

pub fn Journey.is_complete(self) -> Bool {
  claim result == every parcel in 0..parcel_count { @delivered_at(parcel) is not none }

  @sky.addresses.all(address => @decks.has(address))
}

// Whether a parcel that's still in the bag is addressed to this deck.
pub fn Journey.is_due_at(self, deck: Deck) -> Bool {
  claim result == any parcel in 0..parcel_count {
    @sky.addresses[parcel] == deck and @delivered_at(parcel) is none
  }

  @sky.addresses.has(deck) and not @decks.has(deck)
}
