# Mind the Sky Gap

A game in a web page. You're a courier with three parcels and no ticket. Thirty-six airships loop
over a generated city, and you cross it by stepping between them as they pass. Afterward the page
draws your journey beside the earliest one that the timetable allowed, and you can replay both or
race its ghost.

It's written in Stet, whose pages are experimental. It has been tried only in Chromium.

    stet run --watch     # serves it at http://127.0.0.1:8080
    stet prove           # proves the claims
    stet test            # runs the tests, of which the page's need Chromium
    stet test --scripts  # also drives the built site in Chromium, from test/
    stet release         # writes the site to site/dist

## How to play

Stand on each of the three towers with a gold pin, in any order, in as few ticks as you can.

- **Step** to whatever is outlined in white, with Space, the big button, a press inside the outline,
  or a click, a tap or Enter on its row in the list, which says "Step". If several are alongside, a
  press on another's row marks that one, and a second steps there.
- **Mark** a ship, on the map, in the list or with ↑ and ↓, to see its loop. It gets the outline
  when it comes in reach. With Shift, those keys go through all the ships, listed or not.
- **Skip** with → to the marked connection, or else to the next one. A skip stops early for a tower
  that's due a parcel.
- **Pause** with P. Only ticks count, and skips and steps work during a pause, so the game can be
  played in turns.
- **Plan** with L. Add decks by their rows or on the map, and see the tick that you'd reach each. ↑
  and ↓ go through the rows, Enter adds or removes one, and L or Escape closes the planner.

There's a city for each day, by UTC, and `?city=123` opens any of 1 to 999999. Your best time in each
is kept in the browser, and so is your round.

## The rules

1. A ship's place is given for each whole tick, and repeats every lap.
2. A step succeeds only while two gangways are within 64 paces. It takes one tick.
3. A step goes to the ship or tower that was highlighted before the press.
4. The earliest journey is found under the same rules that bind the player.

The brief left these open.

- If several are in reach, the highlight goes to the marked one, or else to a tower that's due a
  parcel. Otherwise it stays where it is, and the deck that you've just left comes last.
- A press with nothing in reach costs nothing. A press is ignored for 0.3 seconds after one that
  steps, stops a skip or starts the round. It's ignored for 0.15 after a skip ends by itself, or the
  highlight jumps by itself from one deck to another. No tick ends in that time.
- For 0.3 seconds after any step, a press on the map or on a row does nothing, not even to the mark.
  ↑ and ↓ still mark.
- However the help is closed, even by Start over or New city, presses are then ignored for 0.3
  seconds. In that time the map and the rows, the planner's too, do nothing at all. Nor do Enter,
  Space, Escape or the big button, even to stop a skip. The other keys work, so ↑ and ↓ still mark.
- On the map, all that's on or inside the white outline belongs to that deck, even where another is
  on top of it. Elsewhere a press goes to the nearest deck. The list has every deck that's in reach,
  so one that's covered can be marked there.
- For 0.3 seconds after the clock gives an unmarked deck the outline when no deck had it, a press on
  that deck on the map marks it and doesn't step. Once it's marked, a press on it steps. That goes
  for the end of a skip too, after the 0.15 seconds in which a press is ignored.
- A click or a tap on the big button steps only if that named the same deck when it went down and
  when it came up. One that goes down in the 0.3 seconds in which presses are ignored never steps,
  however long it's held. In a skip it stops that, whatever it went down on.
- A press on a row of the list does what one on its deck on the map would, with the same guards. So
  the outlined deck's row steps, and any other marks or unmarks its deck. A row says "Step" only
  while a press would step, and so not in a skip or while a guard holds. ↑ and ↓ only mark.
- A click or a tap belongs to the row that it went down on, however the list moves before it comes
  up. It steps only if that row said "Step" at both moments. One that began before the deck arrived
  marks or unmarks it, however long it's held, and so does one whose row has stopped saying "Step".
  Sliding off the row calls it off. For half a second, the rest of a double click or tap is dropped
  if another row has come under the pointer.
- Rows that are alongside keep the order in which they came, even across a step, and a newcomer goes
  after them, marked or not. Decks that come in the same tick are in the fleet's order.
- When the marked deck or a tower that's due a parcel gets the outline, the list scrolls to its row.
- The clock slows while something is in reach. During a skip nothing is highlighted, and Space or
  the big button only stops the skip. Marking stops it too. During any skip the pause button says
  Pause, and it and P stop the skip and leave the game paused. They still mean Pause for 0.3 seconds
  after a skip ends by itself.
- While the marked deck or a tower that's due a parcel is alongside, a skip goes just one tick. So
  one → too many loses it only if that was its last tick in reach.
- A city is kept only if its earliest journey takes 150 to 320 ticks, with at least three steps from
  ship to ship.

### Plans

- A plan is a list of decks. Each is taken at its first chance after the one before, or from now for
  the first, so its ticks always run from where the courier is. With no chance within 480 ticks an
  entry says "no connection", the plan is broken, and later entries have no tick.
- The planner offers every deck that comes in reach of the plan's end within 480 ticks, soonest
  first. It offers none if the plan is broken or delivers every parcel that's left. It never suggests
  a route. Its map shows the sky at the last timed entry, and a press there on a deck that isn't
  offered does nothing.
- Equal neighbors become one. A first entry that's the courier's own deck goes, and so do entries
  after the last parcel's, even in a broken plan.
- Opening the planner stops any skip and pauses. While it's open nothing is outlined, and nothing
  steps, skips or resumes. Closing leaves the game paused, and presses are ignored for 0.3 seconds.
- Closing it marks the plan's first deck, and stepping there crosses that off and marks the next.
  Both replace any other mark. Whenever nothing else is marked the first deck is, so that mark can't
  be cleared, and it goes when its entry does. Marking something else leaves the plan alone.
- In play the page shows the next entry, the last tick or that the plan is broken, and how far that
  tick has moved since the planner was closed. A plan that was broken then has nothing to compare.
- Planning never takes a step, costs a tick or delivers a parcel. Planned rounds count for best
  times. Start over, Try again and Race the earliest begin with no plan.

### Saved rounds

In these rules, having a plan counts as having a step.

- From its first step, a round is saved in the browser, one for each of the 20 cities played most
  lately. Just opening a city doesn't count as playing it. Best times are never dropped.
- Opening the city again gives the round as it was left: its tick, journey, deliveries, mark,
  highlight, race, plan and how far that has moved. It's paused, with no skip, menu or planner, and
  presses are ignored for 0.3 seconds. A finished round comes back as its results.
- A round that's left with the planner open comes back as if that had been closed. A plan that names
  an unknown deck is dropped, and its round kept. Emptying the plan of a round with no step drops
  its save, but not one that another tab has made since.
- Coming back never takes a step or costs a tick, and nothing saved can give a journey that the rules
  forbid. A saved round that's damaged, or that the timetable doesn't allow, is dropped, and only
  that city opens at its briefing.
- Once a round has a step, its city is in the address, so a reload finds it after midnight. A fresh
  visit to the bare address opens today's city.
- Start over asks first if the unfinished round has a step. It drops the city's saved round, and so
  do Try again and Race the earliest.
- Back, a reload and New city ask only if the round has a step and isn't the one that's saved. A
  phone may not ask at a reload. If the browser won't save a round, play goes on, and its earlier
  save is dropped, since that's not the round as it was left.
- With one city in two tabs, neither changes what the other shows. Once one has saved the round, the
  other plays on unsaved, and asks before it's left. Its clock never saves over that round, and nor
  does pausing, resuming, hiding or showing it, or opening or closing its help or planner. If
  that round is dropped, the clock saves again.
- A step, a skip, a change of mark or a change of plan does save its tab's round over another's, and
  that tab's clock then saves as usual. A browser has no lock on its storage, so if two tabs save
  within a few milliseconds, either may win, and the other then asks before it's left.

## What's proved

These hold for every timetable, with three limits.

- They're about the rules, and not the page around them. Which deck or row a pointer is on, what a
  held press meant when it went down, passing each press on, drawing, and when a round is saved are
  only tested.
- They say what happens as ticks pass. That the clock, or a skip, keeps running is only tested.
- Seconds are counted in frames, so they don't pass in a hidden tab.

**The sky**

- A deck is at each spot of its timetable in turn, one to a tick, on every lap. Two decks are in
  reach exactly when they're within a circle of 64 paces, and that works both ways (sky.stet).
- Every journey, the player's or the search's, starts at the depot, and in each tick either stays
  put or takes a step that's in reach (journey.stet).
- Wherever a courier has got to, in any city, there's a way to deliver the parcels that are left.
  That says nothing of how long it takes, or of a deck that nobody can get to (way_back.stet).

**The highlight and the press**

- During play, outside a skip or the planner, a deck is highlighted exactly when one is in reach.
  It's the marked one if that's in reach, and otherwise a tower that's due a parcel if one is. The
  deck that you've just left comes last. The highlight leaves a deck that's in reach only for one of
  those three reasons (courier.stet).
- Whatever the order of frames, marks, skips, pauses and menus, the courier changes decks only by a
  press, and then goes to the deck that's highlighted as the press takes effect. For the big button
  and a row, that's when the pointer comes up. Space does step if a deck is highlighted, unless
  presses are being ignored, the menu is open or the round hasn't begun. A round keeps to one city
  (round.stet).
- A click on the big button steps only to the deck that was highlighted both as it went down and as
  it came up. It then does what Space would, unless it went down in a wait of 0.3 seconds. In a skip
  it always does what Space would (round.stet).
- Presses are ignored for 0.3 seconds after a step, the help's closing, the start of the round, or a
  skip that Space or the big button stops. They're ignored for 0.15 after a skip ends, or the
  highlight jumps, by itself. Marking or pausing starts no such wait, even if it stops a skip
  (pacer.stet, round.stet).
- In the wait after a step or the help, no press on the map or on a row of the list does anything,
  whenever it went down. After the help, no press stops a skip or changes the plan either. The other
  waits cover only steps and presses on the highlighted deck, so a press elsewhere can still change
  or clear the mark (round.stet). That Start over and New city start the help's wait is only tested.
- No tick ends while presses are ignored or the menu is open, or in a pause except by a step or a
  skip. A frame ends at most one tick (round.stet).
- A press on the map steps only if it's on the highlighted deck. For 0.3 seconds after the clock
  outlines an unmarked deck when none was outlined, a press on that deck marks it instead. Otherwise,
  or once it's marked, the press steps, unless presses are being ignored (round.stet).
- Outside the wait after a step or the help, a press on a row does what one on its deck on the map
  would. But if it didn't mean a step when the pointer went down on that row, it does what it meant
  then. It steps only if that deck is in reach and highlighted, and presses aren't being ignored. The
  row of a deck that's still to come marks or unmarks it, and marking never takes a step or costs a
  tick (round.stet).
- P during a skip, or within 0.3 seconds after one ends by itself, leaves the game paused with no
  skip. Only P ends a pause, and never while the planner is open (round.stet).
- A mark stays until the player changes it, steps to that deck or the plan's first, changes the plan
  or closes the planner (courier.stet, round.stet).

**Skips and the list**

- After the tick that it starts from, a skip never runs past one at which the marked deck, or a
  tower that's due a parcel, is in reach. Unless the player stops it, it ends at the first such
  tick, or if the marked deck isn't on its way, at any earlier arrival (board.stet, round.stet).
- Each row of the list is its deck's next connection, and the rows are in order. The list has every
  deck that's in reach, and any marked deck or due tower that's coming. The list and the skip look
  480 ticks ahead (board.stet). A deck stays in reach for all the ticks that its row has left. That
  it's gone just after them is only tested.
- A row that's alongside is never overtaken, by a newcomer or any other. Whatever is ahead of it after
  a mark, a tick or a step was ahead of it before (board.stet).
- A row names just the addresses still to be served that its ship passes, in the order that a
  courier who boards it at the first chance gets to them (board.stet).

**The earliest journey**

- The search's journey delivers all three parcels, and no legal journey does so sooner. If it finds
  none, there's none by its deadline (search.stet). Every city carries such a journey, of 150 to 320
  ticks (city.stet), and no finished round in it comes out ahead of that one (verdict.stet).
- With the clock running and frames of any length, a player who marks and presses between frames
  can keep to that journey at every tick (perfect_play.stet).
- The legs that a journey is split into cover each of its ticks once, on the right deck (legs.stet).

**Plans**

- Each entry's tick is that of its first chance after the one before, and the ticks stop just at an
  entry with no chance in 480 (plans.stet).
- A plan tells the truth. A player who closes the planner, marks nothing else, and steps to each
  entry in the first tick that it's outlined, arrives at exactly the plan's ticks. That holds
  whatever the frames, pauses and skips between (planned_play.stet).
- Planning never takes a step, costs a tick or delivers a parcel. While the planner is open the game
  is paused, with no skip and nothing highlighted. Closing it marks the first entry, and presses are
  then ignored for 0.3 seconds (round.stet).
- In every city, adding the earliest journey's decks at tick 0 gives a plan that finishes at its
  tick. No plan finishes sooner, whenever it's made (planned_play.stet).
- The offers are just the decks that come in reach of the plan's end within 480 ticks, soonest first,
  and there are none after a broken or finished plan. Only those can be added. Each names just the
  unserved addresses that it passes, with their first ticks (plans.stet, courier.stet).
- A plan never has equal neighbors, begins with the courier's own deck, or goes on after its last
  parcel. A step to its first deck crosses off just that entry and marks the next. Any other step
  drops only entries after the last parcel's, and marks and ticks drop none. While there's a plan,
  something is marked, and clearing the mark puts it on the first entry (courier.stet). That a
  removal loses no more entries than it should is only tested, against a slow model.

**Saved rounds**

- A round with a step or a plan is read back from its saved text with the same journey, count of
  steps, mark, highlight, race and plan, and the same tick to measure the plan's delay from. That
  assumes that any mark is on a deck of its city (saved_round.stet).
- A save whose text can be read is refused exactly when its journey breaks the timetable or goes on
  after the last delivery, it has neither a step nor a plan, or its mark is on no deck. One that's
  accepted has just the saved ticks, and no plan if that named an unknown deck. All that's proved
  above holds of it (saved_round.stet).
- It comes back paused, with no skip, menu or planner, and with presses ignored for 0.3 seconds. It's
  at its results exactly when all three parcels are delivered (round.stet).

The proofs stop at `Round` and its saved text. game.stet holds one, passes each key, button and tap
on to it, saves it, and replaces it for a fresh start or another city. "Highlighted" above means
`Round.aim`, which the big button names at once and the map outlines in the next frame.

## What's only tested

- That game.stet and the views pass things on rightly. One page test makes 120 random moves, and
  checks that each step goes to the deck that the button offered. Another presses rows between 60
  random moves, and checks that just those that say "Step" do.
- That a click, a tap or Enter on a row steps, that such a step delivers, crosses off and is saved,
  that a held press remembers how it began, and how "Step" fits a phone. Those are tried in city 1.
- That a click or a tap belongs to the row that it went down on, and that the big button remembers
  what it named. Two tests hold them through random skips and marks, with a mouse and with a finger.
- That the second half of a double press on the help changes nothing else. That's tried with keys and
  double clicks on each screen's controls. On a button other than the big one or a row, it's Stet
  that drops such a click, and only if the browser counts it as a double one.
- All that's drawn or listed, including that a ship is drawn at its timetable's spot and that the
  outline is on the deck that the rules chose. Page tests read back pixels, figures and lists.
  While the clock runs, ships are drawn between ticks, so one in reach can be just off the circle.
- The planner's lists, map and keys, the figures shown for a plan in play, and how it fits a phone.
  Page tests read those back in city 1.
- Which deck a press on the map is on. That's tried in crowds, with a mouse and on a phone.
- That the earliest journey can be played to its end. The page plays it in turns in city 1, and with
  the clock running in three others. The rules alone play it in generated cities, at even and uneven
  frame rates. The tests' player reacts within a frame, which a person won't.
- When a round is saved, opened and dropped: the 20 cities, two tabs, full storage, damaged text,
  midnight, an open planner, an emptied plan, and the questions before one is lost. A script tries
  Back from another site, to a page that the browser has kept alive. One test makes random moves
  between another tab's saves, heard and unheard, and checks whose round is stored.
- How fast the clock runs, which rows fill the rest of the list, the keys, links and best times,
  and which day it is.
- That a number yields a city at all, that its ships keep moving and fly smoothly, that its earliest
  journey has three steps from ship to ship, and that no lap is as long as 480 ticks. The tests try
  those on some hundreds of cities at most.

All 999999 cities were also generated once, outside the tests. Each number yields one, and the
longest lap is 390 ticks. Only No. 692318 has decks that are cut off from the rest: the Opera and
the green ships, which no courier can get onto and no parcel goes to.

Nobody has listened to the sound. Only its switch is tested.

## The code

It's all in site/src.

- **Rules:** sky, journey, search, courier, board, plans, legs, verdict, pacer, round and saved_round.
- **Proofs that the page doesn't run:** perfect_play, planned_play and way_back.
- **The generator:** city, routes and fleet.
- **State:** game, choice, saves, records, replay and sound.
- **Views:** app, panel, board_view, planner_view, sky_view, map_view, menu, results and keys.
- **Drawing:** paint/, with point, lens and scene for where things go.

The page uses Stet's look, icons, dialog, list_keys, shortcuts and toasts. It leaves out
extra/zoomable and extra/gestures, since planning needs the whole sky in view, so a tall screen turns
the map on its side instead. It leaves out extra/data_table, since the connections, the offers and
the legs are short lists of buttons whose order is their meaning, and extra/sortable, since each
entry of a plan depends on the one before. The planner isn't a dialog, since the map has to take
presses beside it.
