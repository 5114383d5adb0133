# Mind the Sky Gap

This is a game in a web page, about catching connections. You're a courier with three parcels and no
ticket. Thirty-six airships loop over a generated city, and you cross it by stepping between them as
they pass. Afterward the page draws your journey beside the earliest one that the timetable allowed,
and you can replay both or race its ghost.

It's written in Stet, whose pages are experimental. It has been tried only in Chromium.

## How to play

Stand on each of the three towers with a gold pin, in any order, in as few ticks as you can. A
*tick* is one beat of the timetable, and a *deck* is a ship or a tower. The list beside the map has
a row for each deck that's alongside or coming soon.

- **Step** to the deck that's outlined in white. Use Space, the big button, a press inside the
  outline, or a click, a tap or Enter on its row.
- **Mark** any other deck to see its loop, by a press on it or its row, or with ↑ and ↓. With Shift,
  those keys go through all the ships, listed or not.
- **Skip** ahead with →.
- **Pause** with P. Skips and steps work in a pause, so you can play in turns.
- **Plan** with L. Add decks by their rows or on the map, to see when you'd reach each. ↑ and ↓ go
  through the rows, Enter adds or removes one, and L or Escape closes the planner.
- **Open the help** with ?. It also has Start over and New city.

### A first round

Run this in the project's folder, and open <http://127.0.0.1:8080/?city=1>.

    stet run --watch

Choose **Start the round**, and press P straight away to pause. Peony's row says "for Opera,
Cathedral, Windmill", so that ship passes all three addresses. Then take these turns, with half a
second between presses. After each →, wait for the big button to name the deck.

| Do this | You are then |
|-|-|
| Click Peony's row, press →, and press Space. | aboard Peony at tick 17. |
| Click the Opera's row, press →, and press Space. | at the Opera at tick 95. |
| Press Space. | aboard Peony at tick 96. |
| Click the Cathedral's row, press →, and press Space. | at the Cathedral at tick 218. |
| Press Space. | aboard Peony at tick 219. |
| Click the Windmill's row, press →, and press Space. | at the Windmill at tick 257. |

The results say "First-class post", and "You finished 43 ticks after the earliest journey." Yours
took 257 ticks and 6 steps. The earliest takes 214 ticks and 9 steps, and leaves Peony for Jay.

## The rules

### The sky

- A ship's place is given for each whole tick, and repeats every lap. Only ticks count, and the
  clock slows while something is in reach.
- A step succeeds only while two gangways are within 64 paces. It takes one tick, and goes to the
  deck that was outlined before the press. A press with nothing in reach costs nothing.
- If several decks are in reach, the outline goes to the marked one, or else to a tower that's due a
  parcel. Otherwise it stays where it is, and the deck that you've just left comes last.
- The earliest journey is found under the same rules that bind the player. A city is kept only if
  that takes 150 to 320 ticks, with at least three steps from ship to ship.
- There's a city for each day, by UTC, and `?city=123` opens any of 1 to 999999.

### The map, the list and the big button

- On the map, all that's on or inside the outline belongs to that deck, even under another.
  Elsewhere a press goes to the nearest deck, or clears the mark if none is near.
- A press on the outlined deck steps, and one on any other marks or unmarks it. So another deck
  that's alongside takes two presses. A row does what its deck on the map would, and says "Step"
  only while a press would step. ↑ and ↓ only mark.
- The list has every deck that's in reach. Those rows keep the order in which they came, even across
  a step and whatever is marked. Decks that come in the same tick are in the fleet's order.
- When the marked deck or a tower that's due a parcel gets the outline, the list scrolls to its row.
- A click or a tap on a row or the big button steps only if that offered the same step both when it
  went down and when it came up.
- A click or a tap belongs to the row that it went down on, however the list moves, and sliding off
  calls it off. If it began before the deck arrived, or the row has stopped saying "Step", it marks
  or unmarks that deck. For half a second, the rest of a double click or tap is dropped if another
  row has come under the pointer.

### Skips

- A skip goes to the marked connection, or else to the next one, and stops early for a tower that's
  due a parcel. While the marked deck or such a tower is alongside, it goes just one tick.
- Nothing is outlined during a skip. Marking stops it, and so do Space and the big button, whatever
  that said when it went down. P and the pause button, which says Pause, stop it and leave the game
  paused.

### Waits

Just after something changes, a press was probably meant for what was there before. So each of these
starts a short wait. Whatever a wait doesn't block still works, so ↑ and ↓ mark in any of them. Each
of the first four blocks all that the one before it does.

| After | Seconds | What happens meanwhile |
|-|-|-|
| A skip ends by itself, or the outline jumps by itself from one deck to another. | 0.15 | Nothing steps, no tick ends, and a press on the outlined deck is ignored. |
| The round starts or comes back, Space or the big button stops a skip, or the planner closes. | 0.3 | Also, a press that goes down on the big button never steps, however long it's held. |
| You step. | 0.3 | Also, the map and the rows do nothing, not even to the mark. |
| The help closes, even by Start over or New city. | 0.3 | Also, the planner's map and rows do nothing, and nor do Enter, Space, Escape or the big button, even to stop a skip. |
| The clock, or the end of a skip, outlines an unmarked deck when none was outlined. | 0.3 | A press on that deck or its row marks it, if presses aren't being ignored. Once it's marked, a press steps. |
| A skip ends by itself. | 0.3 | P and the pause button still mean Pause. |

### Plans

- A plan is a list of decks. Each is taken at its first chance after the one before, starting from
  where the courier is now. With no chance within 480 ticks an entry says "no connection", the plan
  is broken, and later entries have no tick.
- The planner offers every deck that comes in reach of the plan's end within 480 ticks, soonest
  first. It offers none if the plan is broken or delivers every parcel that's left, and it never
  suggests a route. Its map shows the sky at the last timed entry, and only offered decks can be
  added there.
- Equal neighbors become one. A first entry that's the courier's own deck goes, and so do entries
  after the last parcel's, even in a broken plan.
- Opening the planner stops any skip and pauses, and closing it leaves the game paused. While it's
  open nothing is outlined, and nothing steps, skips, resumes, costs a tick or delivers a parcel.
- Closing it marks the plan's first deck, and stepping there crosses that off and marks the next.
  Both replace any other mark. Whenever nothing else is marked the first deck is, so that mark goes
  only with its entry. Marking something else leaves the plan alone.
- In play the page shows the next entry, and the last tick or that the plan is broken. It also shows
  how far that tick has moved since the planner was closed, unless the plan was broken then.
- Planned rounds count for best times. Start over, Try again and Race the earliest begin with no
  plan.

### Saved rounds

In these rules, having a plan counts as having a step.

- From its first step a round is saved in the browser, one for each of the 20 cities played most
  lately. Just opening a city isn't playing it. Your best time in each city is never dropped.
- Opening the city again gives the round as it was left, with its tick, journey, deliveries, mark,
  outline, race, plan and how far that has moved. It's paused, with no skip or help, and any planner
  has been closed. A finished round comes back as its results.
- Coming back never takes a step or costs a tick. A saved round that's damaged, or that the
  timetable doesn't allow, is dropped, and only that city opens at its briefing. A plan that names
  an unknown deck is dropped, and its round is kept.
- Once a round has a step, its city is in the address, so a reload finds it after midnight. A fresh
  visit to the bare address opens today's city.
- Start over, Try again and Race the earliest drop the city's saved round. Start over asks first if
  the unfinished round has a step. Emptying the plan of a round with no step drops its save too, but
  not one that another tab has made since.
- Back, a reload and New city ask only if the round has a step and isn't the one that's saved. If
  the browser won't save a round, play goes on, and its earlier save is dropped.
- With one city in two tabs, neither changes what the other shows. Once one has saved, the other
  plays on unsaved until that round is dropped, or until you step, skip, or change the mark or the
  plan there. Nothing else takes the save back: not its clock, a pause or its end, hiding or showing
  the tab, or a visit to the help or the planner.

## Known limits

- A pinch that begins on the outlined deck steps.
- At 960 by 1050, a plain turn of the wheel doesn't scroll the list.
- In a skip, a double click on the row of a deck that's alongside marks it and boards it.
- A double press on the planner's map can add two decks.
- Try again drops another tab's unfinished round without asking.
- One damaged best time costs the others.
- At 390 by 664, the map turns when the planner closes with a plan.
- If two tabs save within a few milliseconds, either may win, and the other asks before it's left.
- A phone may not ask before a reload.

## What's proved

The proofs hold for every timetable. They're about the rules, up to `Round` and its saved text, and
not the page around them. They say what happens as ticks and frames pass, but not that those keep
coming, and a hidden tab has none. "Outlined" here means `Round.aim`, which the big button names at
once and the map draws in the next frame.

- **The sky.** Decks keep their timetable on every lap, and reach is a circle of 64 paces that works
  both ways. Every journey, the player's or the search's, starts at the depot and takes only steps
  that are in reach. Wherever a courier has got to, the parcels that are left can still be
  delivered, though that may take long (sky, journey, way_back).
- **The outline.** In play, outside a skip or the planner, a deck is outlined exactly when one is in
  reach, and it's chosen by the rule above. A mark stays until the player changes it or the plan,
  steps to that deck or the plan's first, or closes the planner (courier, round).
- **A step.** The courier changes decks only by a press, and goes to the deck that's outlined as
  that takes effect. Space does step to it, unless a wait blocks that, the help is open or the round
  hasn't begun. A press on the map or a row steps just if it's on the outlined deck and no wait
  blocks it. The row of a deck that's still to come marks or unmarks it, and marking costs no tick.
  A held press steps only if it meant that step both times. If it did, or if it's on the big button
  in a skip, it does what Space would. A round keeps to one city (round).
- **The waits.** Each starts, lasts and blocks as the table says. Marking or pausing starts none,
  even if it stops a skip. The page's part in the help's wait is only tested: the three keys, and
  that Start over and New city start it (waits, round).
- **The clock.** A frame ends at most one tick. None ends in the first four waits or while the help
  is open, or in a pause except by a step or a skip. P in a skip leaves the game paused. Only P ends
  a pause, and never in the planner (pacer, round).
- **Skips.** After its first tick, a skip never runs past one at which the marked deck or a due
  tower is in reach. Unless it's stopped, it ends at the first such tick, or if the marked deck
  isn't on its way, at any earlier arrival (skips, round).
- **The list.** Each row is its deck's next connection, in order, and one that's alongside is never
  overtaken. The list has every deck in reach, and any marked deck or due tower that's coming. It
  and a skip look 480 ticks ahead. A deck stays in reach for all the ticks that its row has left. A
  row names just the unserved addresses that its ship passes, in the order that you'd get to them
  (board, connection).
- **The earliest journey.** It delivers all three parcels, and no legal journey does so sooner. If
  the search finds none, there's none by its deadline. Every city carries one of 150 to 320 ticks,
  and no finished round beats it. A player who acts between frames can keep to it with the clock
  running. A journey's legs cover each of its ticks once, on the right deck (search, city, verdict,
  perfect_play, legs).
- **Plans.** The rules above hold for a plan's ticks, its offers and the addresses that they name,
  its marks and the open planner. A plan never has equal neighbors, begins with the courier's own
  deck, or goes on after its last parcel. Only a step or a change in the planner shortens it, and a
  step drops only its own entry or those after the last parcel's. A player who steps to each entry
  in the first tick that it's outlined, and marks nothing else, arrives at exactly the plan's ticks.
  The earliest journey's decks make a plan that finishes with it, and no plan finishes sooner
  (plans, courier, round, planned_play).
- **Saved rounds.** A round whose mark is on a deck of its city is read back from its text as it was
  left, paused or at its results. Text that can be read is refused exactly when its journey breaks
  the timetable or goes on after the last delivery, it has neither a step nor a plan, or its mark is
  on no deck. A round that's accepted has just the saved ticks, and no plan that names an unknown
  deck, and all of these proofs hold of it (saved_round).

## What's only tested

Page tests drive the game with keys, a mouse and a finger, mostly in city 1, and several make random
moves. One plays the first round above. Only tests cover these things.

- The page passes each press on to the rules. That includes which deck or row a pointer is on, and
  remembering what a held press meant. If the second half of a double click on the help lands on a
  button other than the big one or a row, it's Stet that drops it, and only if the browser counts it
  as a double click.
- What's drawn and listed is right, and fits a phone. While the clock runs, ships are drawn between
  ticks, so one in reach can be just off the circle.
- Rounds are saved, opened, dropped and asked about at the right times, with two tabs, full storage,
  damaged text, midnight, and Back from another site.
- The clock keeps its pace, and the earliest journey can be played to its end. The tests' player
  reacts within a frame, which a person won't.
- A deck is gone just after its row's last tick, and the right rows fill the rest of the list.
  Removing an entry from a plan loses no more than it should.
- The keys, the links, the best times and the day's city work.
- A number yields a city, its ships keep moving and fly smoothly, its earliest journey has three
  steps from ship to ship, and no lap is as long as 480 ticks. The tests try some hundreds of
  cities.

All 999999 cities were also generated once, outside the tests, and the longest lap was 390 ticks.
Only No. 692318 has decks that nobody can get to, the Opera and the green ships, and no parcel goes
there. Nobody has listened to the sound, and only its switch is tested.

## The code

    stet prove           # proves the claims
    stet test            # runs the tests, of which the page's need Chromium
    stet test --scripts  # also drives the built site in Chromium, from test/
    stet release         # writes the site to site/dist

It's all in site/src, and the page tests share the helpers in player.tests.

- **The rules** are in sky, journey, search, courier, connection, board, skips, plans, legs,
  verdict, pacer, waits, round, moves and saved_round.
- **Proofs that the page doesn't run** are in perfect_play, planned_play and way_back.
- **The generator** is in city, routes and fleet.
- **The page's state** is in game, hold, leaving, choice, autosave, saves, records, replay and
  sound.
- **The views** are in app, panel, board_view, planner_view, sky_view, map_view, swatch, menu,
  results and keys.
- **The drawing** is in paint/, with point, lens and scene for where things go.

The page uses Stet's look, icons, dialog, list_keys, shortcuts and toasts. It leaves out
extra/zoomable and extra/gestures, since planning needs the whole sky in view, so a tall screen
turns the map on its side instead. It leaves out extra/data_table, since its lists are short rows of
buttons whose order is their meaning, and extra/sortable, since each entry of a plan depends on the
one before. The planner isn't a dialog, since the map has to take presses beside it.
