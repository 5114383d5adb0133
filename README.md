# Mind the Sky Gap

A game in a web page. You're a courier with three parcels and no ticket. Thirty-six airships loop
over a generated city, and you cross it by stepping between them as they pass. Afterward the page
draws your journey beside the earliest one that the timetable allowed, and you can replay both or
race its ghost.

It's written in Stet, whose pages are experimental. It has been tried only in Chromium.

    stet run --watch    # serves it at http://127.0.0.1:8080
    stet prove          # proves the claims
    stet test           # runs the tests, of which the page's need Chromium
    stet release        # writes the site to site/dist

## How to play

Stand on each of the three towers with a gold pin, in any order, in as few ticks as you can.

- **Step** to whatever is outlined in white, with Space, the big button, or a press on the ship itself.
- **Mark** a ship, on the map, in the list or with ↑ and ↓, to see its loop. It gets the outline
  when it comes in reach.
- **Skip** with → to the marked connection, or else to the next one. A skip stops early for a tower
  that's due a parcel.
- **Pause** with P. Only ticks count, and skips and steps work during a pause, so the game can be
  played in turns.

There's a city for each day, by UTC, and `?city=123` opens any of 1 to 999999. Your best time in each
is kept in the browser. A round that's under way isn't, so a reload starts it again.

## The rules

1. A ship's place is given for each whole tick, and repeats every lap.
2. A step succeeds only while two gangways are within 64 paces. It takes one tick.
3. A step goes to the ship or tower that was highlighted before the press.
4. The earliest journey is found under the same rules that bind the player.

The brief left these open.

- If several are in reach, the highlight goes to the marked one, or else to a tower that's due a
  parcel. Otherwise it stays where it is, and the deck that you've just left comes last.
- A press with nothing in reach costs nothing. A press is ignored for 0.3 seconds after a step, and
  for 0.15 after the highlight jumps by itself from one deck to another. No tick ends in that time.
- The clock slows while something is in reach. During a skip nothing is highlighted, and a press
  only stops the skip.
- A city is kept only if its earliest journey takes 150 to 320 ticks, with at least three steps from
  ship to ship.

## What's proved

These hold for every timetable.

- Every journey, the player's or the search's, starts at the depot, and in each tick either stays
  put or takes a step that's in reach (journey.stet).
- Reach works both ways. It's never more than 64 paces along either axis, and two decks within 45
  along both are always in reach. A deck is in the same place a lap later (sky.stet).
- Until the round is over, the rules choose a deck to highlight exactly when one is in reach, and
  it's one of those. A step goes to that deck and nowhere else. Marking a deck that's in reach
  chooses it, so the rules give the player every step that the search has (courier.stet).
- The search's journey delivers all three parcels, and no legal journey does so sooner. If it finds
  none, there's none by its deadline (search.stet). Every city carries such a journey (city.stet),
  and no finished round in it comes out ahead of that one (verdict.stet).
- A connection that's found for a deck is its next one, and is in reach for all the ticks that it
  gives (board.stet).
- The legs that a journey is split into cover each of its ticks once, on the right deck (legs.stet).

## What's only tested

- That reach is exactly a circle, and that a ship is at the right spot of its lap.
- All that's drawn or listed, including that the outline is on the deck that the rules chose. Page
  tests read back pixels, figures and lists, and play the earliest journey of one city to its end.
- The clock, the keys, the pointer, touch, links and best times.
- Which connections the list shows, and where a skip stops.
- That a number yields a city at all, that its ships fly smoothly, and that the round can be
  finished from any deck. Those are tried on a few cities.

Nobody has listened to the sound. Only its switch is tested.

## The code

It's all in site/src.

- **Rules:** sky, journey, search, courier, board, legs, verdict and pacer.
- **The generator:** city, routes and fleet.
- **State:** game, choice, records, replay and sound.
- **Views:** app, panel, board_view, sky_view, map_view, menu, results and keys.
- **Drawing:** paint/, with point, lens and scene for where things go.

The page uses Stet's look, icons, dialog, shortcuts and toasts. It leaves out extra/zoomable and
extra/gestures, since planning needs the whole sky in view, so a tall screen turns the map on its
side instead. It leaves out extra/data_table, since the connections and the legs are short lists of
buttons whose order is their meaning.
