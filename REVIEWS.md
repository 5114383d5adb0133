# Reviews

## 2027-01-09, of 3ef5673

I drove the built site in Chromium 156, in real time, with a mouse, keys and an emulated touch
screen. I didn't try a real phone or another browser. All the cases below are in city 1.

### Bugs, worst first

**1. A tap on the row that says "Step" can step to a different ship.**

- Input: on a touch screen at 390 by 800, board Robin at tick 14, mark Marigold, and let the clock
  run, with the list scrolled to its start. At tick 87 the rows are "Chestnut Step 5 left" and
  "Marigold in 1". Put a finger on Chestnut's row 0.2 seconds into that tick, and lift it 0.25
  seconds later without moving it. Tick 88 begins in between, and the two rows change places.
- Right answer: the courier doesn't board Marigold. Its row didn't say "Step" when the finger went
  down, and Chestnut had the outline. README.md says that a tap steps "only if the row said 'Step'
  both when it went down and when it came up", and rule 3 that a step goes to the deck that was
  highlighted before the press.
- What it did: the courier is aboard Marigold at tick 89, which can't be undone. That happened
  three times in three from a fresh round, and with a hold of 0.35 seconds too. With 0.12 it took
  no step.
- The same happens aboard Robin at tick 111 with Linnet marked, where a tap on Verdigris boards
  Linnet, and aboard Peony at tick 67 with Poppy marked, where a tap on Jay boards Poppy.
- It can also mark the wrong deck, with no mark beforehand and a hold of only 0.12 seconds. Aboard
  Peony, a tap on "Poppy Step 5 left" from tick 73 into 74 marks Canary and takes no step, though
  Poppy is outlined and says "Step" throughout.

**2. A double click on the map steps, and then clears the player's mark.**

- Input: paused, board Peony at tick 17, skip to tick 43, and mark the Opera. Garnet is outlined.
  Click the middle of Garnet on the map twice, 0.15 seconds apart. Two taps on a phone do the same.
- Right answer: aboard Garnet at tick 44, with the Opera still marked. README.md says that "a press
  is ignored for 0.3 seconds after one that steps", and a step to another deck keeps a mark.
- What it did: aboard Garnet at tick 44, with nothing marked. It depends on where the ships are: a
  double click on Robin at tick 13 kept a mark on Thistle. A plan's mark came through every try.

### For the owner to decide

- **Should the big button mean what it did when it went down, as a row should?** In bug 1's
  position, a mouse that goes down on "Step to Chestnut" and comes up 0.26 seconds later boards
  Marigold. The 0.15 seconds' guard has run out by then. Rule 3 holds only if "the press" is the
  release.
- **README.md's second open question does cost a wrong step.** Aboard Robin with Chestnut marked,
  point at "Marigold in 1" at tick 87, and click 0.05 seconds into tick 88. Chestnut's row is there
  by then, and the courier boards Chestnut.
- **README.md's first open question stands.** The row of a deck that's alongside but not outlined
  takes two presses, where the ticket asks for one.
- **Should a mark that stops a skip guard against a double press?** Mark Thistle at tick 0, skip,
  and double click Robin's row at about tick 16. That boards Robin, though nothing was outlined
  before the double click. Space and the big button do have that guard.
- **Should a double press on the planner's map add two decks?** At tick 0 on a phone, a double tap
  on Robin plans Robin and Pippin. With a mouse, one on Camellia plans Camellia and the Opera. A
  double click on an offer's row adds just one.
- **Should Try again ask before it drops another tab's round?** Leave the results open in one tab.
  In a second, choose Try again, take a step and close it. Try again in the first then deletes that
  unfinished round without a question.

### What held

- The earliest tick matched a separate search in 11 cities, among them today's, 692318 and 999999.
- In 240 random moves in four cities, the rows' counts and the plans' ticks matched a separate
  model, just the rows that said "Step" stepped, and a reload gave back the same round.
- Double clicks and taps on a "Step" row, a repeated or held Enter, Space with a row in focus, and
  Escape with the help over the planner.
- Damaged saves, odd city numbers, full storage at the last step, and a round of 50,000 ticks.
- Play and the planner at 390 by 800, and the planner at 667 by 320 and 700 by 600, by eye.

## 2027-01-09, a second review, of 7f74764

The code is as it was for the review above, so its two bugs are still open. I looked where it didn't:
the help, the results, best times, history and other window sizes. I drove the built site in
Chromium, with a mouse, keys and an emulated touch screen, and not on a real phone. The cases below
are in city 1.

### Bug

**A double click on the help's Close button can take a step, and otherwise clears the mark.**

- Input: in a window of 1920 by 1080, start the round and pause. Mark Peony, skip to it and step.
  Mark Garnet, skip to it and step. The courier is aboard Garnet at tick 44, with Peony outlined.
  Open the help, and click the middle of Close twice, 0.15 seconds apart.
- Right answer: the help closes, and the courier is still aboard Garnet at tick 44. The player
  pressed only Close, and the help covered the outline when the double click began. A double click
  on the planner's Done takes no step, and nor does a double tap on Close where that covers a button.
- What it did: the courier is aboard Peony at tick 45, which is saved and can't be undone. Gaps of
  0.1 and 0.25 seconds did the same. At 2560 by 1300, aboard Peony at tick 43, it boards Garnet.
- A step needs the outlined deck to be under Close, but losing the mark doesn't. Aboard Peony at tick
  43 with the Opera marked, a double press on Close left nothing marked at all six desktop sizes that
  I tried, from 1280 by 800 up, and by touch at 412 by 915 and on three tablets. One click keeps it.

### For the owner to decide

- **Should a forgotten tab save over a later round, with no press at all?** Aboard Peony at tick 18,
  hide the window with its clock running. Open the city in a second window, board Jay at tick 58, and
  close that. Show the first for a second, and reload. The round is aboard Peony at tick 21, the
  later one is gone, and neither window asked. README.md does say that the last to change is saved.
- **Should closing the help by a key ignore presses for a moment, as closing the planner does?**
  Aboard Peony at tick 43, open it with ?, tab to Close, and press Enter or Space twice, 0.15 seconds
  apart. The second press boards Garnet.
- **Should a pinch on the map count as a press?** The page can be zoomed that way, and a phone's
  ships are small. Aboard Peony at tick 43, a pinch that begins with one finger on Garnet's outline
  zooms in and also boards Garnet.
- **Should the map keep one way up on a short phone?** At 390 by 664 it's on its side in the planner
  and in play with no plan, but not in play with a plan. So closing the planner flips the whole city.
- **Should a mouse wheel scroll the list in a tall desktop window?** At 960 by 1050 the list runs
  sideways, with no scroll bar, and a plain turn of the wheel doesn't move it. Aboard Peony at tick
  43, four of its nine rows don't fit.
- **Should one damaged best time cost the others?** With one entry spoiled by hand, the next finish
  left only its own time. The old text is set aside in storage, but the page says nothing.

### What held

- The results: the replay by its button, slider, keys and legs, Back to it from a replay that was
  playing, and double clicks on Try again, Race the earliest and New city.
- Best times set in another tab while the page was kept alive for Back. Two tabs that were made to
  finish at the same instant did lose one of their times, but a player couldn't do that.
- Going Back between two unfinished rounds gave the same text and pixels as loading them afresh.
- The site in a subfolder, with its copied link, and play with storage blocked altogether.
- Keys in the help and in Start over's question, P with Caps Lock or a Russian layout, and double
  clicks on Remove and Clear.
- A plan of 300 entries ran at 48 frames a second. Each of 150 cities opened within a quarter second.
- About 1,500 random presses, resizes and moves through the history raised no error. The 12 reloads
  among them each gave back the same round.
- Each screen at 320 by 568, 390 by 664 and 568 by 280, by eye. At the last, with a plan, the list
  has room for less than one row.
