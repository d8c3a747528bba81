# Reviews

## 2027-01-09, of commit 9e3f7b9

One bug was found, and it's in the layout. No wrong timing, unsafe blow, lost score or panic was seen.

### Bug: in a short window, the strip hides the card that was just added or selected

- **Input.** Open the first score in a window whose inside is 1366 by 650, as on a small laptop, and
  press Add Pat. Or else Tab to Strike 2 and press Enter.
- **Right answer.** The card can be seen. The ticket and README.md put the strip "under the board",
  and a player has to see which card the keyboard is on, and which one is getting a new kind.
- **What it did.** The page scrolled the card to just behind the strip, which then covered the whole
  row of cards. Pat 2 lay from 571 to 650 pixels down, and the strip from 566 to 642, so no card's
  name or tick showed. By keyboard, Strike 2 lay from 562 to 641, with the focus on it. In this window
  the strip also covers the cards' names on a first visit, while it says "Drag cards to reorder them".
- Adding a card did the same at 1280 by 600, 1024 by 650 and 844 by 390, but not at 1280 by 720.
  Scrolling by hand uncovers the cards, and nothing is lost.

### For the owner to decide

Each of these follows from a rule in README.md, but could mislead a player.

1. **"No allowed order is faster than that" can be followed at once by a faster offer.** Search
   `c1.k1f.w1_1-0-8.0-0-6n`, and the page offers 11 ticks with that sentence. Use it and search again,
   and it offers 8. The first offer turns a wait that looked back into one for the next turn, which
   allows more orders. It was seen only in scores that have both such a wait and a pin.
2. **A new card can be given a removed card's tick, even one of another kind.** In the first score,
   raise the minimum of Call 1 → Strike 2 to 9, which is a contradiction. Make Pat 1 a counter, remove
   it, and add a counter. The new Counter 1 says "was tick 4", which was Pat 1's, though the last valid
   rhythm has no counter. Likewise "The quarrel", opened from the first score, shows that score's ticks
   on five of its cards. Should those say "tick ?"
3. **A puzzle that's shared by link isn't a puzzle.** Open the score of "Take turns",
   `s1.s2.k1.k2.p1.p2_`, by link in another browser. It has no goal, and the search gives the whole
   answer in place of a hint.

### What was tried

All of it was on the built page, in Chromium.

- 200 random scores of 2 to 10 cards, with pins and all three kinds of wait, against a separate solver
  and a trial of every allowed order. The ticks, cycles, offers, drags and ties all agreed. 88 were
  contradictions, and the first remedy mended each that had one.
- The largest scores. Searches of 8 unpinned cards took 0.6 seconds at most, and those of 16 cards and
  32 waits stopped at 8 seconds. A pin in a contradiction of that size held the page for 54 ms at most.
- The times at which sounds were sent to the browser's audio, in the ticket's case 4, and through a
  minute of random changes of kind, Undo and Redo at the top tempo. None was late, and none landed
  while the mortar was in use. Nobody listened.
- A number left in a field before 16 other steps, Undo and Delete in the middle of a drag, double
  clicks, touch, and the keys while the help or a menu is open.
- Back and Forward after a link, an edit beside a frozen tab, a reload after many changes of kind, and
  a menu of some 40 earlier scores on a phone.
- The kinds, in windows from 320 to 1920 wide.

## 2027-01-09, a second review, of commit 6b06cc2

Three small bugs were found, each in a less common situation. No wrong tick, chain or offer was seen,
and no panic. The code hasn't changed since the review above, so its bug still stands.

### Bug 1: links that are opened at the same moment drop each other's scores

- **Input.** Add a pat to the first score. Then open these three links in new tabs at once, as
  "Open all" does for a folder of bookmarks: `?score=s1.k1_&tempo=12`, `?score=p1.w1_&tempo=12` and
  `?score=c1.s1_&tempo=12`.
- **Right answer.** One is on the board, and the other two are under Rhythms. README.md says that a
  score that a link replaces "stays under Rhythms as an earlier score".
- **What it did.** In 12 of 14 tries, one or two of the three were neither on the board nor among the
  earlier scores. Each tab had cleared its address, so a reload can't bring them back, and the links
  have to be opened again. The player's own score was kept every time, and nothing was dropped when
  the links were opened 0.1 seconds apart or more.

### Bug 2: when copying is refused, a long link runs out of the window and takes the × with it

- **Input.** Block the clipboard in the site's settings. In a window 390 wide, open
  `s1.p1.k1.p2.s2.p3.k2.p4.s3.p5.k3.p6.s4.p7.k4.p8_` and press Copy link.
- **Right answer.** The notice "This browser wouldn't copy the link, so here it is" shows the whole
  link, and can be closed. It's the only way left to share the score, and it doesn't go by itself.
- **What it did.** The link ran past the window's right edge, and the notice's × lay from 547 to 573
  pixels across, where a swipe didn't reach it. So the notice stayed over the page. The × was also out
  of the window with the first 9 of those cards at 390 wide, and with the first 12 at 1280. Festival
  night's link fits.

### Bug 3: with the browser's largest font, a counter's number can't be read

- **Input.** Set the browser's font size to 24 pixels, which is Chromium's "Very large". Open
  `s1.p1.k1.p2.s2.p3.k2.p4.s3.p5.k3.p6.s4.p7_` in a window 1280 wide.
- **Right answer.** Each card's name can be read, since the chain and the offers give cards by name.
- **What it did.** "Counter 1" was 81 pixels wide on a card of 61. Its number fell in the dark gap
  between the cards, dark on dark, and so did those of Counters 2 and 3. At 390 wide, neighboring
  names ran into each other, and so did the labels of neighboring waits.

### For the owner to decide

1. **Dragging a card away and back can silently turn a rhythm into a contradiction.** In "Two
   mallets", drag Call 1 past Pat 1. Select the wait Call 1 → Pat 1 and clear Next cycle, which gives a
   rhythm of 14. Now drag Call 1 to the left of Pat 1, and back again. The cards are as they were, but
   Next cycle is set, and "These waits can't all hold". Undo mends it. The page names a wait that a
   move stops from skipping a turn. Should it also name one that stops looking back?
2. **After the audio stalls, a hand and a mallet can sound together.** With `s1.p1.k1.p2_` playing at
   12 ticks a second, I paused Chromium's audio process for half a second. The next sounds were set 30,
   1 and 0 ms apart, in place of 167, and then the rhythm was right again. One long run at the top
   tempo had gaps as short as 10 ms, in place of 83, with no pause of mine, but a second run had none.
   Should the team pause, or leave those sounds out?
3. **A puzzle can stop counting though its cards have their kinds back.** In "Let it soak", make Pat 1
   and then Pat 2 a splash, and make them pats again in the opposite order. They've swapped numbers, as
   the ticket's rule requires, and the page says "It only counts with its own cards and waits".
4. **In a light high-contrast theme** (forced colors), the arcs have no arrowheads, so the board
   doesn't show which way a wait runs. The wheel's number is nearly white on white.

### What was tried

All of it was on the built page, in Chromium. Nobody listened.

- About 1,500 random edits by mouse, touch and keys, with Undo, Redo and reloads, some during play.
  After each, the saved score and the ticks were compared with a separate model. They differed only
  twice, when a very quick second tap on a card was missed. Repeated, such a tap got no click from the
  browser.
- 240 random scores of up to 16 cards, 32 waits and 99 ticks. Each listed chain was a closed loop whose
  sum and conclusion were right. At the usual font size no labels overlapped, from 360 to 1100 wide.
- 36 searches of 11 to 16 cards, shuffled from an order that was known to work. Every offer was
  allowed, had its promised cycle and beat the known order.
- A worker that fails to load or is slow, and then Try again. An old save and a damaged one. The page
  served from a folder, over plain HTTP, and with a tracking parameter on its link.
- Two runs of 8 and 9 minutes at the top tempo. Memory was measured in the first, and didn't grow.
- A processor slowed 4 and 6 times. The first blow was never dropped. At 6 times, editing a large
  contradiction put one sound 167 ms late.
- The mixed sound of seven scores. One dense score at the top tempo peaked at 1.03 of full scale.
