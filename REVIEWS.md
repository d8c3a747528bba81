# Reviews

## 2027-01-09, of commit 9e3f7b9

One bug was found, and it's in the layout. No wrong timing, unsafe blow, lost score or panic was seen.

### Bug: in a short window, the strip hides the card that was just added or selected

- **Input.** Open the first score in a window whose inside is 1366 by 650, as on a small laptop, and
  press Add Pat. Or else Tab to Strike 2 and press Enter.
- **Right answer.** The card can be seen. The ticket and README.md put the strip "under the board",
  and a player has to see which card the keyboard is on, and which one is getting a new kind.
- **What it did.** The page scrolled the card to just behind the strip, which then covered the whole
  row of cards. Pat 2 lay from 571 to 650 pixels down, and the strip from 566 to 642, so no card's
  name or tick showed. By keyboard, Strike 2 lay from 562 to 641, with the focus on it. In this window
  the strip also covers the cards' names on a first visit, while it says "Drag cards to reorder them".
- Adding a card did the same at 1280 by 600, 1024 by 650 and 844 by 390, but not at 1280 by 720.
  Scrolling by hand uncovers the cards, and nothing is lost.

### For the owner to decide

Each of these follows from a rule in README.md, but could mislead a player.

1. **"No allowed order is faster than that" can be followed at once by a faster offer.** Search
   `c1.k1f.w1_1-0-8.0-0-6n`, and the page offers 11 ticks with that sentence. Use it and search again,
   and it offers 8. The first offer turns a wait that looked back into one for the next turn, which
   allows more orders. It was seen only in scores that have both such a wait and a pin.
2. **A new card can be given a removed card's tick, even one of another kind.** In the first score,
   raise the minimum of Call 1 → Strike 2 to 9, which is a contradiction. Make Pat 1 a counter, remove
   it, and add a counter. The new Counter 1 says "was tick 4", which was Pat 1's, though the last valid
   rhythm has no counter. Likewise "The quarrel", opened from the first score, shows that score's ticks
   on five of its cards. Should those say "tick ?"
3. **A puzzle that's shared by link isn't a puzzle.** Open the score of "Take turns",
   `s1.s2.k1.k2.p1.p2_`, by link in another browser. It has no goal, and the search gives the whole
   answer in place of a hint.

### What was tried

All of it was on the built page, in Chromium.

- 200 random scores of 2 to 10 cards, with pins and all three kinds of wait, against a separate solver
  and a trial of every allowed order. The ticks, cycles, offers, drags and ties all agreed. 88 were
  contradictions, and the first remedy mended each that had one.
- The largest scores. Searches of 8 unpinned cards took 0.6 seconds at most, and those of 16 cards and
  32 waits stopped at 8 seconds. A pin in a contradiction of that size held the page for 54 ms at most.
- The times at which sounds were sent to the browser's audio, in the ticket's case 4, and through a
  minute of random changes of kind, Undo and Redo at the top tempo. None was late, and none landed
  while the mortar was in use. Nobody listened.
- A number left in a field before 16 other steps, Undo and Delete in the middle of a drag, double
  clicks, touch, and the keys while the help or a menu is open.
- Back and Forward after a link, an edit beside a frozen tab, a reload after many changes of kind, and
  a menu of some 40 earlier scores on a phone.
- The kinds, in windows from 320 to 1920 wide.
