# Reviews

## 2027-01-07, after the red ground (f57d4de)
**No bug found.**

Moves below are the keys `w`, `a`, `s`, `d` and `.`, from a fresh square. A capital is a wave to the
person with that initial.

### What I tried
- A separate model of the rules, which isn't committed, searched all ten squares and got the same pars.
- I played the built game against that model, with about 20,000 random keys in each square. After each
  key I compared the people, the signs on the ground, the steps, the message, the hint and its mark,
  the replay's words and the stars. That took in undo, restart, `b`, the menu, and the tip or the eyes
  over a hint. They differed only in that the dotted line of an aim can cover a corner of the mark.
- The ticket's eight cases, an arrow held for 500 presses against the red ground, pasted text, junk
  input, NO_COLOR, no terminal, and resizing from 1 by 1 to 200 by 60.
- An attempt of 20,000 moves. The replay, and a `b` that undoes nearly all of them, each take under 10 ms.

### For the owner to decide
1. **Some steps onto a `!` are made, in all three squares with a bore.** The ticket says that every one
   is refused. README.md gives the exception, and NOTES.md asks about it, but names only Two Bores.
   The last step of each of these goes onto a `!` as its bore turns away:
   - Two Bores: `ddddddsEssdd`
   - The Bore: `dddddSsdddwawd`
   - Market Day: `dwQwdddsdd.d`

   In the model, no such step loses a square that could still be won, or gets the player collared if
   the key stays down for one more step. Only Two Bores has a shortest win that the hints lead over one.
2. **Passing By's tip can be read one step early, which loses.** It says to wave "just as Zoe turns
   around at the top". She's at the top for two moments, facing north and then south. A player who
   waves at the first, so that she turns during their step north (`dw.......Ww`), gets "You can't get
   across from here." Only the second works (`dwWw`). Rule 9 holds if the tip means "just after".
3. **One slip of the finger drops progress for good.** `q` is next to `w` and `a`, and ends the game at
   once with every star. After `r`, `u` doesn't bring the attempt back, and nor does going back to a
   square after opening another. NOTES.md has these as rules.

## 2027-01-07, a second look (cc6c857)
**No bug found.** This looked where the review above didn't, and writes moves in the same way. `?` is
that key.

### What I tried
- All 249,154 positions that play can reach in the ten squares, up to the first hopeless one on each
  way, through a caller that isn't committed. None made the narration, the replay's words or a hint's
  search panic, and the slowest narration took under 3 ms. I read every kind of sentence that the
  narration and the replay gave.
- The second hint as a player would use it without the third: from every position before the wave,
  heading for the mark and waiting there for the count. That always works in nine of the squares.
- The whole built game in one sitting, and the replay's timer through pausing, reopening and a
  terminal that's too small, with a chain of more than a page.
- Ctrl-Z and `fg` during a chain, four signals around the first hint, a terminal that closes, pipes,
  the mouse, and other terminals' codes for the keys.

### For the owner to decide
1. **In Passing By, waiting on the second hint's mark can go on forever.** The hint reads "Wave to Walt
   from the marked place, 6 steps from now." That mark is in the walkers' lane, and standing on it
   upsets their timing. The count is for a way that steps off the mark and back, which only the third
   hint tells. NOTES.md allows this, but the player has already given up the star for that advice.
   - After `ww??dddd..s`, the player is on the mark, with 9 steps to go. As they wait, the count goes
     8, 7, 6, 5, 6, 5, 10, 9 and round again. It never gets to "now".
   - After `s??ddddw.w`, they're on the mark, with 6 to go. If they wait six times and wave, they get
     "You can't get across from here." Here the count does slip on the screen, and ends two steps late.

   Of the 43 positions where the player is on the mark too early, waiting out the count and waving
   loses in 15, and in 8 the count never ends.
2. **The Bore's story is from before the red ground stopped you.** It still says that Quill "will collar
   anybody who steps on the red ground". The ticket said to leave the squares as they are.
3. **A win's replay is lost by a visit to the menu.** Win, and press Esc and Enter: the square starts
   afresh, and neither `u` nor `v` brings the win back. The result stays. It's deliberate and tested,
   but NOTES.md says only that the latest square keeps its attempt.
4. **Backspace doesn't undo in a terminal that sends it as Ctrl-H.** `u` works there.
