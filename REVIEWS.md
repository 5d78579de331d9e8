# Reviews

## 2027-01-07, after the red ground (f57d4de)
**No bug found.**

Moves below are the keys `w`, `a`, `s`, `d` and `.`, from a fresh square. A capital is a wave to the
person with that initial.

### What I tried
- A separate model of the rules, which isn't committed, searched all ten squares and got the same pars.
- I played the built game against that model, with about 20,000 random keys in each square. After each
  key I compared the people, the signs on the ground, the steps, the message, the hint and its mark,
  the replay's words and the stars. That took in undo, restart, `b`, the menu, and the tip or the eyes
  over a hint. They differed only in that the dotted line of an aim can cover a corner of the mark.
- The ticket's eight cases, an arrow held for 500 presses against the red ground, pasted text, junk
  input, NO_COLOR, no terminal, and resizing from 1 by 1 to 200 by 60.
- An attempt of 20,000 moves. The replay, and a `b` that undoes nearly all of them, each take under 10 ms.

### For the owner to decide
1. **Some steps onto a `!` are made, in all three squares with a bore.** The ticket says that every one
   is refused. README.md gives the exception, and NOTES.md asks about it, but names only Two Bores.
   The last step of each of these goes onto a `!` as its bore turns away:
   - Two Bores: `ddddddsEssdd`
   - The Bore: `dddddSsdddwawd`
   - Market Day: `dwQwdddsdd.d`

   In the model, no such step loses a square that could still be won, or gets the player collared if
   the key stays down for one more step. Only Two Bores has a shortest win that the hints lead over one.
2. **Passing By's tip can be read one step early, which loses.** It says to wave "just as Zoe turns
   around at the top". She's at the top for two moments, facing north and then south. A player who
   waves at the first, so that she turns during their step north (`dw.......Ww`), gets "You can't get
   across from here." Only the second works (`dwWw`). Rule 9 holds if the tip means "just after".
3. **One slip of the finger drops progress for good.** `q` is next to `w` and `a`, and ends the game at
   once with every star. After `r`, `u` doesn't bring the attempt back, and nor does going back to a
   square after opening another. NOTES.md has these as rules.
