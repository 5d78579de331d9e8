# Notes

## Open questions about the spec
None.

## Rules that must always hold
1. Nobody answers a wave that they can't see, or that wasn't aimed their way.
2. Everybody who could answer a wave does, and answers only the nearest.
3. Nobody answers the same person twice in one chain, so every chain ends.
4. I get one wave, and its chain moves on only when I take a step or wait.
5. The replay shows every wave as it happened, and whom it was really meant for.
6. Every square can be won, and none without waving.
7. Nobody walks through anybody else, or through the scenery.
8. The replay never says that somebody took or chose a wave unless they really answered it in this
   attempt.
9. If I wave from where a tip says, and do what it says next, I can still win.
10. If I follow the third hint from any position, I win in just the steps that the first hint gave,
    and no way is shorter.
11. A hint says that I can't get across just when no moves can win, and `b` never undoes more than it
    has to.
12. Asking for a hint never moves anybody or costs a step.
13. A step that's refused changes nothing but the message.
14. I'm never collared for stepping onto a cell that was already marked `!`.
15. If I'm on the mark and the second hint gives no move, I can wait out its count, wave as it says,
    and still win in the steps that the first hint gave.
16. While I have a ✓ or a ★ and the game is on the screen, `q` alone never ends it, and declining to
    quit changes nothing.

## Other rules
These are the ones that neither SPEC.md nor README.md gives.

### In a square
- The player waves to somebody in plain sight, who may well be looking the other way. The player
  never answers a wave.
- The wave itself takes no time, and nor does bumping into something.
- The player moves first and then the others in the order of the cast, so somebody may step into a
  place that has only just been left.
- An answer is aimed at where the waver is after the step. Whoever answers turns to the nearest of
  eight directions, and stays turned. Only a bore looks back, four steps after their last wave.
- Two people have noticed each other once each has answered a wave of the other's. Shy people then
  walk toward each other by the shortest free way, and are together when they're side by side.
  Touching at a corner doesn't count.
- A sitter who answers gets up, and stays in front of the bench. If somebody is standing there, they
  get up as soon as there's room. Nobody sits down.
- A walker spends a step turning around at anything in the way, including the player. After answering,
  they stand for four steps and then carry on as before.
- A step onto the red ground is made just if that cell would no longer be red for any bore afterward,
  and is otherwise refused like a bump. Scenery or a person in the cell makes it a silent bump.
- The gateway can be red ground, though it has no `!`, and the player can be collared there. Red ground
  that the eyes hide counts too.

### Messages
- A refused step's message names the bore whose red ground the cell is now, or the first in the cast
  if it's shared. That message, like the one that nobody's in sight, lasts until the player moves,
  bumps into something, undoes, asks for a hint or opens something else. A hint stays up below it.
- The player is only told to wait at the gate, since a wait anywhere else may lose. While the chain is
  still going, only a hint tells them whether to give up.
- For a wave that's still in the air at the attempt's latest moment, even if the attempt has ended,
  the replay says who "was about to" take it, or to choose another over it.
- The Bore's story says that the player can't pass while Quill is watching, that he collars them if he
  turns and finds them there, and when he looks back.
- A tip that names a place to wave from also gives the move after the wave. One that times the wave
  names just that moment, by what's on the board.
- Each tip fits whole on a screen of 80 by 24. So do the message and the hint together, and the
  bottom row.

### Hints
- `?` works whenever the player can walk, and when they're collared. So it does nothing while they
  aim, in the replay or once they're across.
- Of equally good moves, a hint takes the first of: a wave (to whoever is first in the cast), east,
  north, south, west, wait. The second hint describes the way that the third would lead.
- Once the player has waved, the second hint is skipped. If it's up when they wave, the first
  replaces it, and stays even if the wave is undone.
- The mark shows with the second and third hints until the wave, even on the player's own cell. It
  shows without color, and hides nobody.
- While no moves can win, every hint gives the undos, and `?` only shows the first hint or puts the
  hints away. `b` works just while those words are on the screen, and leaves the same hint up.
- While the player aims, a hint is about the position before the wave. The replay hides it, as the tip
  and the eyes do, and its mark is hidden with it. Restarting, winning or opening the menu puts it away.

### Keys
- Once the player is across or collared, `e` and `t` do nothing until they undo or restart.
- Only the latest square keeps its attempt, and opening another drops it without asking, as `r` does.
  Opening a square that has just been won starts it afresh, and its replay is gone.
- When `q` asks, on any screen, it says "Nothing is saved. Quit? Press y or n." `y` quits, and `n` or
  Esc goes back. Meanwhile the replay waits, and other keys do nothing, `q` among them. Ctrl-C always
  quits, and Ctrl-Z suspends.
- In a terminal that's too small to play in, `q` quits at once. A question that was up is hidden, and
  can't be answered until there's room again.
- Ctrl-H does whatever Backspace does, since some terminals send that.
- No key takes more than a second, in any square.
