# Was That for Me

This is a puzzle game for the terminal. You cross ten town squares by starting chains of mistaken waves
that turn heads, stop walkers, empty a bench and bring two shy people together.

You get one wave in each square. Everybody who sees it coming their way thinks it's for them, and
waves back, which may catch somebody behind you, who waves back in turn. That's a chain, and it moves
on each time you take a step or wait. You win by meeting the goals that are listed beside the board and
leaving by the gate. Afterward, a replay shows whom each wave was really meant for.

## Building and playing
With Stet installed, run these in a terminal of at least 80 columns by 24 rows.
```sh
stet build
tmp/main
```

### Your first square
1. Press Enter to open Good Morning.
2. Press Up, and then Space to aim. The screen says "Wave to Ada? Ada and Bruno would wave back."
3. Press Space again to wave. It says "You wave to Ada. Ada and Bruno wonder: was that for me?"
4. Press Right eight times, Down once, and Right four more times.

You're now at the gate, and the screen says:
```text
You're across, in 14 steps! Nobody could have done it in fewer.
Press v to see whom each wave was meant for, or Enter to go on.
```

### The keys
| Key | What it does |
|-|-|
| Arrows, WASD or HJKL | Walk, or choose a square in the menu |
| Enter | Open the chosen square, or go on after a win |
| Space | Aim your wave. The arrows or Tab choose whom it's for, and Space or Enter waves |
| `.` | Wait for a step. So does Space, once you've waved |
| `e` | See through each person's eyes in turn |
| `t` | Show a tip for this square |
| `?` | Show the next of three hints, or put them away |
| `b` | Make the undos that a hint asks for |
| `v` | Replay the chain. The arrows step through it, and Space pauses |
| `u` or Backspace | Undo a move, which is a step, a wait or your wave |
| `r` | Restart the square |
| Esc | Go back, or open the menu |
| `q` | Quit. Once you've crossed a square, it asks first |

### The board
You are `@`, and everybody else is an initial with an arrow for the way that they face. `o/` is a
wave, `:` marks the ground that it covers, and `?` marks whoever is about to answer. When you look
through somebody's eyes, `+` marks what they can see.

People see everything ahead and to either side, except through trees and walls. A wave spreads by one
cell to each side for every three that it travels, and carries on past the person it's meant for.

Walkers go up and down a line, and stop to answer a wave. A bore is somebody who collars you for a long
story, which ends your attempt. A wave turns a bore's head for a while. A digit counts the steps until
a bore looks back or a walker moves on.

The red ground, marked `!`, is where a bore would collar you. It stops you as a wall does, at no cost,
unless the bore turns away during that very step and leaves it safe. A bore who turns toward you, or
looks back while you're still in the way, does collar you.

### Hints
If you're stuck, each press of `?` gives a little more away.
1. The first hint gives the fewest steps that can still get you across, and compares that with par,
   which is the fewest steps that the square can be crossed in at all.
2. The second says whom to wave to and in how many steps, and marks the place with `>  <`. If that's on
   a walker's line, where waiting can upset their timing, it also gives your next move until it's time
   to wave.
3. The third gives the next move of a shortest win.

A hint stays up as you play, and is always about where you are now. If you can't get across any more,
it says how many moves to undo, and `b` undoes them. The tip (`t`) and the eyes (`e`) hide a hint. `?`
then closes them and brings the same hint back, or shows the first if none was up.

### Stars
Every square is open from the start. The menu gives a square a ✓ once you've crossed it, or a ★ if you
did so in par without help. Only such a win is told "Nobody could have done it in fewer.", and a later
win never takes a star away. Nothing is saved, so your results last until you quit.

A win is "with help" if you've seen the second or third hint's advice in that attempt. Restarting
clears that, but undoing or visiting the menu doesn't. The first hint and `b` are free.

## What's proved
`stet prove` proves these for any square and any moves. The proofs are about the game's rules, and not
its keys, words or picture, and they don't rule out a crash.
- **Sight.** A person sees every other cell that isn't behind them or hidden, and no more. A cell is
  hidden if the straight line to it goes through the inside of a tree or a wall, so it's the same from
  both ends, and grazing a corner doesn't count.
- **Aim.** A wave covers just the cells within a slope of 1 in 3 of its direction.
- **Who answers.** Nobody answers a wave that they can't see, or that isn't aimed their way. Whoever
  could answer a wave does, and picks the nearest of those that they could answer. In a tie, that's the
  one from whoever is listed first beside the board. They choose from where everybody stood before your
  step or wait, and their answers are the only waves in the air after it.
- **Chains end.** Nobody answers the same person twice, and a chain among n people ends within n × n
  steps.
- **One wave.** You can wave only once. Each step or wait moves the chain on by one round of answers
  until it's over, and a move that's refused changes nothing in the square.
- **Walking.** In a step, each person moves by at most one cell, never diagonally, and no two change
  places or end up in one place. Nobody is ever in the water, a flower bed, a tree or a wall, and
  nobody is on a bench but somebody who started out sitting in that seat. Until the attempt is over,
  you go where you ask to if that's open ground with nobody on it, unless the red ground stops you.
- **The replay.** It has every wave of the attempt once, in order, with whom it was meant for and the
  square as it stood at the time. It tells the waves that are still in the air from the earlier ones,
  and whoever was about to answer an earlier one really did.
- **Goals.** A goal stays met. If the game finds that the chain has ended without doing what a goal
  needs, then no moves can win.
- **Bores.** A bore collars you just when you're within 45 degrees of straight ahead and at most a
  little over three cells away, with no tree or wall between.
- **The red ground.** You're never collared for stepping onto ground that was already red. Such a step
  is stopped if it would get you collared, and made if it wouldn't, so the red ground never stops a
  step that could lead to a win. A stopped step only closes the tip or the eyes and changes the
  message, which is about a bore whose red ground that is.
- **Asking for a hint.** It never moves anybody or costs a step. Asking while the tip or the eyes are
  open closes them, brings back the same hint or else the first, and doesn't count as help.
- **Undoing by a hint.** A hint asks for the fewest undos that reach a position where the hints know of
  a way to win, and `b` makes just those.
- **Stars.** A move earns a star just if it wins in par without help, and no move takes one away.
  Bringing up the second or third hint counts as help, and the first hint and `b` don't.

## What's checked when the game is built
People start in different places. Those who are sitting start on benches, and everybody else starts on
the paving. Walkers and those who are sitting start out facing north, east, south or west.

## What's only tested
`stet test --scripts` tests these, and none of them is proved.

**The ten squares**
- A search of every way to play shows that each square can be won, that none can be without waving, and
  that each par is the fewest steps. The whole game is then played through its keys.
- Each square's tip is played out to a win, with the waves that it promises. Every tip but Old Friends'
  says where or when to wave, and is tried wherever and whenever it fits, with the moves that it gives
  next. The moment to wave is read from the tip's own words, and the rest is matched to them by hand.
- What a story or a tip says about the red ground or being collared is played out.
- In every position where the chain has ended, you're told to give up just if no moves can win, and
  you're never told to wait if that would lose.

**The hints**
- In every position of the ten squares, the hints know the fewest steps that can win, or that no moves
  can. Their next move is the first of the best, and the red ground never stops it. So following the
  third hint wins in just the steps that the first gave.
- In every position before the wave, the second hint gives a move just if its mark is on a walker's
  line and it isn't time to wave. If you're on the mark and it gives none, you can wait out its count,
  wave, and win in the steps that the first hint gave.
- Under random keys, the right hint is up with the right words and mark, help lasts until you start
  afresh, and the stars agree with the advice that was seen.
- In the built game, the first `?` in each square takes under a second. It's the slowest key, since it
  works out the shortest win from every position.

**The other rules**
- Chains in random crowds agree with a simple model that uses angles, and a shy person's way across
  agrees with a simple model of shortest paths.
- Examples and random play test whom you may wave to, how people turn when they answer, where the
  others walk, which way a bore faces, and just when a goal is met or an attempt is won or over.
- Examples test undoing, restarting and the menu, and that stars outlast all three.

**The keys and the screen**
- Under random keys, the board's people, arms, `?`, `:`, `+`, `!` and brackets agree with the rules,
  in play, while aiming or looking, and in the replay.
- Under random keys, the replay says that somebody took a wave just if they answered it, and "was
  about to" only of a wave that's still in the air.
- Under random keys, once you've crossed a square, `q` alone never ends the game, and declining to
  quit changes nothing.
- Examples test what each key does, the messages and the rest of the screen. The first square is played
  in the built game, just as it's shown above.

## The code
| In src/ | What it has |
|-|-|
| grid, ground, person, sight, paths | Cells, scenery, people, who can see what, and finding a way |
| chain | Who answers which wave |
| level, levels | What a square is made of, and the ten squares |
| square | One step of the game. The next row's files are parts of it |
| roles, goals, red_ground | What each kind of person does, when a goal is met, and where bores collar you |
| attempt, replay, awards | The moves so far, going back over their waves, and what a win earns |
| outlook | A quick search for whether a square can still be won once its chain has ended |
| chart, hints | A full search for the shortest win from every position, and what each hint advises |
| situation | How those two searches tell positions apart |
| app, keys, neighbor | The state and rules of the interface, what each key does, and going through a list |
| main, view, menu, board, words | The terminal and the screen |
| proofs/ | The lemmas behind the claims about sight |

The tests of x.stet are in x.tests, and the scripts in test/ run the built game. Tests write their moves
with the keys `w`, `a`, `s`, `d` and `.`, and a capital for the wave to the person with that initial.
helpers.tests plays such moves by the rules, keyboard.tests plays the game through its keys, and
solver.tests is a search that's kept apart from the game's own, to check them.

### Adding a square
1. Write it in src/levels.stet, and add it to `all` there.
2. Describe its tip with a `Tip` in src/tips.tests, and add that at the same place in `tips`. A `Tip`
   needs a walkthrough, which follows the tip to a win, and a `Recipe`, which quotes the tip on where
   to wave and what to do next.
3. Run `stet test`, which fails with the square's real par if you guessed wrong.

A few squares need more. If the story or the tip mentions the red ground or being collared, it has to
use the words of a `Warning` in src/red_ground.tests. If a hint can mark a place on a walker's line, add
that line to `is_in_line` in src/hints.tests. If the square goes last, update the test of the last
square in src/app.tests.
