# Was That for Me

A puzzle game for the terminal. Cross ten town squares by starting chains of mistaken waves that turn
heads, stop walkers, empty a bench and bring two shy people together.

You get one wave in each square. Everybody who sees it coming their way thinks it's for them, and
waves back, which may catch somebody behind you, who waves back in turn. The chain moves on each time
you take a step. Afterward, the replay shows whom each wave was really meant for.

## Playing
Build it with `stet build`, and run `tmp/main` in a terminal of at least 80 by 24.

| Key | What it does |
|-|-|
| Arrows, WASD or HJKL | Walk |
| Space | Aim your wave. The arrows or Tab choose whom it's for, and Space again waves |
| `.` | Wait for a step. So does Space, once you've waved |
| `e` | See through each person's eyes in turn |
| `t` | Show a tip for this square |
| `?` | Show the next of three hints, or put them away |
| `b` | Make the undos that a hint asks for |
| `v` | Replay the chain. Left and Right step through it, and Space pauses |
| `u` or Backspace, and `r` | Undo a move, and restart the square |
| Esc, and `q` | Go back or open the menu, and quit. Once you've crossed a square, `q` asks first |

To cross the first square, press Enter, Up, Space and Space, and then walk to the gate on the right.

You are `@`, and everybody else is an initial with an arrow for the way that they face. `o/` is a
wave, `:` marks the ground that it covers, and `?` marks whoever is about to answer. A digit counts the
steps until a bore looks back or a walker moves on.

The red ground, marked `!`, is where a bore would collar you. It stops you as a wall does, at no cost,
unless the bore turns away during that very step and leaves it safe. A bore who turns toward you, or
looks back while you're still in the way, does collar you.

People see everything ahead and to either side, except through trees and walls. A wave spreads by one
cell to each side for every three that it travels, and carries on past the person it's meant for.

Every square is open from the start, and has a par, which is the fewest steps that it can be crossed
in. Nothing is saved, so your results last until you quit.

### Hints
If you're stuck, each press of `?` gives a little more away. A hint stays up as you play, and is
always about where you are now. The tip and the eyes hide it, and `?` then brings the same one back.
1. The fewest steps that can still get you across, and how that compares with par.
2. Whom to wave to, and in how many steps. The place is marked `>  <` on the board. If it's in a
   walker's way, where waiting can upset their timing, the hint gives your next move too.
3. The next move of a shortest win.

If you can't get across any more, the hint says how many moves to undo, and `b` undoes them. That and
the first hint are free. Once you've seen the second or third hint's advice, a win earns ✓ and no ★,
until you restart.

## What's proved
These hold in any square, for any moves. A move is a step, a wait or your wave.

The proofs don't rule out a panic, and they stop short of the keys and the screen: what each key does,
the words and the picture are only tested. So are `u`, `r` and the menu, and just when a goal is met or
an attempt is won or over.
- **Sight and aim.** A person sees every other cell that isn't behind them or hidden, and no more. A
  cell is hidden if the straight line to it goes through the inside of a tree or a wall, so it's the
  same from both ends. A wave covers just the cells within a slope of 1 in 3 of its direction.
- **Who answers.** Nobody answers a wave that they can't see, or that isn't aimed their way. Whoever
  could answer one answers the nearest, and in a tie the one from whoever is first in the cast. They
  choose from where everybody stood before your step or wait, and their answers are the only waves in
  the air after it. How they then turn is only tested.
- **Chains end.** Nobody answers the same person twice, and a chain among n people ends within n × n
  steps.
- **One wave.** You can wave only once. Each step or wait moves the chain on by one round of answers
  until it's over, and a move that's refused changes nothing in the square. Whom you may wave to is
  only tested.
- **Walking.** In a step, each person moves by at most one cell, never diagonally, and no two change
  places or end up in one place. Nobody is ever in the water, a flower bed, a tree or a wall, and
  nobody is on a bench but a sitter in the seat that they started in. Until the attempt is over, you go
  where you ask to if that's open ground with nobody on it, unless the red ground stops you. Where
  the others go is only tested.
- **The replay** has every wave of the attempt once, in order, with whom it was meant for and the
  square as it stood at the time. It tells the waves that are still in the air from the earlier ones,
  and whoever was about to answer an earlier one really did.
- **Giving up.** A goal stays met. If the game finds that the chain has ended without doing what a
  goal needs, then no moves can win. That it always notices is only tested, as are the other ways to
  be stuck, such as a blocked gate.
- **Bores** collar you just when you're within 45 degrees of straight ahead and at most a little over
  three cells away, with no tree or wall between. Which way they face is only tested.
- **The red ground.** You're never collared for stepping onto a cell that a bore was already
  watching. Such a step is stopped if it would get you collared, and made if it wouldn't. A stopped
  step changes only the message, which is about a bore who's watching that cell, and closes the eyes.
- **Hints.** Asking for one never moves anybody or costs a step. Asking while the tip or the eyes are
  open closes them, brings back the same hint or else the first, and doesn't count as help. That a
  hint's advice is right is only tested, since it comes from a search of the square that isn't proved.
  Going by that search, a hint asks for the fewest undos that let you win, and `b` makes just those.
- **Stars.** A move earns a star just if it wins in par without help, and no move takes one away.
  Bringing up the second or third hint counts as help, and the first hint and `b` don't. It's only
  tested that help lasts until you start afresh, and that stars outlast undoing, restarting and
  changing squares.

## What's checked when the game is built
People start in different places, with sitters on benches and everybody else on the paving. Walkers
and sitters start out facing north, east, south or west.

## What's only tested
- A search shows that every square can be won, that none can be without waving, and that each par is
  the fewest steps. It plays by the game's own moves, but doesn't take its word that a square is
  hopeless. It also tries the steps that the red ground would stop, which all lose. The whole game is
  then played through its keys.
- In every position of the ten squares where the chain has ended, you're told to give up just if no
  moves can win, and never told to wait if that would lose.
- The search behind the hints makes a chart of the square. In every position of the ten squares, that
  has the fewest steps that can win, or none just if no moves can, and its next move is the first of
  the best, which the red ground never stops. So following the third hint wins in just the steps that
  the first gave. Under random keys, the right hint is up, its words and mark agree with the chart,
  and the stars agree with the advice that was seen.
- In every position before the wave, the second hint gives a move just if its mark is on a walker's
  line and it isn't time to wave. If you're on the mark and it gives none, you can wait out its count,
  wave, and win in the steps that the first hint gave.
- In the built game, the first `?` in each square takes under a second. It's the slowest key, since
  it charts the square.
- Each square's tip is played out to a win, with the waves that it promises. One that says where or
  when to wave is tried wherever and whenever it fits, with the moves that it gives next. That's all
  but Old Friends'. The moment to wave is read from the tip's own words, and the rest is matched to
  them by hand.
- What a story or a tip says about the red ground or being collared is played out.
- Chains in random crowds agree with a plain model that uses angles, and a shy person's way across
  agrees with a plain model of shortest paths.
- Under random keys, the board's people, arms, `?`, `:`, `+`, `!` and brackets agree with the rules,
  in play, while aiming or looking, and in the replay.
- Under random keys, the replay says that somebody took a wave just if they answered it, and "was
  about to" only of a wave that's still in the air.
- Under random keys, once you've crossed a square, `q` alone never ends the game, and declining to
  quit changes nothing.
- The goals, the bores, the walkers, undo, the narration, the replay's words and keys, and the rest of
  the screen, by examples and by random play.

## The code
| In src/ | What it has |
|-|-|
| grid, ground, person, sight, paths | Cells, scenery, people, who can see what, and finding a way |
| chain | Who answers which wave |
| level, levels | Roles and goals, and the ten squares |
| square, attempt, replay | One step of the game, its history, and going back over it |
| outlook | Whether a square can still be won once its chain has ended |
| chart, hints | The shortest win from every position, and which hint is up and what it advises |
| app, keys | The state of the interface, and what each key does |
| view, menu, board, words | The screen |
| proofs/ | The lemmas behind the claims about sight |

To add a square, add it to src/levels.stet, and a walkthrough of its tip to src/levels.tests. The tests
fail with its real par if you guess wrong.
