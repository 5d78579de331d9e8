# Was That for Me

A puzzle game for the terminal. Cross ten town squares by starting chains of mistaken waves that turn
heads, stop walkers, empty a bench and bring two shy people together.

You get one wave in each square. Everybody who sees it coming their way thinks it's for them, and
waves back, which may catch somebody behind you, who waves back in turn. The chain moves on each time
you take a step. Afterward, the replay shows whom each wave was really meant for.

## Playing
Build it with `stet build`, and run `tmp/main` in a terminal of at least 80 by 24.

| Key | What it does |
|-|-|
| Arrows, WASD or HJKL | Walk |
| Space | Aim your wave. The arrows or Tab choose whom it's for, and Space again waves |
| `.` | Wait for a step. So does Space, once you've waved |
| `e` | See through each person's eyes in turn |
| `t` | Show a tip for this square |
| `v` | Replay the chain. Left and Right step through it, and Space pauses |
| `u` or Backspace, and `r` | Undo a move, and restart the square |
| Esc, and `q` | Go back or open the menu, and quit |

To cross the first square, press Enter, Up, Space and Space, and then walk to the gate on the right.

You are `@`, and everybody else is an initial with an arrow for the way that they face. `o/` is a
wave, `:` marks the ground that it covers, and `?` marks whoever is about to answer. Keep off `!`,
which is where a bore will collar you. A digit counts the steps until a bore looks back or a walker
moves on.

People see everything ahead and to either side, except through trees and walls. A wave spreads by one
cell to each side for every three that it travels, and carries on past the person it's meant for.

Every square is open from the start, and has a par, which is the fewest steps that it can be crossed
in. Nothing is saved, so your results last until you quit.

## What's proved
- Nobody answers the same person twice, and a chain among n people ends within n × n steps.
- Given who can see what and where a wave reaches, a person answers a wave only if they can see it
  and it's aimed their way. If there's any that they could answer, they answer the nearest. The
  geometry of sight, aim and distance is mostly only tested, and so is that the game gives the chain
  the places that people had before the step.
- You can wave only once. Each step or wait moves the chain on by one round of answers until it's
  over, and a move that's refused changes nothing.
- No two people are ever in one place, and nobody is ever in the water, a flower bed, a tree or a
  wall. Where they start is checked when the game is built.

## What's only tested
- Chains in random crowds agree with a plain model that uses angles.
- A search shows that every square can be won, that none can be without waving, and that each par is
  the fewest steps. The whole game is then played through its keys.
- The goals, the bores, the walkers, undo, the replay and the screen, by examples and by random play.

## The code
| In src/ | What it has |
|-|-|
| grid, ground, person, sight, paths | Cells, scenery, people, who can see what, and finding a way |
| chain | Who answers which wave |
| level, levels | Roles and goals, and the ten squares |
| square, attempt, replay | One step of the game, its history, and going back over it |
| app, keys | The state of the interface, and what each key does |
| view, menu, board, words | The screen |

To add a square, add it to src/levels.stet. The tests fail with its real par if you guess wrong.
