# Notes

## Open questions about the spec
- **Should two more tips be reworded?** They've been kept as they were, as the owner asked. Good
  Morning's "Line them up" names no place, and loses from the south-east, where Ada and Bruno are in
  line but have their backs to the player. The Bench's doesn't give the step after the wave, and from
  three cells south of Olga only a step west can win.

## Rules that must always hold
1. Nobody answers a wave that they can't see, or that wasn't aimed their way.
2. Everybody who could answer a wave does, and answers only the nearest.
3. Nobody answers the same person twice in one chain, so every chain ends.
4. I get one wave, and its chain moves on only when I take a step or wait.
5. The replay shows every wave as it happened, and whom it was really meant for.
6. Every square can be won, and none without waving.
7. Nobody walks through anybody else, or through the scenery.
8. The replay never says that somebody took or chose a wave unless they really answered it in this
   attempt.
9. If I wave from where a tip says, and do what it says next, I can still win.

## Other rules
- A person picks the nearest of the waves that they could answer. A nearer wave that's aimed
  elsewhere, or comes from somebody they've already answered, doesn't keep them from answering a
  farther one.
- Of two waves that are equally near, the one from whoever is listed first in the square's cast wins.
- The player waves to somebody in plain sight, who may well be looking the other way. The player
  never answers a wave.
- A glance that only grazes the corner of a tree or a wall gets past it.
- Two people have noticed each other once each has answered a wave of the other's. Shy people then
  walk toward each other by the shortest free way, and are together when they're side by side.
  Touching at a corner doesn't count.
- Nobody walks diagonally. The player moves first and then the others in the order of the cast, so
  somebody may step into a place that has only just been left.
- A goal stays met once it's been met.
- Once the chain has ended, the player is told to give up just when no moves can win the square.
  They're only told to wait at the gate, since a wait anywhere else may lose. While the chain is
  still going, they aren't told either way.
- A sitter who answers gets up, and stays in front of the bench. If somebody is standing there, they
  get up as soon as there's room. Nobody sits down.
- A bore collars the player within 45 degrees of straight ahead and a little over three cells away,
  even in the gateway, and even if it's the bore who turned. That ends the attempt.
- A walker goes up and down one line, and spends a step turning around at anything in the way,
  including the player. After answering, they stand for four steps and then carry on as before.
- The wave itself takes no time, and nor does bumping into something. Waiting counts as a step.
- People choose what to answer from where everybody stood before the player's step, and aim their
  answers at where the wavers are after it.
- Whoever answers turns to the nearest of eight directions, and stays turned. Only a bore looks back.
- For a wave that's still in the air at the attempt's latest moment, even if the attempt has ended,
  the replay says who "was about to" take it, or to choose another over it.
- Only the latest square keeps its attempt. Opening another square drops it without asking, as `r`
  does, and `q` drops all results without asking.
- A star, and "Nobody could have done it in fewer.", are only for a win in par.
- Each tip fits whole on a screen of 80 by 24.
- Once the player is across or collared, `e` and `t` do nothing until they undo or restart.
