// Plays the real squares at random, and checks the rules in NOTES.md after every move.
import random
import ./grid
import ./levels
import ./replay { Replay }

// The first moves are all steps, so that the wave comes from anywhere in the square.
fn random_move(edit rng: random.Rng, square: Square, may_wave: Bool) -> Move {
  match rng.below(8) {
    0 => :wait
    1 | 2 if may_wave => :wave(rng.below(square.people.size))
    3 => :walk(:east)
    else => :walk(grid.walking_directions[rng.below(4)])
  }
}

fn check_move(before: Square, move: Move, now: Square) {
  expect Set.of(now.people.map(somebody => somebody.at)).size == now.people.size
  expect before.achieved.all(goal => now.achieved.has(goal))
  for id, somebody in now.people {
    was_at = before.people[id].at
    expect somebody.at.distance_squared(was_at) <= 1
    expect somebody.at == was_at or now.level.ground.tile(somebody.at).is_walkable
  }

  if now.steps == before.steps {
    expect now.people == before.people
    expect now == before or (before.chain is none and move is :wave(_))
    return
  }

  // Just those who were shown with a question mark have answered, each facing their waver.
  for id, somebody in now.people {
    answer = now.in_air().first_where(wave => wave.by == id)
    expect answer?.meant_for == before.choice(id)
    if answer is some(wave) {
      expect somebody.facing == somebody.at.direction_to(now.people[wave.meant_for].at)
    }
  }
}

// The replay has the chain's waves in order, and says that a wave was taken if it was answered.
fn check_replay(attempt: Attempt) {
  scenes = Replay.of(attempt)?.scenes else []
  waves = attempt.now.chain?.waves else []
  expect scenes.map(scene => scene.wave) == waves
  for scene in scenes.filter(scene => scene.square.steps < attempt.now.steps) {
    answers = scenes.filter(
      later => later.square.steps == scene.square.steps + 1
        and later.wave.meant_for == scene.wave.by
    )
    expect scene.square.takers(scene.wave.by) == answers.map(answer => answer.wave.by)
  }
}

test "the rules hold through any play of any square, and undo goes all the way back" (seed: u64) {
  var rng = random.new(seed)
  puzzle = levels.all[rng.below(levels.all.size)]
  var attempt = Attempt(puzzle)
  walk_in = rng.below(30)
  for turn in 0..walk_in + 25 {
    before = copy attempt.now
    move = random_move(edit rng, before, turn >= walk_in)
    attempt.play(move)
    check_move(before, move, attempt.now)
    check_replay(attempt)
  }

  while not attempt.past.is_empty() { attempt.undo() }
  expect attempt.now == Square(puzzle)
}
