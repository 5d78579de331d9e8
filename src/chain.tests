import random
import ./grid { Cell, Direction }
import ./ground { Tile }
import ./helpers { at, ground_with }

fn standing(x: grid.Column, y: grid.Row, facing: Direction) -> Person {
  Person { at: at(x, y), facing }
}

// Returns the waves of each beat, as (by, meant for), among people who neither move nor turn.
fn beats_among(
  people: [Person],
  meant_for: Id,
  ground: Ground = ground_with([]),
) -> List<List<(Int, Int)>> {
  var chain = Chain(people.size, meant_for), beats = List<List<(Int, Int)>>()
  loop {
    chain.advance(ground, people)
    if chain.is_over() { return beats }
    beats.push(chain.in_air().map(wave => (Int(wave.by), Int(wave.meant_for))))
  }
}

test "an answer catches somebody who is standing behind the first waver" {
  people = [standing(5, 3, :east), standing(8, 3, :west), standing(2, 3, :east)]
  expect beats_among(people, 1) == [[(1, 0)], [(2, 1)], [(1, 2)]]
}

test "everybody in a wave's path claims it, even if the one it's meant for misses it" {
  people = [
    standing(0, 3, :east),
    standing(6, 3, :east),
    standing(3, 3, :west),
    standing(9, 6, :north),
  ]
  expect beats_among(people, 1) == [[(2, 0), (3, 0)]]
}

test "nobody answers a wave that's behind a tree" {
  people = [standing(0, 3, :east), standing(3, 3, :east), standing(9, 3, :west)]
  expect beats_among(people, 1) == [[(2, 0)], [(1, 2)], [(2, 1)]]
  expect beats_among(people, 1, ground_with([(at(6, 3), :tree)])).is_empty()
}

test "of two waves the nearer is answered, and in a tie the one from earlier in the cast" {
  behind = standing(0, 3, :east)
  player = standing(2, 3, :east)
  expect beats_among([player, standing(9, 3, :west), standing(6, 3, :west), behind], 1)[1]
    .has((3, 2))
  expect beats_among(
    [player, standing(9, 3, :west), standing(8, 2, :west), standing(8, 4, :west), behind],
    1,
  )[1].has((4, 2))
}

// The model below follows the brief's words, with angles in place of the game's whole numbers.
const tolerance = 1e-9

fn bearing(from: Cell, to: Cell) -> F64 { F64(to.y - from.y).atan2(F64(to.x - from.x)) }

fn is_within(a: F64, b: F64, angle: F64) -> Bool { (a - b).cos() >= angle.cos() - tolerance }

// Walks along the line in small steps, which are fine enough to land in any cell that it cuts.
fn is_hidden(trees: [Cell], from: Cell, to: Cell) -> Bool {
  for step in 0..=400 {
    x = F64(from.x) + F64((to.x - from.x) * step) / 400.0
    y = F64(from.y) + F64((to.y - from.y) * step) / 400.0
    for tree in trees {
      if max((x - F64(tree.x)).abs(), (y - F64(tree.y)).abs()) < 0.5 - tolerance { return true }
    }
  }

  false
}

fn model_answers(trees: [Cell], people: [Person], in_air: [Wave], answered: [Wave]) -> List<Wave> {
  var answers = List<Wave>()
  for id in 1..people.size {
    me = people[id]
    var best: Id? = none, nearest = F64.infinity()
    for wave in in_air {
      from = people[wave.by].at
      if wave.by == id or answered.has(Wave { by: id, meant_for: wave.by }) { continue }
      gaze = F64(me.facing.dy).atan2(F64(me.facing.dx))
      sees = is_within(gaze, bearing(me.at, from), F64(90).to_radians())
        and not is_hidden(trees, me.at, from)
      aim = bearing(from, people[wave.meant_for].at)
      distance = F64((from.x - me.at.x).pow(2) + (from.y - me.at.y).pow(2)).sqrt()
      if sees and is_within(aim, bearing(from, me.at), F64(1).atan2(3.0)) and distance < nearest {
        (best, nearest) = (wave.by, distance)
      }
    }

    if best is some(waver) { answers.push(Wave { by: id, meant_for: waver }) }
  }

  answers
}

test "a chain in a random crowd agrees with a plain model, and ends" (seed: u64) {
  var rng = random.new(seed), places = copy grid.cells
  rng.shuffle(edit places)
  trees = places[..rng.below(8)]
  ground = ground_with(trees.map(cell => (cell, Tile.tree)))
  var people = places[8..10 + rng.below(20)].map(cell => Person {
    at: cell,
    facing: Direction.all[rng.below(8)],
  })

  var chain = Chain(people.size, 1), answered = List<Wave>()
  while not chain.is_over() {
    expected = model_answers(trees, people, chain.in_air(), answered)
    answered.extend(expected)
    chain.advance(ground, people)
    expect chain.in_air() == expected
    expect chain.beats <= people.size * people.size
    people[rng.below(people.size)].facing = Direction.all[rng.below(8)]
  }
}
