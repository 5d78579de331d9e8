import ./helpers { after, bore_by_the_gate, cast, level_with, pair_of, postal_round }

test "shy people only walk over once they've noticed each other, and go around the player" {
  too_soon = after(pair_of(:shy), each("......", "A.."))
  expect too_soon.people.map(somebody => (somebody.at, somebody.facing))
    == pair_of(:shy).start.map(somebody => (somebody.at, somebody.facing))

  waiting = after(pair_of(:shy), "A....")
  expect not waiting.has_every_goal() and not waiting.is_hopeless()
  together = after(pair_of(:shy), "A..........")
  (a, b) = (together.people[1], together.people[2])
  expect after(pair_of(:shy), "A........").has_every_goal()
  expect a.at.next(a.facing) == b.at and b.at.next(b.facing) == a.at
}

test "a shy person finishes their wave before they set off" {
  start = pair_of(:shy).start
  noticing = after(pair_of(:shy), "A...")
  expect noticing.in_air() == [Wave { by: 1, meant_for: 2 }]
  expect noticing.people[1].at == start[1].at and noticing.people[2].at != start[2].at
  expect after(pair_of(:shy), "A....").people[1].at != start[1].at
}

test "a sitter gets up to wave back, or as soon as the player is out of the way" {
  level = level_with(". = A = . . . . . . . . > @", [cast("A", :sitter, :south)])
  expect after(level, "....").is_seated(1)
  expect after(level, "A.").people[1].at == Cell { x: 2, y: 1 }
    and after(level, "A.").has_every_goal()

  blocked = after(level, "ddA....")
  expect blocked.is_seated(1) and not blocked.has_every_goal() and not blocked.is_hopeless()
  expect after(level, "ddA....s").has_every_goal()
}

test "a bore looks back four steps after his last answer" {
  expect after(bore_by_the_gate(), "Bs...").people[2].facing is :south_west
  expect after(bore_by_the_gate(), "Bs....").people[2].facing is :south
}

fn columns_of_walker(script: Str) -> List<Int> {
  List.filled_by(
    script.size + 1,
    moves => Int(after(postal_round(), script[..moves]).people[1].at.x),
  )
}

test "a walker goes up and down, and takes a step to turn around" {
  expect columns_of_walker("........") == [2, 3, 4, 4, 3, 2, 1, 1, 2]
}

test "a walker who answers stops for four steps, and then carries on the same way" {
  expect columns_of_walker(".A......") == [2, 3, 3, 3, 3, 3, 3, 4, 4]
}

test "a walker turns back at the player" {
  expect columns_of_walker("aww...") == [2, 3, 4, 4, 3, 3, 4]
}

test "a walker faces the way that they're going again after a wave" {
  expect after(postal_round(), ".A.").people[1].facing is :south
  expect after(postal_round(), ".A.....").people[1].facing is :east
}
