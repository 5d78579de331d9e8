import ./helpers { after, cast, level_with }
import ./level { Role }

fn two_in_line() -> Level {
  level_with(". B . @ . . A . . . . . >", [
    cast("A", :acquaintance, :west),
    cast("B", :acquaintance, :east),
  ])
}

test "the chain moves on by one beat for each step or wait, and not for a bump" {
  expect after(two_in_line(), "A").in_air() == [Wave { by: you, meant_for: 1 }]
  expect after(two_in_line(), each("A.", "Ad")).in_air() == [Wave { by: 1, meant_for: you }]
  expect after(two_in_line(), "A..").in_air() == [Wave { by: 2, meant_for: 1 }]

  var square = after(two_in_line(), "A")
  expect not square.play(:walk(:north)) and square == after(two_in_line(), "A")
}

test "there's only one wave, even after its chain has ended" {
  var square = after(two_in_line(), each("A", "A......"))
  expect not square.play(:wave(2))
}

test "a wave has to be meant for somebody else, who is in plain sight" {
  var square = Square(level_with("@ . % A . . . . . . . . >", [cast("A", :bystander, :west)]))
  expect not square.play(:wave(each(0, 1, 2)))
}

test "an answer follows the player, so a step can steer it away from somebody" {
  expect after(two_in_line(), "Ad.").has_waved(2)
  expect not after(two_in_line(), "ddAs....").has_waved(2)
}

test "whoever answers turns to the waver, and stays turned" {
  level = level_with("@ . . A . . . . . . . . >", [cast("A", :bystander, :south)])
  expect after(level, "A").people[1].facing is :south
  expect after(level, each("A.", "A........")).people[1].facing is :west
}

test "the gate only ends the game once every goal is met" {
  across = "sdddddddddw"
  expect not after(two_in_line(), across).is_won()

  var square = after(two_in_line(), "A." + across)
  expect square.is_won() and square.steps == 12
  expect not square.play(each(Move.wait, Move.walk(:west)))
}

fn pair_of(role: Role) -> Level {
  level_with("B . @ . . . A . . . . . >", [cast("A", role, :west), cast("B", role, :east)])
}

test "old friends notice each other once each has answered the other, and stay where they are" {
  expect not after(pair_of(:old_friend), "A..").has_every_goal()
  expect after(pair_of(:old_friend), "A...").has_every_goal()
  expect after(pair_of(:old_friend), "A.......").people[1..] == pair_of(:old_friend).start[1..]
}

test "shy people only walk over once they've noticed each other, and go around the player" {
  too_soon = after(pair_of(:shy), each("......", "A.."))
  expect too_soon.people.map(somebody => (somebody.at, somebody.facing))
    == pair_of(:shy).start.map(somebody => (somebody.at, somebody.facing))

  waiting = after(pair_of(:shy), "A....")
  expect not waiting.has_every_goal() and not waiting.is_hopeless()
  together = after(pair_of(:shy), "A..........")
  (a, b) = (together.people[1], together.people[2])
  expect after(pair_of(:shy), "A........").has_every_goal()
  expect a.at.next(a.facing) == b.at and b.at.next(b.facing) == a.at
}

test "shy people who only touch at a corner aren't together" {
  map = """
    . A ~ . . . . . . . . . >
    . ~ B ~ . . . . . . . . .
    . . ~ @ . . . . . . . . .
    """
  level = level_with(map, [cast("A", :shy, :south_east), cast("B", :shy, :north_west)])
  square = after(level, "A........")
  expect square.has_found_partner(1) and not square.has_every_goal()
}

test "a chain that ends too soon leaves the square hopeless" {
  expect after(pair_of(each(:old_friend, :shy)), "dddAs.").is_hopeless()
}

test "a sitter gets up to wave back, or as soon as the player is out of the way" {
  level = level_with(". = A = . . . . . . . . > @", [cast("A", :sitter, :south)])
  expect after(level, "....").is_seated(1)
  expect after(level, "A.").people[1].at == Cell { x: 2, y: 1 }
    and after(level, "A.").has_every_goal()

  blocked = after(level, "ddA....")
  expect blocked.is_seated(1) and not blocked.has_every_goal() and not blocked.is_hopeless()
  expect after(level, "ddA....s").has_every_goal()
}

test "the player can't step onto a bench, even an empty one" {
  var square = Square(level_with("@ = . . . . . . . . . . >", []))
  expect not square.play(:walk(:east))
}

test "the bench isn't empty while one sitter is left" {
  level = level_with("A B . . . . . . . . . . > @", [
    cast("A", :sitter, :south),
    cast("B", :sitter, :south),
  ])
  expect after(level, "dBs..").is_hopeless()
}

// The bore looks south, across the way to the gate.
fn bore_by_the_gate() -> Level {
  level_with("A . . . . . . . . . B . . . . . . . . @ . . . . . >", [
    cast("A", :bystander, :east),
    cast("B", :bore, :south),
  ])
}

test "a step into a bore's earshot would end the game, so that bore is in its way" {
  edge = after(bore_by_the_gate(), "dd")
  expect edge.captor() is none and edge.bore_in_way(:walk(:east)) == 2
  expect edge.bore_in_way(each(Move.wait, Move.walk(:west), Move.wave(1))) is none

  var square = after(bore_by_the_gate(), "ddd")
  expect square.captor() == 2 and not square.is_won()
  expect not square.play(each(Move.wait, Move.walk(:west), Move.wave(1)))
}

test "a bore looks back four steps after his last answer" {
  expect after(bore_by_the_gate(), "Bs...").people[2].facing is :south_west
  expect after(bore_by_the_gate(), "Bs....").people[2].facing is :south
}

test "being collared in the gateway isn't a win" {
  expect after(level_with("@ . > . . . B", [cast("B", :bore, :west)]), "Bdd").is_won()
  expect not after(level_with("@ . > . . B", [cast("B", :bore, :west)]), "Bdd").is_won()
}

test "a red gateway is in the way, but scenery or a person in earshot is just a bump" {
  bore = cast("B", :bore, :west)
  expect Square(level_with("@ > . . B", [bore])).bore_in_way(:walk(:east)) == 1

  (row, others) =
    each(("@ ~ . . B", [bore][..]), ("@ A . . B", [bore, cast("A", :bystander, :east)][..]))
  expect Square(level_with(row, others)).bore_in_way(:walk(:east)) is none
}

test "of two bores who watch a cell, the first in the cast is in the way" {
  (a, b) = (cast("A", :bore, :west), cast("B", :bore, :west))
  level = level_with("@ . . . A . . . . . . . > . . . . B", each([a, b], [b, a]))
  expect Square(level).bore_in_way(:walk(:east)) == 1
}

test "a bore who turns during the step is still in the way, if it's to face the player" {
  level = level_with("@ . . . B . . . . . . . >", [cast("B", :bore, :west)])
  waved = after(level, "B")
  expect waved.choice(1) == you and waved.bore_in_way(:walk(:east)) == 1
}

fn postal_round() -> Level {
  level_with("# . A _ . # . . . . . . > . . . . . . . . . . . . . . . . @", [
    cast("A", :postman, :east),
  ])
}

fn columns_of_walker(script: Str) -> List<Int> {
  List.filled_by(
    script.size + 1,
    moves => Int(after(postal_round(), script[..moves]).people[1].at.x),
  )
}

test "a walker goes up and down, and takes a step to turn around" {
  expect columns_of_walker("........") == [2, 3, 4, 4, 3, 2, 1, 1, 2]
}

test "a walker who answers stops for four steps, and then carries on the same way" {
  expect columns_of_walker(".A......") == [2, 3, 3, 3, 3, 3, 3, 4, 4]
}

test "a walker turns back at the player" {
  expect columns_of_walker("aww...") == [2, 3, 4, 4, 3, 3, 4]
}

test "the postman has to stop on the mat, and not just pass over it" {
  expect after(postal_round(), ".A.").has_every_goal()
  expect not after(postal_round(), "A...........").has_every_goal()
}

test "a walker faces the way that they're going again after a wave" {
  expect after(postal_round(), ".A.").people[1].facing is :south
  expect after(postal_round(), ".A.....").people[1].facing is :east
}

test "one answer isn't enough for old friends, whichever of them gives it" {
  (a, b) = (cast("A", :old_friend, :west), cast("B", :old_friend, :east))
  level = level_with("B . @ . . . A . . . . . >", each([a, b], [b, a]))
  expect not after(level, "A..").has_every_goal() and after(level, "A...").has_every_goal()
}

test "a shy person finishes their wave before they set off" {
  start = pair_of(:shy).start
  noticing = after(pair_of(:shy), "A...")
  expect noticing.in_air() == [Wave { by: 1, meant_for: 2 }]
  expect noticing.people[1].at == start[1].at and noticing.people[2].at != start[2].at
  expect after(pair_of(:shy), "A....").people[1].at != start[1].at
}

test "a wave that nobody answers leaves any kind of goal hopeless" {
  role = each(Role.acquaintance, Role.bore, Role.postman, Role.sitter)
  level = level_with("@ . . . . A . . _ . . . >", [cast("A", role, :east)])
  expect not after(level, "A").is_hopeless() and after(level, "A.").is_hopeless()
}
