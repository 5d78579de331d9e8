import ./helpers { after, cast, level_with, pair_of, postal_round, two_in_line }
import ./level { Role }

test "the gate only ends the game once every goal is met" {
  across = "sdddddddddw"
  expect not after(two_in_line(), across).is_won()

  var square = after(two_in_line(), "A." + across)
  expect square.is_won() and square.steps == 12
  expect not square.play(each(Move.wait, Move.walk(:west)))
}

test "old friends notice each other once each has answered the other, and stay where they are" {
  expect not after(pair_of(:old_friend), "A..").has_every_goal()
  expect after(pair_of(:old_friend), "A...").has_every_goal()
  expect after(pair_of(:old_friend), "A.......").people[1..] == pair_of(:old_friend).start[1..]
}

test "one answer isn't enough for old friends, whichever of them gives it" {
  (a, b) = (cast("A", :old_friend, :west), cast("B", :old_friend, :east))
  level = level_with("B . @ . . . A . . . . . >", each([a, b], [b, a]))
  expect not after(level, "A..").has_every_goal() and after(level, "A...").has_every_goal()
}

test "shy people who only touch at a corner aren't together" {
  map = """
    . A ~ . . . . . . . . . >
    . ~ B ~ . . . . . . . . .
    . . ~ @ . . . . . . . . .
    """
  level = level_with(map, [cast("A", :shy, :south_east), cast("B", :shy, :north_west)])
  square = after(level, "A........")
  expect square.has_found_partner(1) and not square.has_every_goal()
}

test "the bench isn't empty while one sitter is left" {
  level = level_with("A B . . . . . . . . . . > @", [
    cast("A", :sitter, :south),
    cast("B", :sitter, :south),
  ])
  expect after(level, "dBs..").is_hopeless()
}

test "the postman has to stop on the mat, and not just pass over it" {
  expect after(postal_round(), ".A.").has_every_goal()
  expect not after(postal_round(), "A...........").has_every_goal()
}

test "a chain that ends too soon leaves the square hopeless" {
  expect after(pair_of(each(:old_friend, :shy)), "dddAs.").is_hopeless()
}

test "a wave that nobody answers leaves any kind of goal hopeless" {
  role = each(Role.acquaintance, Role.bore, Role.postman, Role.sitter)
  level = level_with("@ . . . . A . . _ . . . >", [cast("A", role, :east)])
  expect not after(level, "A").is_hopeless() and after(level, "A.").is_hopeless()
}
