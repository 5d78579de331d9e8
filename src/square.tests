import ./helpers { after, cast, level_with, two_in_line }

test "the chain moves on by one beat for each step or wait, and not for a bump" {
  expect after(two_in_line(), "A").in_air() == [Wave { by: you, meant_for: 1 }]
  expect after(two_in_line(), each("A.", "Ad")).in_air() == [Wave { by: 1, meant_for: you }]
  expect after(two_in_line(), "A..").in_air() == [Wave { by: 2, meant_for: 1 }]

  var square = after(two_in_line(), "A")
  expect not square.play(:walk(:north)) and square == after(two_in_line(), "A")
}

test "there's only one wave, even after its chain has ended" {
  var square = after(two_in_line(), each("A", "A......"))
  expect not square.play(:wave(2))
}

test "a wave has to be meant for somebody else, who is in plain sight" {
  var square = Square(level_with("@ . % A . . . . . . . . >", [cast("A", :bystander, :west)]))
  expect not square.play(:wave(each(0, 1, 2)))
}

test "an answer follows the player, so a step can steer it away from somebody" {
  expect after(two_in_line(), "Ad.").has_waved(2)
  expect not after(two_in_line(), "ddAs....").has_waved(2)
}

test "whoever answers turns to the waver, and stays turned" {
  level = level_with("@ . . A . . . . . . . . >", [cast("A", :bystander, :south)])
  expect after(level, "A").people[1].facing is :south
  expect after(level, each("A.", "A........")).people[1].facing is :west
}

test "the player can't step onto a bench, even an empty one" {
  var square = Square(level_with("@ = . . . . . . . . . . >", []))
  expect not square.play(:walk(:east))
}
