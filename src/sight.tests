import ./helpers { at, ground_with }

test "a person sees ahead and to either side, but not behind" {
  ground = ground_with([])
  viewer = Person { at: at(5, 4), facing: :east }
  expect can_see(ground, viewer, each(at(12, 4), at(6, 0), at(5, 0), at(5, 7)))
  expect not can_see(ground, viewer, each(at(4, 4), at(4, 0), at(5, 4)))
}

test "the field of view turns with the head" {
  ground = ground_with([])
  viewer = Person { at: at(5, 4), facing: :north_east }
  expect can_see(ground, viewer, each(at(3, 2), at(7, 6), at(5, 0)))
  expect not can_see(ground, viewer, each(at(3, 3), at(6, 6), at(0, 4)))
}

test "trees and walls hide what's behind them, and flowers and water don't" {
  expect not is_clear(ground_with([(at(3, 2), each(:tree, :wall))]), at(1, 2), at(6, 2))
  expect is_clear(ground_with([(at(3, 2), each(:flowers, :water))]), at(1, 2), at(6, 2))
}

test "a tree hides nothing that's in front of it, and a glance can graze its corner" {
  ground = ground_with([(at(3, 2), :tree)])
  expect is_clear(ground, at(0, 2), at(2, 2))
  expect is_clear(ground, at(2, 2), at(4, 4))
  expect not is_clear(ground, at(2, 2), at(5, 4))
}

test "a line of sight is the same from both ends" (tree: Cell, a: Cell, b: Cell) {
  ground = ground_with([(tree, :tree)])
  expect is_clear(ground, a, b) == is_clear(ground, b, a)
}

test "a wave spreads as it goes, and carries on past its target" {
  expect is_aimed_at(at(2, 4), at(4, 4), each(at(3, 4), at(5, 3), at(5, 5), at(8, 2), at(12, 4)))
  expect not is_aimed_at(at(2, 4), at(4, 4), each(at(1, 4), at(4, 3), at(7, 2), at(2, 0)))
}

test "a bore's red ground is a short wedge in front of him" {
  ground = ground_with([])
  bore = Person { at: at(5, 4), facing: :east }
  expect is_on_red_ground(ground, bore, each(at(6, 4), at(6, 3), at(7, 6), at(8, 3)))
  expect not is_on_red_ground(ground, bore, each(at(5, 3), at(6, 2), at(8, 2), at(9, 4), at(4, 4)))
}
