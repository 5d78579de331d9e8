import ./helpers { after, cast, level_with }
import ./level { Character }

// A lane one cell wide, in which the player has waved to A and the chain has ended.
fn lane(row: Str, others: [Character], script: Str = "A..") -> Square {
  after(level_with("{row} * * * * * * * * * * * * *", others), script)
}

test "there's no way out past a flower bed, a person or a bore" {
  (bystander, bore) = (cast("A", :bystander, :east), cast("A", :bore, :west))
  expect can_be_won(lane("@ . . . . > . . . . . . A", [bore]))
  expect can_be_won(lane("@ > . . . . . . . . . . A", [bore], "A.d"))
  expect not can_be_won(lane("@ . . * . > . . . . . . A", [bystander]))
  expect not can_be_won(lane("@ . . A . > . . . . . . .", [bystander]))
  expect not can_be_won(lane("@ . . . . > . . A . . . .", [bore]))
}

test "a way that's blocked for now will do, if it's going to clear" {
  walker = cast("A", :walker, :west)
  expect can_be_won(lane("@ . . A . > . . . . . . .", [walker]))
  expect not can_be_won(lane("@ . . A . . . . . . . . >", [walker]))
}
