import ./helpers { after }
import ./solver

test "every square can be won, and its par is the fewest steps that it takes" {
  set_time_limit(120s)
  puzzle = all[each(0..all.size)]
  script = solver.shortest_win(puzzle) else panic("{puzzle.title} can't be won")
  end = after(puzzle, script)
  expect end.is_won() and end.chain is not none
  expect (puzzle.title, end.steps) == (puzzle.title, puzzle.par)
}
