import ./grid
import ./helpers { after }
import ./paths
import ./solver
import ./square { Square }

test "every square can be won, and its par is the fewest steps that it takes" {
  set_time_limit(120s)
  puzzle = all[each(0..all.size)]
  script = solver.shortest_win(puzzle) else panic("{puzzle.title} can't be won")
  end = after(puzzle, script)
  expect end.is_won() and end.chain is not none
  expect (puzzle.title, end.steps) == (puzzle.title, puzzle.par)
}

test "no square can be won without waving" {
  set_time_limit(120s)
  expect solver.shortest_win(all[each(0..all.size)], may_wave: false) is none
}

test "a bore is really in the way: nobody strolls past one to the gate" {
  puzzle = all[each(0..all.size)]
  start = Square(puzzle)
  gate = grid.cells.first_where(cell => puzzle.ground.tile(cell) is :gate) else panic("no gate")
  is_safe = start.red_ground_owner(gate) is none
    and paths.first_step(
      start.people[0].at,
      gate,
      cell => puzzle.ground.tile(cell).is_walkable
        and not start.people.any(other => other.at == cell)
        and start.red_ground_owner(cell) is none,
    ) is not none
  expect is_safe == not puzzle.cast.any(character => character.role is :bore)
}
