// Finds a way across the square, for somebody who is walking over to somebody else.
import ./grid { Cell, Heading }

// Returns the first step of a shortest walk that ends beside `to`. It's none if `from` is there
// already, or if there's no way through.
pub fn first_step(from: Cell, to: Cell, is_free: fn(Cell) -> Bool) -> Heading? {
  // The search spreads out from `to`, so the first cell to touch `from` is the one to step to.
  var queue = Deque<Cell>(), seen = Set<Cell>()
  queue.push_back(to)
  while queue.pop_front() is some(cell) {
    for direction in grid.walking_directions {
      next = cell.next(direction) else continue
      if next == from {
        return if cell == to { none } else { direction.opposite() }
      }

      if is_free(next) and seen.add(next) { queue.push_back(next) }
    }
  }

  none
}

test "the way leads around an obstacle, and stops one cell short" {
  (from, to) = (Cell { x: 0, y: 0 }, Cell { x: 2, y: 0 })
  expect first_step(from, to, _ => true) == :east
  expect first_step(from, to, cell => cell != Cell { x: 1, y: 0 }) == :south
  expect first_step(from, to, cell => cell.x != 1) is none
  expect first_step(from, Cell { x: 1, y: 0 }, _ => true) is none
}
