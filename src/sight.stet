// Who can see what. It's all in whole numbers, so no rounding ever decides a close call.
import ./grid { Cell, Direction }
import ./ground { Ground }
import ./person { Person }

// A person's field of view is everything ahead and to either side, unless something tall hides it.
pub fn can_see(ground: Ground, viewer: Person, cell: Cell) -> Bool {
  // Nobody has eyes in the back of their head.
  claim if result and viewer.facing is :north { cell.y <= viewer.at.y }
  claim if result and viewer.facing is :south { cell.y >= viewer.at.y }
  claim if result and viewer.facing is :east { cell.x >= viewer.at.x }
  claim if result and viewer.facing is :west { cell.x <= viewer.at.x }

  ahead = (cell.x - viewer.at.x) * viewer.facing.dx + (cell.y - viewer.at.y) * viewer.facing.dy
  cell != viewer.at and ahead >= 0 and is_clear(ground, viewer.at, cell)
}

// Only tall scenery blocks a line of sight. People see past each other.
pub fn is_clear(ground: Ground, from: Cell, to: Cell) -> Bool {
  not ground.tall_cells.any(tall => is_crossed(tall, from, to))
}

// Returns whether the line between the centers of two cells goes through `cell`. Grazing one of its
// corners doesn't count.
fn is_crossed(cell: Cell, from: Cell, to: Cell) -> Bool {
  is_between = min(from.x, to.x) <= cell.x <= max(from.x, to.x)
    and min(from.y, to.y) <= cell.y <= max(from.y, to.y)
  is_between and 2 * aside(from, to, cell) < (to.x - from.x).abs() + (to.y - from.y).abs()
}

// How far `cell` is from the line through `from` and `to`, times the distance between those two.
fn aside(from: Cell, to: Cell, cell: Cell) -> Int {
  ((to.x - from.x) * (cell.y - from.y) - (to.y - from.y) * (cell.x - from.x)).abs()
}
