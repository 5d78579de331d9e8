// Who can see what. It's all in whole numbers, so no rounding ever decides a close call.
import ./grid { Cell, Direction }
import ./ground { Ground }
import ./person { Person }

// A person's field of view is everything ahead and to either side, unless something tall hides it.
pub fn can_see(ground: Ground, viewer: Person, cell: Cell) -> Bool {
  // Nobody has eyes in the back of their head.
  claim if result and viewer.facing is :north { cell.y <= viewer.at.y }
  claim if result and viewer.facing is :south { cell.y >= viewer.at.y }
  claim if result and viewer.facing is :east { cell.x >= viewer.at.x }
  claim if result and viewer.facing is :west { cell.x <= viewer.at.x }

  ahead = (cell.x - viewer.at.x) * viewer.facing.dx + (cell.y - viewer.at.y) * viewer.facing.dy
  cell != viewer.at and ahead >= 0 and is_clear(ground, viewer.at, cell)
}

// A wave spreads by one cell to each side for every three that it travels.
const spread = 3

// Returns whether somebody in `cell` would think that a wave from `from` to `target` was for them.
pub fn is_aimed_at(from: Cell, target: Cell, cell: Cell) -> Bool {
  // A wave reaches the one that it's meant for, and never the waver.
  claim if cell == target and cell != from { result }
  claim if cell == from { not result }

  along = (target.x - from.x) * (cell.x - from.x) + (target.y - from.y) * (cell.y - from.y)
  along > 0 and spread * aside(from, target, cell) <= along
}

// A bore's voice carries a little over three cells.
const earshot_squared = 10

// A bore collars anybody who is close by, and within 45 degrees of straight ahead.
pub fn is_in_earshot(ground: Ground, bore: Person, cell: Cell) -> Bool {
  // Nobody is collared behind the bore's back, or through a wall.
  claim if result { can_see(ground, bore, cell) }

  (dx, dy) = (cell.x - bore.at.x, cell.y - bore.at.y)
  ahead = dx * bore.facing.dx + dy * bore.facing.dy
  sideways = (dx * bore.facing.dy - dy * bore.facing.dx).abs()
  0 < bore.at.distance_squared(cell) <= earshot_squared
    and sideways <= ahead
    and is_clear(ground, bore.at, cell)
}

// Only tall scenery blocks a line of sight. People see past each other.
pub fn is_clear(ground: Ground, from: Cell, to: Cell) -> Bool {
  not ground.tall_cells.any(tall => is_crossed(tall, from, to))
}

// Returns whether the line between the centers of two cells goes through `cell`. Grazing one of its
// corners doesn't count.
fn is_crossed(cell: Cell, from: Cell, to: Cell) -> Bool {
  is_between = min(from.x, to.x) <= cell.x <= max(from.x, to.x)
    and min(from.y, to.y) <= cell.y <= max(from.y, to.y)
  is_between and 2 * aside(from, to, cell) < (to.x - from.x).abs() + (to.y - from.y).abs()
}

// How far `cell` is from the line through `from` and `to`, times the distance between those two.
fn aside(from: Cell, to: Cell, cell: Cell) -> Int {
  ((to.x - from.x) * (cell.y - from.y) - (to.y - from.y) * (cell.x - from.x)).abs()
}
