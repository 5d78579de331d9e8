// Who can see what. It's all in whole numbers, so no rounding ever decides a close call.
part proofs/sight

import ./grid { Cell, Direction }
import ./ground { Ground }
import ./person { Person }

// A person's field of view is everything ahead and to either side, unless something tall hides it.
pub fn can_see(ground: Ground, viewer: Person, cell: Cell) -> Bool {
  claim result
    == (cell != viewer.at and not is_behind(viewer, cell) and is_clear(ground, viewer.at, cell))

  ahead = (cell.x - viewer.at.x) * viewer.facing.dx + (cell.y - viewer.at.y) * viewer.facing.dy
  cell != viewer.at and ahead >= 0 and is_clear(ground, viewer.at, cell)
}

// Nobody has eyes in the back of their head. This is spelled out for each facing, so that it
// doesn't rest on the table of directions as the code does.
spec fn is_behind(viewer: Person, cell: Cell) -> Bool {
  (east, south) = (cell.x - viewer.at.x, cell.y - viewer.at.y)
  match viewer.facing {
    :north => south > 0
    :north_east => south > east
    :east => east < 0
    :south_east => south + east < 0
    :south => south < 0
    :south_west => east > south
    :west => east > 0
    :north_west => south + east > 0
  }
}

// A wave spreads by one cell to each side for every three that it travels.
const spread = 3

// Returns whether somebody in `cell` would think that a wave from `from` to `target` was for them.
pub fn is_aimed_at(from: Cell, target: Cell, cell: Cell) -> Bool {
  claim result == is_in_cone(target.x - from.x, target.y - from.y, cell.x - from.x, cell.y - from.y)

  // Along a row, the spread can be counted in cells.
  claim if target.y == from.y and target.x > from.x {
    result == (cell != from and 3 * (cell.y - from.y).abs() <= cell.x - from.x)
  }

  proof cone_by_slope(target.x - from.x, target.y - from.y, cell.x - from.x, cell.y - from.y)
  along = (target.x - from.x) * (cell.x - from.x) + (target.y - from.y) * (cell.y - from.y)
  along > 0 and spread * aside(from, target, cell) <= along
}

// Whether the angle between (aim_x, aim_y) and (x, y) is at most that of a slope of 1 in 3. The
// square of that angle's cosine is 9/10.
spec fn is_in_cone(aim_x: Int, aim_y: Int, x: Int, y: Int) -> Bool {
  dot = aim_x * x + aim_y * y
  dot > 0 and 10 * dot * dot >= 9 * (aim_x * aim_x + aim_y * aim_y) * (x * x + y * y)
}

// A bore's red ground reaches a little over three cells.
const red_ground_reach_squared = 10

// A bore collars anybody who is close by, and within 45 degrees of straight ahead.
pub fn is_on_red_ground(ground: Ground, bore: Person, cell: Cell) -> Bool {
  // Nobody is collared behind the bore's back, or through a wall.
  claim result
    == (can_see(ground, bore, cell)
      and bore.at.distance_squared(cell) <= 10
      and is_straight_ahead(bore, cell))

  (dx, dy) = (cell.x - bore.at.x, cell.y - bore.at.y)
  ahead = dx * bore.facing.dx + dy * bore.facing.dy
  sideways = (dx * bore.facing.dy - dy * bore.facing.dx).abs()
  0 < bore.at.distance_squared(cell) <= red_ground_reach_squared
    and sideways <= ahead
    and is_clear(ground, bore.at, cell)
}

// Whether the cell is in the quarter of the compass that the viewer faces, edges included.
spec fn is_straight_ahead(viewer: Person, cell: Cell) -> Bool {
  (east, south) = (cell.x - viewer.at.x, cell.y - viewer.at.y)
  match viewer.facing {
    :north => -south >= east.abs()
    :north_east => south <= 0 and east >= 0
    :east => east >= south.abs()
    :south_east => south >= 0 and east >= 0
    :south => south >= east.abs()
    :south_west => south >= 0 and east <= 0
    :west => -east >= south.abs()
    :north_west => south <= 0 and east <= 0
  }
}

// Only tall scenery blocks a line of sight. People see past each other.
pub fn is_clear(ground: Ground, from: Cell, to: Cell) -> Bool {
  claim result == every cell: Cell {
    if ground.tile(cell) is :tree | :wall { not passes_through(cell, from, to) }
  }

  prove every cell: Cell { grid.cells[cell.index()] == cell }
  not ground.tall_cells.any(tall => is_crossed(tall, from, to))
}

// Returns whether the line between the centers of two cells goes through `cell`. Grazing one of its
// corners doesn't count.
fn is_crossed(cell: Cell, from: Cell, to: Cell) -> Bool {
  claim result == passes_through(cell, from, to)

  proof passes_through_near_cells(cell, from, to)
  is_between = min(from.x, to.x) <= cell.x <= max(from.x, to.x)
    and min(from.y, to.y) <= cell.y <= max(from.y, to.y)
  is_between and 2 * aside(from, to, cell) < (to.x - from.x).abs() + (to.y - from.y).abs()
}

// How far `cell` is from the line through `from` and `to`, times the distance between those two.
fn aside(from: Cell, to: Cell, cell: Cell) -> Int {
  ((to.x - from.x) * (cell.y - from.y) - (to.y - from.y) * (cell.x - from.x)).abs()
}

spec data Fraction { part: Int, whole: Int }

// Whether some point of the line between the centers of `from` and `to` is strictly inside `cell`.
spec fn passes_through(cell: Cell, from: Cell, to: Cell) -> Bool {
  from != to and any way: Fraction { is_inside(cell, from, to, way) }
}

// Whether the point that's this fraction of the way along the line is strictly inside `cell`.
spec fn is_inside(cell: Cell, from: Cell, to: Cell, way: Fraction) -> Bool {
  0 <= way.part <= way.whole
    and is_within_half(to.x - from.x, cell.x - from.x, way.part, way.whole)
    and is_within_half(to.y - from.y, cell.y - from.y, way.part, way.whole)
}

// Whether `length * part / whole` is less than half a cell from `center`.
spec fn is_within_half(length: Int, center: Int, part: Int, whole: Int) -> Bool {
  2 * (part * length - whole * center).abs() < whole
}

// The board draws a wave wherever the waver can see, and people answer if they can see the waver.
pub proof fn sight_is_mutual(ground: Ground, a: Cell, b: Cell) {
  claim is_clear(ground, a, b) == is_clear(ground, b, a)
}
