// Places and directions in a town square. x grows to the east, and y to the south.

// Every square is this size, which fits a terminal of 80 by 24.
pub const width = 13
pub const height = 8

pub type Column = Int where 0 <= it < width
pub type Row = Int where 0 <= it < height

pub data Cell { x: Column, y: Row }

pub table Direction | dx: Int | dy: Int | arrow: Str {
  north             | 0       | -1      | "↑"
  north_east        | 1       | -1      | "↗"
  east              | 1       | 0       | "→"
  south_east        | 1       | 1       | "↘"
  south             | 0       | 1       | "↓"
  south_west        | -1      | 1       | "↙"
  west              | -1      | 0       | "←"
  north_west        | -1      | -1      | "↖"
}

pub fn Direction.opposite(self) -> Direction { Direction.all[(Int(self) + 4) % 8] }

// People can face in any direction, but only walk in these, so nobody squeezes between two corners.
pub type Heading = Direction where it is :north | :east | :south | :west

pub const walking_directions: List<Heading> = [:north, :east, :south, :west]

// Every cell, in reading order.
pub const cells: List<Cell> =
  List.filled_by(width * height, i => Cell { x: i % width, y: i / width })

// The cell's position in `cells`.
pub fn Cell.index(self) -> Size { @y * width + @x }

pub fn Cell.distance_squared(self, other: Cell) -> Int {
  // The claims about the nearest wave rest on this.
  claim result == (other.x - @x).power(2) + (other.y - @y).power(2)

  (other.x - @x) * (other.x - @x) + (other.y - @y) * (other.y - @y)
}

// Returns the nearest of the eight directions. A slope of 2 in 5 is the last one on this grid
// that's under 22.5 degrees.
pub fn Cell.direction_to(self, other: Cell) -> Direction {
  require other != self

  (dx, dy) = (other.x - @x, other.y - @y)
  if 5 * dy.abs() <= 2 * dx.abs() {
    return if dx > 0 { :east } else { :west }
  }

  if 5 * dx.abs() <= 2 * dy.abs() {
    return if dy > 0 { :south } else { :north }
  }

  if dy > 0 {
    return if dx > 0 { :south_east } else { :south_west }
  }

  if dx > 0 { :north_east } else { :north_west }
}

// Returns none at the edge of the square.
pub fn Cell.next(self, direction: Direction) -> Cell? {
  // The claims about where the player walks rest on this.
  claim match result {
    some(to) => to.x == @x + direction.dx and to.y == @y + direction.dy
    none => not (0 <= @x + direction.dx < width and 0 <= @y + direction.dy < height)
  }

  Cell { x: try Column.of(@x + direction.dx), y: try Row.of(@y + direction.dy) }
}

expect cells.all(cell => cells[cell.index()] == cell)
expect Direction.all.filter(way => Heading.of(way) is not none) == [:north, :east, :south, :west]
expect Cell { x: 3, y: 3 }.next(:north_east) == Cell { x: 4, y: 2 }
expect Cell { x: 0, y: 3 }.next(:west) is none
expect Cell { x: 3, y: height - 1 }.next(:south) is none

test "direction_to picks the direction that's closest by angle" {
  for from in cells {
    for to in cells.filter(cell => cell != from) {
      bearing = F64(to.y - from.y).atan2(F64(to.x - from.x))
      closest = Direction.all.max_by(way => (bearing - F64(way.dy).atan2(F64(way.dx))).cos())
      expect closest == from.direction_to(to)
    }
  }
}
