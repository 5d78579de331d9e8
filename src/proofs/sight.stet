// Why the whole numbers in sight.stet agree with the geometry that its claims describe.
part of sight

proof fn squares_keep_order(a: Int, b: Int) {
  require a >= 0, b >= 0

  claim (a <= b) == (a * a <= b * b)
}

proof fn cone_by_slope(aim_x: Int, aim_y: Int, x: Int, y: Int) {
  claim is_in_cone(aim_x, aim_y, x, y)
    == (aim_x * x + aim_y * y > 0 and 3 * (aim_x * y - aim_y * x).abs() <= aim_x * x + aim_y * y)

  (dot, cross) = (aim_x * x + aim_y * y, aim_x * y - aim_y * x)

  // This is cos² + sin² = 1, which turns a limit on the cosine into one on the slope.
  prove dot * dot + cross * cross == (aim_x * aim_x + aim_y * aim_y) * (x * x + y * y)
  if dot > 0 { squares_keep_order(3 * cross.abs(), dot) }
}

// In the rest, the line goes from the origin to (dx, dy), and the cell's center is at (x, y).
spec fn is_near_line(dx: Int, dy: Int, x: Int, y: Int) -> Bool {
  min(0, dx) <= x <= max(0, dx)
    and min(0, dy) <= y <= max(0, dy)
    and 2 * (dx * y - dy * x).abs() < dx.abs() + dy.abs()
}

// A cell that's near the line has the point that's as many steps along it as the cell's center is.
proof fn near_cell_has_a_point(dx: Int, dy: Int, x: Int, y: Int) {
  require is_near_line(dx, dy, x, y)

  claim is_within_half(dx, x, x.abs() + y.abs(), dx.abs() + dy.abs())
  claim is_within_half(dy, y, x.abs() + y.abs(), dx.abs() + dy.abs())
}

proof fn point_is_between(length: Int, center: Int, part: Int, whole: Int) {
  require 0 <= part <= whole, is_within_half(length, center, part, whole)

  claim min(0, length) <= center <= max(0, length)
}

proof fn scaled_error(length: Int, error: Int, whole: Int) {
  require 2 * error.abs() < whole

  claim 2 * (length * error).abs() <= (whole - 1) * length.abs()
}

proof fn cell_with_a_point_is_near(dx: Int, dy: Int, x: Int, y: Int, part: Int, whole: Int) {
  require dx != 0 or dy != 0, 0 <= part <= whole
  require is_within_half(dx, x, part, whole), is_within_half(dy, y, part, whole)

  claim is_near_line(dx, dy, x, y)

  (error_x, error_y) = (part * dx - whole * x, part * dy - whole * y)

  // Across the square, the center is between the line's ends and the point is close to it.
  point_is_between(dx, x, part, whole)
  scaled_error(dy, error_x, whole)  // This limits the first of the two errors.

  // The same goes down the square.
  point_is_between(dy, y, part, whole)
  scaled_error(dx, error_y, whole)  // This limits the second of the two errors.

  // The center's distance from the line is made up of the point's two errors, so it's small too.
  cross = dx * y - dy * x
  prove whole * cross == dy * error_x - dx * error_y  // Here are the two errors.
  prove 2 * (whole * cross).abs() < whole * (dx.abs() + dy.abs())
}

proof fn passes_through_near_cells(cell: Cell, from: Cell, to: Cell) {
  claim passes_through(cell, from, to)
    == is_near_line(to.x - from.x, to.y - from.y, cell.x - from.x, cell.y - from.y)

  (dx, dy, x, y) = (to.x - from.x, to.y - from.y, cell.x - from.x, cell.y - from.y)
  if is_near_line(dx, dy, x, y) { near_cell_has_a_point(dx, dy, x, y) }

  prove every way: Fraction {
    if from != to and is_inside(cell, from, to, way) { is_near_line(dx, dy, x, y) }
  } by {
    cell_with_a_point_is_near(dx, dy, x, y, way.part, way.whole)
  }
}
