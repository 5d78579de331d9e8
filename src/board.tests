import ./helpers { after, at, cast, level_with, two_answers }

// Returns the board as it's drawn, with each line padded to the full width.
fn drawn(square: Square, highlight: Highlight) -> List<List<Char>> {
  var frame = Frame.new((columns, rows))
  draw(edit frame, square, highlight)
  "{frame.text()}{"\n".repeat(rows)}".lines().map(line => "{line}{" ".repeat(columns)}".char_list())
}

// Returns the cells whose pictures have this character, in reading order.
fn cells_with(mark: Char, square: Square, highlight: Highlight) -> List<Cell> {
  lines = drawn(square, highlight)
  grid.cells.filter(
    cell => lines[2 * cell.y..2 * cell.y + 2].any(
      line => line[4 * cell.x..4 * cell.x + 4].has(mark)
    )
  )
}

test "in a replay, only those who took the wave that's shown have a question mark" {
  square = after(two_answers(), "B.")
  (a, c) = (square.people[1].at, square.people[3].at)
  expect cells_with('?', square, :meaning_of(Wave { by: 2, meant_for: you })) == [c]
  expect cells_with('?', square, :meaning_of(Wave { by: 4, meant_for: you })) == [a]
  expect cells_with('?', square, :waves) == [a, c]
}

test "in a replay, only the one whose wave is shown has an arm up" {
  square = after(two_answers(), "B.")
  (b, d) = (square.people[2].at, square.people[4].at)
  expect cells_with('\\', square, :meaning_of(Wave { by: 2, meant_for: you })) == [b]
  expect cells_with('\\', square, :meaning_of(Wave { by: 4, meant_for: you })) == [d]
  expect cells_with('\\', square, :waves) == [b, d]
  expect cells_with('/', after(two_answers(), "B"), :waves) == [square.people[you].at]
}
