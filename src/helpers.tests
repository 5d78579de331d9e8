// Helpers that several tests share.
import ./attempt { Attempt }
import ./grid { Cell, Column, Direction, Row }
import ./ground { Ground, Tile }
import ./level { Character, Level, Role }
import ./levels
import ./square { Move, Square }

pub fn at(x: Column, y: Row) -> Cell { Cell { x, y } }

// Returns a square that's all paving, apart from these cells.
pub fn ground_with(scenery: [(Cell, Tile)]) -> Ground {
  var tiles = List.filled(grid.cells.size, Tile.paving)
  for (cell, tile) in scenery { tiles[cell.index()] = tile }
  Ground(tiles)
}

pub fn cast(name: Str, role: Role, facing: Direction) -> Character {
  Character { name, role, facing }
}

// Returns a level whose map starts with these rows, and is paving below them.
pub fn level_with(top_rows: Str, others: [Character]) -> Level {
  paving = " .".repeat(grid.cells.size - top_rows.words().count())
  Level(title: "Test", story: "", tip: "", par: 0, map: "{top_rows}{paving}", others: others)
}

// One of the game's own squares.
pub fn level_named(title: Str) -> Level {
  levels.all.first_where(puzzle => puzzle.title == title) else panic("no such square")
}

// A script has a letter for each move. Steps and waits are the game's own keys, which are w, a, s,
// d and a dot, and a capital is the wave to the person with that initial.
pub fn move_for(level: Level, letter: Char) -> Move {
  match letter {
    'w' => :walk(:north)
    's' => :walk(:south)
    'a' => :walk(:west)
    'd' => :walk(:east)
    '.' => :wait
    else => :wave(
      level.cast.find_last_where(other => other.initial() == letter) else panic("no such initial")
    )
  }
}

pub fn letter_for(level: Level, move: Move) -> Char {
  if move is :wave(id) { return level.cast[id].initial() }
  "wasd.".char_list().first_where(letter => move_for(level, letter) == move)
    else panic("every move has a letter")
}

// Plays a script by the square's own rules. Every move of a script has to be made, here as in
// `Game.play`, so a test can't lose one without noticing.
pub fn attempt_after(level: Level, script: Str) -> Attempt {
  var attempt = Attempt(level)
  for made, letter in script.char_list() {
    attempt.play(move_for(level, letter))
    if attempt.past.size == made { panic("move {made + 1} of {script} was refused") }
  }

  attempt
}

pub fn after(level: Level, script: Str) -> Square { attempt_after(level, script).now }

// The script that wins Good Morning in par, and the same without its last step, which is east.
pub const first_win = "{almost_first_win}d"
pub const almost_first_win = "wAddddddddsddd"

// In The Bore, this waits in the lane until Quill looks back.
pub const collared_in_the_lane = "ddddddSddsdd..."

// A wave to B is answered by B and D together. B's answer then catches C, and D's catches A.
pub fn two_answers() -> Level {
  map = """
    . . . . . . . . . . . . >
    . . A . . . . . . . . . .
    . . . . . . . . . . . . .
    . . . . . . . . . . . . B
    . . . . . @ . . . . . . .
    . . . . . . . . . . . . D
    . . . . . . . . . . . . .
    . . C . . . . . . . . . .
    """
  level_with(map, [
    cast("A", :bystander, :east),
    cast("B", :bystander, :west),
    cast("C", :bystander, :east),
    cast("D", :bystander, :west),
  ])
}

pub fn two_in_line() -> Level {
  level_with(". B . @ . . A . . . . . >", [
    cast("A", :acquaintance, :west),
    cast("B", :acquaintance, :east),
  ])
}

pub fn pair_of(role: Role) -> Level {
  level_with("B . @ . . . A . . . . . >", [cast("A", role, :west), cast("B", role, :east)])
}

// The bore looks south, across the way to the gate.
pub fn bore_by_the_gate() -> Level {
  level_with("A . . . . . . . . . B . . . . . . . . @ . . . . . >", [
    cast("A", :bystander, :east),
    cast("B", :bore, :south),
  ])
}

pub fn postal_round() -> Level {
  level_with("# . A _ . # . . . . . . > . . . . . . . . . . . . . . . . @", [
    cast("A", :postman, :east),
  ])
}

// Cuts a drawn board into the eight characters of each cell, in reading order. The board starts
// `margin` from the top and the left of the screen.
pub fn pictures(screen: Str, margin: Size) -> List<List<Char>> {
  lines = screen.lines().map(line => "{line}{" ".repeat(4 * grid.width)}".char_list())
  grid.cells.map(cell => {
    (column, row) = (margin + 4 * cell.x, margin + 2 * cell.y)
    lines[row][column..column + 4] + lines[row + 1][column..column + 4]
  })
}

pub fn cells_with(mark: Char, drawn: [List<Char>]) -> List<Cell> {
  grid.cells.filter(cell => drawn[cell.index()].has(mark))
}
