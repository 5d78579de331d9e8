// A puzzle as it's set: the scenery, and where the player comes in.
import ./grid { Cell }
import ./ground { Ground, Tile }

pub data Level { title: Text, story: Text, ground: Ground, entrance: Cell }

// `map` has a symbol for each cell, with spaces between them. The player is `@`. The maps are part
// of the program, so a mistake in one is a panic, which stops the build.
pub fn Level.new(title: Str, story: Str, map: Str) -> Level {
  symbols = map.char_list().filter(symbol => not symbol.is_space())
  if symbols.size != grid.cells.size { panic("the map is the wrong size") }

  entrance = grid.cells[symbols.find('@') else panic("the map has no player")]
  Level { title, story, ground: Ground(symbols.map(symbol => tile_under(symbol))), entrance }
}

fn tile_under(symbol: Char) -> Tile {
  if symbol == '@' { return :paving }
  Tile.all.first_where(tile => tile.symbol == symbol) else panic("the map has an unknown symbol")
}
