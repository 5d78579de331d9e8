// The scenery of a square, which never changes during play.
import ./grid { Cell }

pub table Tile | symbol: Char | is_walkable: Bool | is_tall: Bool {
  paving       | '.'          | true              | false
  gate         | '>'          | true              | false
  doormat      | '_'          | true              | false
  bench        | '='          | false             | false
  flowers      | '*'          | false             | false
  water        | '~'          | false             | false
  tree         | '%'          | false             | true
  wall         | '#'          | false             | true
}

pub type Ground { tiles: List<Tile>, pub readonly tall_cells: List<Cell> }
  where tiles.size == grid.width * grid.height
  claim @tall_cells == grid.cells.filter(cell => @tiles[cell.index()].is_tall)

// `tiles` is in reading order.
pub fn Ground.new(take tiles: List<Tile>) -> Ground {
  tall_cells = grid.cells.filter(cell => tiles[cell.index()].is_tall)
  Ground { tiles, tall_cells }
}

pub fn Ground.tile(self, cell: Cell) -> Tile { @tiles[cell.index()] }
