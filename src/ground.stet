// The scenery of a square, which never changes during play.
import ./grid { Cell }

pub table Tile | symbol: Char | is_walkable: Bool {
  paving       | '.'          | true
  gate         | '>'          | true
  flowers      | '*'          | false
  water        | '~'          | false
  tree         | '%'          | false
  wall         | '#'          | false
}

pub type Ground { tiles: List<Tile> } where tiles.size == grid.width * grid.height

// `tiles` is in reading order.
pub fn Ground.new(take tiles: List<Tile>) -> Ground { Ground { tiles } }

pub fn Ground.tile(self, cell: Cell) -> Tile { @tiles[cell.index()] }
