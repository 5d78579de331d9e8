// Helpers that several tests share.
import ./grid { Cell, Column, Row }
import ./ground { Ground, Tile }

pub fn at(x: Column, y: Row) -> Cell { Cell { x, y } }

// Returns a square that's all paving, apart from these cells.
pub fn ground_with(scenery: [(Cell, Tile)]) -> Ground {
  var tiles = List.filled(grid.cells.size, Tile.paving)
  for (cell, tile) in scenery { tiles[cell.index()] = tile }
  Ground(tiles)
}
