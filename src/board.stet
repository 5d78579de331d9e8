// Draws a square. Each cell is four columns by two rows, which is about square on a terminal.
import extra/tui { Color, Frame, Style }
import ./grid { Cell }
import ./ground { Tile }
import ./square { Square }

const cell_columns = 4
const cell_rows = 2

pub const columns = grid.width * cell_columns
pub const rows = grid.height * cell_rows

// The board sets its own backgrounds, so that it looks the same on a light terminal and a dark one.
data Sprite { top: Str, bottom: Str, color: u8, background: u8 }

table sprite(tile: Tile) -> Sprite {
  :paving  => Sprite { top: "    ", bottom: " .  ", color: 240, background: 234 }
  :gate    => Sprite { top: "╔══╗", bottom: "║»»║", color: 220, background: 234 }
  :flowers => Sprite { top: " * ,", bottom: ", * ", color: 211, background: 22 }
  :water   => Sprite { top: "~ ~ ", bottom: " ~ ~", color: 75, background: 18 }
  :tree    => Sprite { top: "▟██▙", bottom: "▝▐▌▘", color: 34, background: 234 }
  :wall    => Sprite { top: "▀█▀█", bottom: "█▀█▀", color: 131, background: 95 }
}

pub fn draw(edit frame: Frame, square: Square) {
  for cell in grid.cells {
    look = sprite(square.level.ground.tile(cell))
    style = Style { color: :numbered(look.color), background: :numbered(look.background) }
    put(edit frame, cell, look.top, look.bottom, style)
  }

  style = Style { color: :numbered(226), background: :numbered(234), bold: true }
  put(edit frame, square.player, " o  ", " @  ", style)
}

fn put(edit frame: Frame, cell: Cell, top: Str, bottom: Str, style: Style) {
  frame.put(cell.x * cell_columns, cell.y * cell_rows, top, style)
  frame.put(cell.x * cell_columns, cell.y * cell_rows + 1, bottom, style)
}
