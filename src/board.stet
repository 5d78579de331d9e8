// Draws a square. Each cell is four columns by two rows, which is about square on a terminal.
import extra/tui { Frame, Style }
import ./grid { Cell }
import ./ground { Tile }
import ./person { Id, you }
import ./sight
import ./square { Square }

const cell_columns = 4
const cell_rows = 2

pub const columns = grid.width * cell_columns
pub const rows = grid.height * cell_rows

// The board sets its own backgrounds, so that it looks the same on a light terminal and a dark one.
data Sprite { top: Text, bottom: Text, color: u8, background: u8 }

table sprite(tile: Tile) -> Sprite {
  :paving  => Sprite { top: "    ", bottom: " .  ", color: 240, background: 234 }
  :gate    => Sprite { top: "╔══╗", bottom: "║»»║", color: 220, background: 234 }
  :flowers => Sprite { top: " * ,", bottom: ", * ", color: 211, background: 22 }
  :water   => Sprite { top: "~ ~ ", bottom: " ~ ~", color: 75, background: 18 }
  :tree    => Sprite { top: "▟██▙", bottom: " ▐▌ ", color: 34, background: 234 }
  :wall    => Sprite { top: "▀█▀█", bottom: "█▀█▀", color: 131, background: 95 }
}

// Shading on the open ground. Each kind has its own dots too, for a terminal with no colors.
table Shade | dots: Str | color: u8 | background: u8 {
  in_view   | " +  "    | 73        | 23
}

const person_colors: List<u8> = [226, 117, 218, 156, 215, 183, 87, 210, 230, 147]

pub fn color_of(id: Id) -> u8 { person_colors[id % person_colors.size] }

// What to pick out on the board.
pub type Highlight = nothing | view_of(Id)

pub fn draw(edit frame: Frame, square: Square, highlight: Highlight) {
  for cell in grid.cells {
    look = sprite_at(square, cell, highlight)
    style = Style { color: :numbered(look.color), background: :numbered(look.background) }
    frame.put(cell.x * cell_columns, cell.y * cell_rows, look.top, style)
    frame.put(cell.x * cell_columns, cell.y * cell_rows + 1, look.bottom, style)
  }
}

fn sprite_at(square: Square, cell: Cell, highlight: Highlight) -> Sprite {
  tile = square.level.ground.tile(cell)
  var look = sprite(tile)
  if not tile.is_tall and shade_at(square, cell, highlight) is some(shade) {
    look.background = shade.background
    if tile is :paving { (look.bottom, look.color) = (shade.dots, shade.color) }
  }

  id = square.people.find_where(somebody => somebody.at == cell) else return look
  Sprite { top: " o  ", bottom: body(square, id), color: color_of(id), background: look.background }
}

fn shade_at(square: Square, cell: Cell, highlight: Highlight) -> Shade? {
  :view_of(id) = highlight else return none
  if sight.can_see(square.level.ground, square.people[id], cell) { :in_view } else { none }
}

// A person's initial, and an arrow for the way that they're facing.
fn body(square: Square, id: Id) -> Text {
  if id == you { return " @  " }
  " {square.level.cast[id].initial()}{square.people[id].facing.arrow} "
}
