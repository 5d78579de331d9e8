// Draws a square. Each cell is four columns by two rows, which is about square on a terminal.
import extra/tui { Frame, Style }
import ./chain { Wave }
import ./grid { Cell }
import ./ground { Tile }
import ./person { Id, you }
import ./sight
import ./square { Square }

const cell_columns = 4
const cell_rows = 2

pub const columns = grid.width * cell_columns
pub const rows = grid.height * cell_rows

// The board sets its own backgrounds, so that it looks the same on a light terminal and a dark one.
data Sprite { top: Text, bottom: Text, color: u8, background: u8 }

table sprite(tile: Tile) -> Sprite {
  :paving  => Sprite { top: "    ", bottom: " .  ", color: 240, background: 234 }
  :gate    => Sprite { top: "╔══╗", bottom: "║»»║", color: 220, background: 234 }
  :doormat => Sprite { top: "┌  ┐", bottom: "└  ┘", color: 229, background: 234 }
  :bench   => Sprite { top: "    ", bottom: "╤══╤", color: 173, background: 234 }
  :flowers => Sprite { top: " * ,", bottom: ", * ", color: 211, background: 22 }
  :water   => Sprite { top: "~ ~ ", bottom: " ~ ~", color: 75, background: 18 }
  :tree    => Sprite { top: "▟██▙", bottom: " ▐▌ ", color: 34, background: 234 }
  :wall    => Sprite { top: "▀█▀█", bottom: "█▀█▀", color: 131, background: 95 }
}

// Shading on the open ground. Each kind has its own dots too, for a terminal with no colors.
table Shade  | dots: Str | color: u8 | background: u8 {
  red_ground | " !  "    | 203       | 52
  in_view    | " +  "    | 73        | 23
  in_wave    | " :  "    | 179       | 58
}

const person_colors: List<u8> = [226, 117, 218, 156, 215, 183, 87, 210, 230, 147]

fn color_of(id: Id) -> u8 { person_colors[id % person_colors.size] }

// The colors that this person has on the board.
pub fn badge_style(id: Id) -> Style {
  Style { color: :numbered(color_of(id)), background: :numbered(sprite(:paving).background) }
}

// What to pick out on the board.
pub type Highlight = waves | view_of(Id) | meaning_of(Wave)

// `mark` is the place that a hint says to wave from.
pub fn draw(edit frame: Frame, square: Square, highlight: Highlight, mark: Cell?) {
  for cell in grid.cells {
    look = sprite_at(square, cell, highlight)
    style = Style { color: :numbered(look.color), background: :numbered(look.background) }
    frame.put(cell.x * cell_columns, cell.y * cell_rows, look.top, style)
    frame.put(cell.x * cell_columns, cell.y * cell_rows + 1, look.bottom, style)
    if mark == some(cell) { draw_mark(edit frame, cell, look) }
  }

  if highlight is :meaning_of(wave) { draw_meaning(edit frame, square, wave) }
}

// Points at a cell from its corners, which leaves room for whoever is in it. Only an arm that's
// raised to the west reaches a corner, and that stays.
fn draw_mark(edit frame: Frame, cell: Cell, look: Sprite) {
  (column, style) = (cell.x * cell_columns, marker_style(look))
  for row, line in [look.top, look.bottom] {
    if not line.starts_with("\\") { frame.put(column, cell.y * cell_rows + row, ">", style) }
    frame.put(column + 3, cell.y * cell_rows + row, "<", style)
  }
}

// Draws a dotted line from the waver to the one that they meant, who is put in brackets.
fn draw_meaning(edit frame: Frame, square: Square, wave: Wave) {
  (from, to) = (square.people[wave.by].at, square.people[wave.meant_for].at)
  (across, down) = ((to.x - from.x) * cell_columns, (to.y - from.y) * cell_rows)
  dots = max(across.abs() / 2, down.abs())
  for dot in 1..dots {
    column = from.x * cell_columns + 1 + (2 * across * dot + dots).floor_div(2 * dots)
    row = from.y * cell_rows + 1 + (2 * down * dot + dots).floor_div(2 * dots)
    cell = Cell { x: column / cell_columns, y: row / cell_rows }
    if not square.people.any(somebody => somebody.at == cell) {
      frame.put(column, row, "•", marker_style(sprite_at(square, cell, :meaning_of(wave))))
    }
  }

  style = marker_style(sprite_at(square, to, :meaning_of(wave)))
  frame.put(to.x * cell_columns, to.y * cell_rows + 1, "[", style)
  frame.put(to.x * cell_columns + 3, to.y * cell_rows + 1, "]", style)
}

fn marker_style(under: Sprite) -> Style {
  Style { color: :numbered(231), background: :numbered(under.background), bold: true }
}

fn sprite_at(square: Square, cell: Cell, highlight: Highlight) -> Sprite {
  tile = square.level.ground.tile(cell)
  var look = sprite(tile)
  if tile.is_walkable and shade_at(square, cell, highlight) is some(shade) {
    look.background = shade.background
    if tile is :paving { (look.bottom, look.color) = (shade.dots, shade.color) }
  }

  id = square.people.find_where(somebody => somebody.at == cell) else return look
  Sprite {
    top: head(square, id, highlight),
    bottom: body(square, id),
    color: color_of(id),
    background: look.background,
  }
}

fn shade_at(square: Square, cell: Cell, highlight: Highlight) -> Shade? {
  if square.red_ground_owner(cell) is not none and highlight is not :view_of(_) {
    return :red_ground
  }

  match highlight {
    :view_of(id) => if sight.can_see(square.level.ground, square.people[id], cell) {
      return :in_view
    }
    :meaning_of(wave) => if reaches(square, wave, cell) { return :in_wave }
    :waves => if square.in_air().any(wave => reaches(square, wave, cell)) { return :in_wave }
  }

  none
}

fn reaches(square: Square, wave: Wave, cell: Cell) -> Bool {
  from = square.people[wave.by].at
  sight.is_aimed_at(from, square.people[wave.meant_for].at, cell)
    and sight.is_clear(square.level.ground, from, cell)
}

// A raised arm shows a wave, and a question mark shows who is about to answer one.
fn head(square: Square, id: Id, highlight: Highlight) -> Text {
  shown: List<Wave> = if highlight is :meaning_of(only) { [only] } else { square.in_air() }
  choice = square.choice(id)
  mark = if shown.any(wave => choice == some(wave.by)) { "?" } else { mood(square, id) }
  wave = shown.first_where(wave => wave.by == id) else return " o{mark} "
  if square.people[wave.meant_for].at.x < square.people[id].at.x {
    "\\o{mark} "
  } else {
    " o/{mark}"
  }
}

fn mood(square: Square, id: Id) -> Text {
  if square.has_found_partner(id) { return "♥" }

  // This counts down to when a bore looks back, or a walker moves on.
  steps = square.people[id].distracted_for
  if steps > 0 and square.level.cast[id].role is :bore | :walker | :postman {
    "{steps}"
  } else {
    " "
  }
}

// A person's initial, and an arrow for the way that they're facing.
fn body(square: Square, id: Id) -> Text {
  if id == you { return " @  " }
  seat = if square.is_seated(id) { "╤" } else { " " }
  "{seat}{square.level.cast[id].initial()}{square.people[id].facing.arrow}{seat}"
}
