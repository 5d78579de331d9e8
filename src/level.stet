// A puzzle as it's set: the scenery, and who starts where.
import ./grid { Cell, Direction }
import ./ground { Ground, Tile }
import ./person { Id, Person, you }

// `label` follows the person's name in the list of who is in the square.
pub table Role | label: Str {
  player       | ""
  bystander    | ""
  acquaintance | "knows you"
  old_friend   | "old friend"
  shy          | "shy"
  walker       | "out walking"
  postman      | "with the post"
  bore         | "a bore"
  sitter       | "likes a bench"
}

pub type Goal =
  | get_wave(Id)
  | stop_at_door(Id)  // They have to be stopped while they're on the doormat.
  | distract(Id)
  | empty_bench
  | reunite(Id, Id)         // They have to notice each other.
  | bring_together(Id, Id)  // They have to notice each other, and then walk over.

// Walkers set off the way that they face, and sitters get up that way.
pub data Character { name: Text, role: Role, facing: Direction }
  where role is not :walker | :postman | :sitter or facing is :north | :east | :south | :west

// The map and the board show a character by the first letter of their name.
pub fn Character.initial(self) -> Char { Char(@name[0]) }

// `cast` and `start` are in the same order, with the player first.
pub data Level {
  title: Text,
  story: Text,
  tip: Text,
  par: Size,  // The fewest steps that it can be won in.
  ground: Ground,
  cast: List<Character>,
  start: List<Person>,
  goals: List<Goal>,
}
  where cast.size == start.size
    and cast.size > 0
    and cast[you].role is :player
    and every a in 0..start.size {
      every b in 0..a { start[a].at != start[b].at }
    }
    and every id in 0..start.size {
      ground.tile(start[id].at) == if cast[id].role is :sitter { Tile.bench } else { Tile.paving }
    }

// `map` has a symbol for each cell, with spaces between them. The player is `@`. The maps are part
// of the program, so a mistake in one is a panic, which stops the build.
pub fn Level.new(
  title: Str,
  story: Str,
  tip: Str,
  par: Size,
  map: Str,
  others: [Character],
) -> Level {
  symbols = map.char_list().filter(symbol => not symbol.is_space())
  if symbols.size != grid.cells.size { panic("the map is the wrong size") }

  var cast: List<Character> = [Character { name: "You", role: :player, facing: :east }]
  var start: List<Person> = [Person { at: only_cell(symbols, '@'), facing: :east }]
  for other in others {
    cast.push(other)
    start.push(Person { at: only_cell(symbols, other.initial()), facing: other.facing })
  }

  ground = Ground(symbols.map(symbol => tile_under(symbol, others)))
  Level { title, story, tip, par, ground, cast, start, goals: goals_for(cast) }
}

// Whether some walker goes up and down the line that this cell is on. A line ends at the scenery.
pub fn Level.is_on_walkers_line(self, cell: Cell) -> Bool {
  for id, character in @cast {
    if character.role is not :walker | :postman { continue }
    for way in [character.facing, character.facing.opposite()] {
      var next: Cell? = @start[id].at
      while next is some(at) and @ground.tile(at).is_walkable {
        if at == cell { return true }
        next = at.next(way)
      }
    }
  }

  false
}

// The goals follow from who is in the square.
fn goals_for(cast: [Character]) -> List<Goal> {
  var goals = List<Goal>()
  for id, character in cast {
    match character.role {
      :player | :bystander | :walker => {}
      :postman => goals.push(:stop_at_door(id))
      :sitter => _ = goals.push_unique(:empty_bench)
      :bore => goals.push(:distract(id))
      :acquaintance => goals.push(:get_wave(id))
      :old_friend => if id < partner(cast, id) { goals.push(:reunite(id, partner(cast, id))) }
      :shy => if id < partner(cast, id) { goals.push(:bring_together(id, partner(cast, id))) }
    }
  }

  goals
}

// Old friends and shy people come in twos.
pub fn partner(cast: [Character], id: Id) -> Id {
  for other_id, other in cast {
    if other_id != id and other.role == cast[id].role { return other_id }
  }

  panic("somebody has no partner")
}

fn only_cell(symbols: [Char], symbol: Char) -> Cell {
  [cell] = grid.cells.filter(cell => symbols[cell.index()] == symbol)
    else panic("a symbol has to be on the map exactly once")
  cell
}

fn tile_under(symbol: Char, others: [Character]) -> Tile {
  if symbol == '@' { return :paving }
  if others.first_where(other => other.initial() == symbol) is some(character) {
    return if character.role is :sitter { :bench } else { :paving }
  }

  Tile.all.first_where(tile => tile.symbol == symbol) else panic("the map has an unknown symbol")
}
