// One moment in a square, and the rules that lead to the next. It knows nothing about the screen.
import ./grid { Cell, Direction }
import ./level { Level }
import ./person { Id, Person, you }

pub type Square { pub readonly level: Frozen<Level>, pub readonly people: List<Person> }

pub fn Square.new(level: Level) -> Square {
  Square { level: Frozen.of(level), people: level.start }
}

pub fn Square.is_won(self) -> Bool { @level.ground.tile(@people[you].at) is :gate }

// Returns false, and changes nothing, if the way is blocked or the game is over.
pub fn Square.walk(edit self, direction: Direction) -> Bool {
  not @is_won() and @step(you, direction)
}

// This is the only way that anybody moves. It returns false if the way is blocked.
fn Square.step(edit self, id: Id, direction: Direction) -> Bool {
  to = @people[id].at.next(direction) else return false
  if not @is_free(to) { return false }
  @people[id].at = to
  @people[id].facing = direction
  true
}

fn Square.is_free(self, cell: Cell) -> Bool {
  @level.ground.tile(cell).is_walkable and not @people.any(other => other.at == cell)
}
