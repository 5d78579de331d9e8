// One moment in a square, and the rules that lead to the next. It knows nothing about the screen.
import ./grid { Cell, Direction }
import ./level { Level }

pub type Square { pub readonly level: Frozen<Level>, pub readonly player: Cell }

pub fn Square.new(level: Level) -> Square {
  Square { level: Frozen.of(level), player: level.entrance }
}

pub fn Square.is_won(self) -> Bool { @level.ground.tile(@player) is :gate }

// Returns false, and changes nothing, if the way is blocked or the game is over.
pub fn Square.walk(edit self, direction: Direction) -> Bool {
  if @is_won() { return false }
  to = @player.next(direction) else return false
  if not @level.ground.tile(to).is_walkable { return false }
  @player = to
  true
}
