// The state of the interface, and what the player can do to it.
import ./grid { Direction }
import ./levels
import ./person { Id, you }
import ./square { Square }

pub type Mode =
  | walking
  | looking(Id)  // The board shows what this person can see.

pub type App { pub readonly square: Square, pub readonly mode: Mode = :walking }

pub fn App.new() -> App { App { square: Square(levels.all[0]) } }

pub fn App.walk(edit self, direction: Direction) {
  @mode = :walking
  _ = @square.play(:walk(direction))
}

// Looks through the next person's eyes, or stops looking after the last.
pub fn App.look(edit self) {
  next = 1 + if @mode is :looking(id) { id } else { you }
  @mode = if next < @square.people.size { :looking(next) } else { :walking }
}
