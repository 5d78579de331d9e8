// The state of the interface, and what the player can do to it.
import ./grid { Direction }
import ./levels
import ./square { Square }

pub type App { pub readonly square: Square }

pub fn App.new() -> App { App { square: Square(levels.all[0]) } }

pub fn App.walk(edit self, direction: Direction) { _ = @square.walk(direction) }
