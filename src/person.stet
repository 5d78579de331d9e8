// Somebody in the square, as they are at one moment.
import ./grid { Cell, Direction }

// A position in a square's cast, and in its list of people.
pub type Id = Size

// The player is first in every cast.
pub const you: Id = 0

pub data Person { at: Cell, facing: Direction }
