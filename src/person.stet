// Somebody in the square, as they are at one moment.
import ./grid { Cell, Direction }

// A position in a square's cast, and in its list of people.
pub type Id = Size

// The player is first in every cast.
pub const you: Id = 0

// Answering a wave takes somebody's mind off things for this many steps.
pub const distraction_steps = 4

// `distracted_for` is the number of steps until they go back to what they were doing.
pub data Person { at: Cell, facing: Direction, distracted_for: Size = 0 }
