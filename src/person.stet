// Somebody in the square, as they are at one moment.
import ./grid { Cell, Direction }

// A position in a square's cast, and in its list of people.
pub type Id = Size

// The player is first in every cast.
pub const you: Id = 0

// Answering a wave takes somebody's mind off things for this many steps.
pub const distraction_steps = 4

pub data Person {
  at: Cell,
  facing: Direction,
  distracted_for: Size = 0,       // The number of steps until they go back to what they were doing.
  is_walking_back: Bool = false,  // A walker is going against the way that they started out.
}
