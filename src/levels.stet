// The puzzles, in the order that they're meant to be played.
import ./level { Character, Level }

pub const all: List<Level> = [good_morning]

const good_morning = Level(
  title: "Good Morning",
  story: "Cross the square, and leave by the gate.",
  map: """
    % % . . . . . . . . . % %
    % . . . . . . . . . . . %
    . . . . . . A . . B . . .
    . . . . . . . . . . . . .
    @ . . . . . . . . . . . >
    . . . . . * ~ ~ * . . . .
    % . . . . * ~ ~ * . . . %
    % % . . . . . . . . . % %
    """,
  others: [
    Character { name: "Ada", role: :acquaintance, facing: :west },
    Character { name: "Bruno", role: :acquaintance, facing: :south },
  ],
)
