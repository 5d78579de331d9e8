// The puzzles, in the order that they're meant to be played.
import ./grid { Direction }
import ./level { Character, Level, Role }

pub const all: List<Level> = [good_morning, behind_you]

fn cast(name: Str, role: Role, facing: Direction) -> Character { Character { name, role, facing } }

const good_morning = Level(
  title: "Good Morning",
  story: "You owe Ada and Bruno a greeting each, and you have only one wave in you. Walk with the arrow keys, and press space to see who would take it.",
  tip: "A wave carries on past the one it's meant for. Line them up.",
  par: 14,
  map: """
    % % . . . . . . . . . % %
    % . . . . . A . . . . . %
    . . . . . . . . . . . . .
    . . . . . . . . . B . . .
    @ . . . . . . . . . . . >
    . . . . . * ~ ~ * . . . .
    % . . . . * ~ ~ * . . . %
    % % . . . . . . . . . % %
    """,
  others: [cast("Ada", :acquaintance, :west), cast("Bruno", :acquaintance, :north)],
)

const behind_you = Level(
  title: "Behind You",
  story: "Cleo and Dev are on opposite sides of the square. Luckily, somebody who waves back at you may catch whoever is behind you.",
  tip: "Stand between them and wave to one. The answer is aimed at where you are after your next step, so press space to stay put.",
  par: 13,
  map: """
    % . * * C * * . . . . % %
    . . * * * * * . . . . . .
    . . . . . . . . . . % . .
    . . . . . . . . . . . . >
    @ . . % . . . . . . . . .
    . . . . . . . . . . . . .
    . . . . . . . * * * * * .
    % % . . . . . * * D * * %
    """,
  others: [cast("Cleo", :acquaintance, :south), cast("Dev", :acquaintance, :north)],
)
