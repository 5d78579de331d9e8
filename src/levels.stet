// The puzzles, in the order that they're meant to be played.
import ./grid { Direction }
import ./level { Character, Level, Role }

pub const all: List<Level> = [
  good_morning,
  behind_you,
  old_friends,
  two_shy_people,
  the_bench,
  the_bore,
  the_post,
  passing_by,
  two_bores,
  market_day,
]

fn cast(name: Str, role: Role, facing: Direction) -> Character { Character { name, role, facing } }

const good_morning = Level(
  title: "Good Morning",
  story: "You owe Ada and Bruno a greeting each, and you have only one wave in you. Walk with the arrow keys, and press space to see who would take it.",
  tip: "A wave carries on past the one it's meant for. Line them up. From one step north of the start, a wave to Ada will catch Bruno too. Then head east.",
  par: 14,
  map: """
    % % . . . . . . . . . % %
    % . . . . . A . . . . . %
    . . . . . . . . . . . . .
    . . . . . . . . . B . . .
    @ . . . . . . . . . . . >
    . . . . . * ~ ~ * . . . .
    % . . . . * ~ ~ * . . . %
    % % . . . . . . . . . % %
    """,
  others: [cast("Ada", :acquaintance, :west), cast("Bruno", :acquaintance, :north)],
)

const behind_you = Level(
  title: "Behind You",
  story: "Cleo and Dev are on opposite sides of the square. Luckily, somebody who waves back at you may catch whoever is behind you.",
  tip: "Stand between them and wave to one. The answer is aimed at where you are after your next step, so press space to stay put.",
  par: 13,
  map: """
    % . * * C * * . . . . % %
    . . * * * * * . . . . . .
    . . . . . . . . . . % . .
    . . . . . . . . . . . . >
    @ . . % . . . . . . . . .
    . . . . . . . . . . . . .
    . . . . . . . * * * * * .
    % % . . . . . * * D * * %
    """,
  others: [cast("Cleo", :acquaintance, :south), cast("Dev", :acquaintance, :north)],
)

const old_friends = Level(
  title: "Old Friends",
  story: "Edna and Fritz haven't met in forty years, and here they are with a pond between them. They'll only notice each other once each has answered the other's wave. Press e to see through somebody's eyes.",
  tip: "Gus can help. If Edna waves back at him, her wave will carry on to Fritz.",
  par: 15,
  map: """
    # # # . . . . . . . # # #
    # . . . . . . . . . . . #
    . . . . G . % . . . . . .
    . . F . . . . . . . . . .
    @ . . . . ~ ~ ~ . . . . >
    . . . . . ~ ~ ~ E . . . .
    % . . . . . . . . . . . %
    % % . . . . . . . . . % %
    """,
  others: [
    cast("Edna", :old_friend, :north_east),
    cast("Fritz", :old_friend, :south_east),
    cast("Gus", :bystander, :east),
  ],
)

const two_shy_people = Level(
  title: "Two Shy People",
  story: "Hal and Ivy come here every day, and neither would ever wave first. If each could be got to answer the other, they might even cross the bridge.",
  tip: "Ivy is studying her shoes, so catch her eye from the west end of her own row, and step north at once. Her answers will gradually turn her toward Hal. Don't stop to watch, but get across the bridge before they meet, or they'll close the way.",
  par: 17,
  map: """
    % . . . H . ~ . . . . . %
    . . . . . . ~ . . . . . .
    . . . K . . ~ . . . . . .
    . . . . . . . . . . . . >
    @ . . # # J ~ . . % . . .
    . . . . . . ~ . . . . . .
    . . . . . . ~ . . . I . .
    % . . . . . ~ . . . . . %
    """,
  others: [
    cast("Hal", :shy, :north_east),
    cast("Ivy", :shy, :south),
    cast("Jo", :bystander, :east),
    cast("Kit", :bystander, :north_east),
  ],
)

const the_bench = Level(
  title: "The Bench",
  story: "Your gran is on her way, and likes a bench to herself. Lou, Mae and Ned are much too polite to wave back sitting down.",
  tip: "Wave to Lou from anywhere due south of Olga, and step west. Once Olga has joined in, she can work her way along the bench.",
  par: 14,
  map: """
    % * * # # # # # # # * * %
    * * * # L = M = N # * * *
    . . % # . . . . . # % . .
    . . . O . . . P . . . . >
    @ . . . . . . . . . . . .
    . . . . . . . . . . . . .
    . . . . . . . . . . . . .
    % * * ~ ~ ~ ~ ~ ~ ~ * * %
    """,
  others: [
    cast("Lou", :sitter, :south),
    cast("Mae", :sitter, :south),
    cast("Ned", :sitter, :south),
    cast("Olga", :bystander, :north),
    cast("Pia", :bystander, :south_west),
  ],
)

const the_bore = Level(
  title: "The Bore",
  story: "Quill is watching the lane to the gate. You can't pass the red ground while he's watching, and he'll collar you if he turns and finds you there. Turn his head and slip past. He looks back four steps after his last wave.",
  tip: "Wave to Sam from six steps east of the start, due north of Rosa, and the answer will catch her. Step south, then go straight east to the gate without stopping. Sam's wave to Rosa is the one that Quill will take.",
  par: 13,
  map: """
    % . . . . . . . . . . . %
    . . . . . . . . . . S . .
    . . . . . . . . . . . . .
    . . . % . . . . . . . . .
    @ . . . . . . . . Q * * *
    . . . . . . . . . . . . >
    . . . . . . . . . ~ ~ ~ ~
    % . . . . . R . ~ ~ ~ ~ ~
    """,
  others: [
    cast("Quill", :bore, :east),
    cast("Rosa", :bystander, :north),
    cast("Sam", :bystander, :north_west),
  ],
)

const the_post = Level(
  title: "The Post",
  story: "Tom has your parcel, and keeps walking straight past your doormat. Anybody who answers a wave stops for it, so time it well. You owe Una a greeting too.",
  tip: "Wave to Una from right beside her, on the south-east, and step into line between her and Vic. It's Vic's wave that stops Tom, so start when he's walking west, two steps short of the mat.",
  par: 18,
  map: """
    # # # # # # # # # # # # #
    % T . . . . . _ . . . . %
    * * * % % * * * * % % * *
    . . . . . . . . U . . . .
    @ . . . . . . . . . . . >
    . . . . . . . . . . . . .
    . . . . . . . . . . . . .
    % . . . . . . V . . . . %
    """,
  others: [
    cast("Tom", :postman, :east),
    cast("Una", :acquaintance, :east),
    cast("Vic", :bystander, :north),
  ],
)

const passing_by = Level(
  title: "Passing By",
  story: "Walt and Xena were at school together, and are looking in opposite directions. Nobody else is standing still long enough to help.",
  tip: "Keep out of the walkers' way, and stand in Walt's row, one step in from the west edge. Wave to him when Zoe is in the top row, facing south (Z↓), and Abe is in the bottom row. Then step north. Once Walt is waving to Zoe, Xena is in line too.",
  par: 15,
  map: """
    % . . . . . . . . . . . %
    . . . . Z . X . . . . . .
    . . . . . . . . . . . . .
    . . . . . ~ ~ ~ W . . . >
    @ . . . . ~ # ~ . . . . .
    . . . . A ~ ~ ~ . . . . .
    . . . . . . . . . . . . .
    % . . . . . . . . . . . %
    """,
  others: [
    cast("Abe", :walker, :south),
    cast("Walt", :old_friend, :south),
    cast("Xena", :old_friend, :north_east),
    cast("Zoe", :walker, :north),
  ],
)

const two_bores = Level(
  title: "Two Bores",
  story: "Basil is holding forth by the bridge, and Cora has the way to the gate covered. If only they'd both take an interest in something across the water.",
  tip: "Cross the bridge and wave to Eli from just south of it. Step south, so that his answer catches Dot as well as Basil, and stay out of Cora's way until she's turned.",
  par: 16,
  map: """
    % . . . E ~ . . . . . . %
    . . . . . ~ . . . . . . .
    . . . . . ~ . . . . . . .
    . . . . . ~ B . . . . . .
    @ . . . . . . . . . . . .
    . . . . . ~ . . . . C * *
    . . . . . ~ . D . . . . >
    % . . . . ~ . . . . * * %
    """,
  others: [
    cast("Basil", :bore, :north_west),
    cast("Cora", :bore, :west),
    cast("Dot", :bystander, :north_west),
    cast("Eli", :bystander, :south_west),
  ],
)

const market_day = Level(
  title: "Market Day",
  story: "Everybody is out today. Gran wants the bench, Ida and Jun still haven't spoken, and Quill has a new story. One wave should do it.",
  tip: "Wave to Leo from just south of the pillar, and step east. He'll never see it, but Jun and Quill will. Then keep to the south.",
  par: 15,
  map: """
    % * # # * * * * * # # * %
    . . . . * G = H * . J . .
    . . . . . . . . . . . . .
    . . . K . . . . L . . . .
    @ . . # . . . . . . Q * *
    . . . . . . ~ . . . . . >
    . . . . . . . . . . ~ ~ ~
    % . . . . . I . . . ~ ~ ~
    """,
  others: [
    cast("Gil", :sitter, :south),
    cast("Hana", :sitter, :south),
    cast("Ida", :shy, :north),
    cast("Jun", :shy, :west),
    cast("Kay", :bystander, :south_east),
    cast("Leo", :bystander, :north),
    cast("Quill", :bore, :south_west),
  ],
)
