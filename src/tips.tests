// Plays out what each square's tip says. The tests of every tip come first, and then each tip is
// described in one place, along with any tests of its own.
import ./grid { Cell }
import ./helpers { after, at, level_named }
import ./keyboard { Game }
import ./level { Level }
import ./levels
import ./person { Person, you }
import ./sight
import ./solver
import ./square { Square }

data Tip { puzzle: Level, walkthroughs: List<Walkthrough>, recipe: Recipe? }

// A script that follows the tip to a win, and the waves that the tip promises, in order. "EG" is a
// wave by E that's meant for G, and the player is Y.
data Walkthrough { script: Text, promised: Text }

// What a tip tells the player to do. `words` quotes it on where or when to wave, and `is_in_place`
// says whether the player's cell fits that. `next` quotes it on what to do after the wave. `moves`
// has a script for each way to follow it, from the wave on.
data Recipe {
  words: List<Text>,
  is_in_place: fn(Square, Cell) -> Bool,
  next: Text,
  moves: List<Text>,
}

const tips: List<Tip> = [
  good_morning,
  behind_you,
  old_friends,
  two_shy_people,
  the_bench,
  the_bore,
  the_post,
  passing_by,
  two_bores,
  market_day,
]

test "every square's tip is described, and only Old Friends' gives no recipe" {
  expect tips.map(tip => tip.puzzle.title) == levels.all.map(puzzle => puzzle.title)
  expect tips.all(tip => not tip.walkthroughs.is_empty())
  expect tips.filter(tip => tip.recipe is none).map(tip => tip.puzzle.title) == ["Old Friends"]
}

test "every tip can be played out to a win, with the waves that it promises" {
  Tip { puzzle, walkthroughs, .. } = tips[each(0..tips.size)]
  for Walkthrough { script, promised } in walkthroughs {
    end = after(puzzle, script)
    expect end.is_won()

    waves = (end.chain?.waves else []).map(
      wave => "{puzzle.cast[wave.by].initial()}{puzzle.cast[wave.meant_for].initial()}"
    )
    expect waves.filter(wave => promised.contains(wave)).join(" ") == promised
  }
}

test "the walkthroughs wave from where the tips say, and when" {
  tip = tips[each(0..tips.size)]
  recipe = tip.recipe else return
  for Walkthrough { script, .. } in tip.walkthroughs {
    wave_at = script.bytes.find_where(letter => letter is 'A'..='Z') else panic("no wave")
    expect (script, recipe.fits(after(tip.puzzle, script[..wave_at]))) == (script, true)
  }
}

test "a tip that says where or when to wave works wherever and whenever it fits" {
  set_time_limit(120s)
  tip = tips[each(0..tips.size)]
  recipe = tip.recipe else return
  expect recipe.words.all(words => tip.puzzle.tip.contains(words))

  // The step after the wave decides where the answers go, so a tip has to give it, and not leave it
  // to the search below.
  expect not recipe.next.is_empty() and tip.puzzle.tip.contains(recipe.next)

  scripts = solver.positions(tip.puzzle, may_wave: false)
    .filter(position => recipe.fits(position.square))
    .flat_map(position => recipe.moves.map(moves => position.script + moves))
  expect not scripts.is_empty()
  expect scripts.filter(script => is_lost(after(tip.puzzle, script))) == []
}

fn Recipe.fits(self, square: Square) -> Bool {
  @is_in_place(square, square.people[you].at) and is_time_by_tip(square)
}

// The words that a tip has for where a walker is.
table Spot         | words: Str {
  top_row          | "top"
  bottom_row       | "bottom"
  short_of_the_mat | "two steps short of the mat"
}

fn Spot.has(self, walker: Person, puzzle: Level) -> Bool {
  match self {
    :top_row => walker.at.y == 0
    :bottom_row => walker.at.y == grid.height - 1
    :short_of_the_mat => walker.at.next(walker.facing)?.next(walker.facing) is some(cell)
      and puzzle.ground.tile(cell) is :doormat
  }
}

// Returns whether the walkers look as the tip says. That's read from the tip itself, from each
// one's name up to the next one's, so the test can't time a wave by anything that the player isn't
// told.
fn is_time_by_tip(square: Square) -> Bool {
  puzzle = square.level
  walkers = square.ids().filter(id => puzzle.cast[id].role is :walker | :postman)
  walkers.all(id => {
    var said: Text = puzzle.tip.cut_text(puzzle.cast[id].name).1 else return true
    for other in walkers.filter(other => other != id) {
      said = Text(said.cut_text(puzzle.cast[other].name).0)
    }

    walker = square.people[id]
    ways = grid.walking_directions.filter(
      way => ["facing", "walking"].any(verb => said.contains("{verb} {way.name}"))
    )
    ways.all(way => walker.facing == way)
      and Spot.all.filter(spot => said.contains(spot.words)).all(spot => spot.has(walker, puzzle))
  })
}

fn named(square: Square, name: Str) -> Person {
  id = square.level.cast.find_where(character => character.name == name) else panic("no such name")
  square.people[id]
}

fn is_lost(square: Square) -> Bool { not square.is_won() and solver.win_from(square) is none }

const good_morning = Tip {
  puzzle: level_named("Good Morning"),
  walkthroughs: [Walkthrough { script: helpers.first_win, promised: "YA AY BY" }],
  recipe: Recipe {
    words: ["From one step north of the start"],
    is_in_place: is_north_of_the_start,
    next: "Then head east",
    moves: ["Ad"],
  },
}

fn is_north_of_the_start(square: Square, player: Cell) -> Bool {
  square.level.start[you].at.next(:north) == player
}

const behind_you = Tip {
  puzzle: level_named("Behind You"),
  walkthroughs: [
    Walkthrough { script: "wddddddC.dddddd", promised: "YC CY DC" },
    Walkthrough { script: "wddddddD.dddddd", promised: "YD DY CD" },
  ],
  recipe: Recipe {
    words: ["Stand between them and wave to one"],
    is_in_place: is_between_cleo_and_dev,
    next: "stay put",
    moves: ["C.", "D."],
  },
}

fn is_between_cleo_and_dev(square: Square, player: Cell) -> Bool {
  (cleo, dev) = (named(square, "Cleo").at, named(square, "Dev").at)
  sight.is_aimed_at(cleo, dev, player) and sight.is_aimed_at(dev, cleo, player)
}

const old_friends = Tip {
  puzzle: level_named("Old Friends"),
  walkthroughs: [Walkthrough { script: "ddddwddE.dddddds", promised: "GE EG FE EF" }],
  recipe: none,  // This tip gives an idea, and says neither where to stand nor whom to wave to.
}

const two_shy_people = Tip {
  puzzle: level_named("Two Shy People"),
  walkthroughs: [Walkthrough { script: "ssIwddwwdddddddddd", promised: "YI IY IJ IK IH" }],
  recipe: Recipe {
    words: ["from the west end of her own row"],
    is_in_place: is_at_west_end_of_ivys_row,
    next: "step north at once",
    moves: ["Iw"],
  },
}

fn is_at_west_end_of_ivys_row(square: Square, player: Cell) -> Bool {
  player.y == named(square, "Ivy").at.y and player.x <= grid.width / 3
}

test "Two Shy People's tip gives the only step that can win" {
  waved = each("ssI", "ssdI", "ssddI", "ssdddI", "ssddddI")
  for letter in "wdsa.".chars {
    var square = after(two_shy_people.puzzle, waved)
    can_win = square.play(helpers.move_for(two_shy_people.puzzle, letter))
      and solver.win_from(square) is not none
    expect can_win == (letter == 'w')
  }

  expect two_shy_people.puzzle.tip.contains("step north")
}

test "Two Shy People's tip warns that the way over the bridge is going to close" {
  end = after(two_shy_people.puzzle, "ssIwddwwdddddddddd")
  expect end.is_won() and end.steps == 17
  expect solver.win_from(after(two_shy_people.puzzle, "ssIw...")) is none
  expect two_shy_people.puzzle.tip.contains("get across the bridge before they meet")
}

test "whoever follows Two Shy People's tip and gets across the bridge can win" {
  set_time_limit(120s)
  start = after(two_shy_people.puzzle, each("ssIw", "ssdIw", "ssddIw", "ssdddIw", "ssddddIw"))
  river = 6
  across = solver.positions_from(start).filter(position => position.square.people[you].at.x > river)
  expect not across.is_empty()
  expect across.filter(position => not position.can_be_won).map(position => position.script) == []
}

const the_bench = Tip {
  puzzle: level_named("The Bench"),
  walkthroughs: [
    // Right beside Olga, a wait does as well as the step west, and wins in par.
    Walkthrough { script: "dddL.dddddddddw", promised: "YL LY OL MO OM NO" },
    Walkthrough { script: "dddLaddddddddddw", promised: "YL LY OL MO OM NO" },
    Walkthrough { script: "dddsLaddddddddddww", promised: "YL LY OL MO OM NO" },
    Walkthrough { script: "dddssLaddddddddddwww", promised: "YL LY OL MO OM NO" },
  ],
  recipe: Recipe {
    words: ["from anywhere due south of Olga"],
    is_in_place: is_due_south_of_olga,
    next: "step west",
    moves: ["La"],
  },
}

fn is_due_south_of_olga(square: Square, player: Cell) -> Bool {
  olga = named(square, "Olga").at
  player.x == olga.x and player.y > olga.y
}

const the_bore = Tip {
  puzzle: level_named("The Bore"),
  walkthroughs: [
    Walkthrough { script: "ddddddSddsdddd", promised: "YS SY RS SR QS" },
    Walkthrough { script: "ddddddSsdddddd", promised: "YS SY RS SR QS" },
  ],
  recipe: Recipe {
    words: ["from six steps east of the start, due north of Rosa"],
    is_in_place: is_six_steps_east,
    next: "Step south, then go straight east",
    moves: ["Ssdddddd"],
  },
}

fn is_six_steps_east(square: Square, player: Cell) -> Bool {
  start = square.level.start[you].at
  player == at(start.x + 6, start.y) and player.x == named(square, "Rosa").at.x
}

test "The Bore's tip names a place, since its waves come too soon from farther off" {
  expect after(the_bore.puzzle, "ddddsSdddddddd").captor() is not none
  too_far = after(the_bore.puzzle, each("dddds", "ddddd"))
  for letter in "QRS".chars {
    var waved = copy too_far
    expect waved.play(helpers.move_for(the_bore.puzzle, letter)) and solver.win_from(waved) is none
  }

  end = after(the_bore.puzzle, "ddddddSddsdddd")
  expect end.is_won() and end.steps == 13
  expect the_bore.puzzle.tip.contains("six steps east of the start")
}

const the_post = Tip {
  puzzle: level_named("The Post"),
  walkthroughs: [Walkthrough { script: "ddddddddd....Uadddd", promised: "YU UY VU TV" }],
  recipe: Recipe {
    words: [
      "from right beside her, on the south-east",
      "when he's walking west, two steps short of the mat",
    ],
    is_in_place: is_south_east_of_una,
    next: "step into line",
    moves: ["Ua"],
  },
}

fn is_south_east_of_una(square: Square, player: Cell) -> Bool {
  named(square, "Una").at.next(:south_east) == player
}

const passing_by = Tip {
  puzzle: level_named("Passing By"),
  walkthroughs: [Walkthrough { script: "dwWwddddddddddds", promised: "YW WY WZ XW" }],
  recipe: Recipe {
    words: [
      "in Walt's row, one step in from the west edge",
      "when Zoe is in the top row, facing south",
      "Abe is in the bottom row",
    ],
    is_in_place: is_one_step_into_walts_row,
    next: "step north",
    moves: ["Ww"],
  },
}

fn is_one_step_into_walts_row(square: Square, player: Cell) -> Bool {
  player == at(1, named(square, "Walt").at.y)
}

test "Passing By's tip tells Zoe's two moments at the top apart, since only the second works" {
  (early, on_time) = ("dw.......", "dw........")
  (before, turned) =
    (named(after(passing_by.puzzle, early), "Zoe"), named(after(passing_by.puzzle, on_time), "Zoe"))
  expect before.at.y == 0
    and before.facing is :north
    and is_lost(after(passing_by.puzzle, "{early}Ww"))
  expect turned.at == before.at and turned.facing is :south
  expect not is_time_by_tip(after(passing_by.puzzle, early))
    and is_time_by_tip(after(passing_by.puzzle, on_time))

  var game = Game("Passing By")
  game.play("{on_time}Ww")
  game.press("?")
  expect game.hint() == "You can still get across, in 12 more steps. That's 8 over par."
}

const two_bores = Tip {
  puzzle: level_named("Two Bores"),
  walkthroughs: [Walkthrough { script: "ddddddsEssdddwddd", promised: "YE EY BE DE CE" }],
  recipe: Recipe {
    words: ["from just south of it"],
    is_in_place: is_south_of_the_bridge,
    next: "Step south",
    moves: ["Es"],
  },
}

// That's on the east bank.
fn is_south_of_the_bridge(_square: Square, player: Cell) -> Bool {
  player == at(6, 5) or player == at(6, 6)
}

const market_day = Tip {
  puzzle: level_named("Market Day"),
  walkthroughs: [Walkthrough { script: "ddsdLddsddddwddd", promised: "YL JY QY" }],
  recipe: Recipe {
    words: ["from just south of the pillar"],
    is_in_place: is_south_of_the_pillar,
    next: "step east",
    moves: ["Ld"],
  },
}

// The tip also says that Leo will never see the wave.
fn is_south_of_the_pillar(square: Square, player: Cell) -> Bool {
  (ground, pillar) = (square.level.ground, at(3, 4))
  player.next(:north) == pillar
    and ground.tile(pillar) is :wall
    and not sight.can_see(ground, named(square, "Leo"), player)
}
