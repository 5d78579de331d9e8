import ./grid
import ./helpers { after, at }
import ./keyboard { Game }
import ./paths
import ./person { Person, you }
import ./sight
import ./solver
import ./square { Square }

test "every square can be won, and its par is the fewest steps that it takes" {
  set_time_limit(120s)
  puzzle = all[each(0..all.size)]
  script = solver.shortest_win(puzzle) else panic("{puzzle.title} can't be won")
  end = after(puzzle, script)
  expect end.is_won() and end.chain is not none
  expect (puzzle.title, end.steps) == (puzzle.title, puzzle.par)
}

test "no square can be won without waving" {
  set_time_limit(120s)
  expect solver.shortest_win(all[each(0..all.size)], may_wave: false) is none
}

test "a bore is really in the way: nobody strolls past one to the gate" {
  puzzle = all[each(0..all.size)]
  start = Square(puzzle)
  gate = grid.cells.first_where(cell => puzzle.ground.tile(cell) is :gate) else panic("no gate")
  is_safe = start.red_ground_owner(gate) is none
    and paths.first_step(
      start.people[0].at,
      gate,
      cell => puzzle.ground.tile(cell).is_walkable
        and not start.people.any(other => other.at == cell)
        and start.red_ground_owner(cell) is none,
    ) is not none
  expect is_safe == not puzzle.cast.any(character => character.role is :bore)
}

// A script that follows a square's tip to a win, and the waves that the tip promises, in order.
// "EG" is a wave by E that's meant for G, and the player is Y.
data Walkthrough { puzzle: Level, script: Text, promised: Text }

fn walkthrough(puzzle: Level, script: Str, promised: Str) -> Walkthrough {
  Walkthrough { puzzle, script, promised }
}

const walkthroughs: List<Walkthrough> = [
  walkthrough(good_morning, helpers.first_win, "YA AY BY"),
  walkthrough(behind_you, "wddddddC.dddddd", "YC CY DC"),
  walkthrough(behind_you, "wddddddD.dddddd", "YD DY CD"),
  walkthrough(old_friends, "ddddwddE.dddddds", "GE EG FE EF"),
  walkthrough(two_shy_people, "ssIwddwwdddddddddd", "YI IY IJ IK IH"),
  // Right beside Olga, a wait does as well as the step west, and wins in par.
  walkthrough(the_bench, "dddL.dddddddddw", "YL LY OL MO OM NO"),
  walkthrough(the_bench, "dddLaddddddddddw", "YL LY OL MO OM NO"),
  walkthrough(the_bench, "dddsLaddddddddddww", "YL LY OL MO OM NO"),
  walkthrough(the_bench, "dddssLaddddddddddwww", "YL LY OL MO OM NO"),
  walkthrough(the_bore, "ddddddSddsdddd", "YS SY RS SR QS"),
  walkthrough(the_bore, "ddddddSsdddddd", "YS SY RS SR QS"),
  walkthrough(the_post, "ddddddddd....Uadddd", "YU UY VU TV"),
  walkthrough(passing_by, "dwWwddddddddddds", "YW WY WZ XW"),
  walkthrough(two_bores, "ddddddsEssdddwddd", "YE EY BE DE CE"),
  walkthrough(market_day, "ddsdLddsddddwddd", "YL JY QY"),
]

expect all.all(puzzle => walkthroughs.any(known => known.puzzle == puzzle))

test "every tip can be played out to a win, with the waves that it promises" {
  Walkthrough { puzzle, script, promised } = walkthroughs[each(0..walkthroughs.size)]
  end = after(puzzle, script)
  expect end.is_won()

  waves = (end.chain?.waves else []).map(
    wave => "{puzzle.cast[wave.by].initial()}{puzzle.cast[wave.meant_for].initial()}"
  )
  expect waves.filter(wave => promised.contains(wave)).join(" ") == promised
}

// Returns somebody as they are when the player waves, in the walkthrough of this square.
fn at_the_wave(puzzle: Level, name: Str) -> Person {
  known = walkthroughs.first_where(other => other.puzzle == puzzle) else panic("no walkthrough")
  wave_at = known.script.bytes.find_where(letter => letter is 'A'..='Z') else panic("no wave")
  named(after(puzzle, known.script[..wave_at]), name)
}

fn named(square: Square, name: Str) -> Person {
  id = square.level.cast.find_where(character => character.name == name) else panic("no such name")
  square.people[id]
}

test "the walkthroughs wave from where the tips say, and when" {
  expect at_the_wave(two_shy_people, "You").at.y == at_the_wave(two_shy_people, "Ivy").at.y

  expect at_the_wave(the_bore, "You").at.x == at_the_wave(the_bore, "Rosa").at.x

  tom = at_the_wave(the_post, "Tom")
  expect the_post.ground.tile(at(tom.at.x + 2 * tom.facing.dx, tom.at.y)) is :doormat
  expect at_the_wave(the_post, "Una").at.next(:south_east) == at_the_wave(the_post, "You").at

  zoe = at_the_wave(passing_by, "Zoe")
  expect zoe.at.y == 0 and zoe.facing is :south

  player = at_the_wave(market_day, "You").at
  expect market_day.ground.tile(at(player.x, player.y - 1)) is :wall
  expect not sight.can_see(market_day.ground, at_the_wave(market_day, "Leo"), player)
}

// The words of a tip that say where or when to wave, those that say what to do next, and the moves
// that they come to.
table Recipe | puzzle: Level  | words: Str                           | next: Str                           | moves: Str {
  ada        | good_morning   | "From one step north of the start"   | "Then head east"                    | "Ad"
  cleo       | behind_you     | "Stand between them and wave to one" | "stay put"                          | "C."
  dev        | behind_you     | "Stand between them and wave to one" | "stay put"                          | "D."
  ivy        | two_shy_people | "from the west end of her own row"   | "step north at once"                | "Iw"
  lou        | the_bench      | "from anywhere due south of Olga"    | "step west"                         | "La"
  sam        | the_bore       | "from six steps east of the start"   | "Step south, then go straight east" | "Ssdddddd"
  una        | the_post       | "when he's walking west, two steps short of the mat" | "step into line"    | "Ua"
  walt       | passing_by     | "one step in from the west edge"     | "step north"                        | "Ww"
  eli        | two_bores      | "from just south of it"              | "Step south"                        | "Es"
  leo        | market_day     | "from just south of the pillar"      | "step east"                         | "Ld"
}

// This tip gives an idea, and says neither where to stand nor whom to wave to.
expect all.filter(puzzle => not Recipe.all.any(recipe => recipe.puzzle == puzzle)) == [old_friends]

// The step after the wave decides where the answers go, so a tip has to give it, and not leave it
// to the search below.
expect Recipe.all.all(recipe => not recipe.next.is_empty())

// The words that a tip has for where a walker is.
table Spot         | words: Str {
  top_row          | "top"
  bottom_row       | "bottom"
  short_of_the_mat | "two steps short of the mat"
}

fn Spot.has(self, walker: Person, puzzle: Level) -> Bool {
  match self {
    :top_row => walker.at.y == 0
    :bottom_row => walker.at.y == grid.height - 1
    :short_of_the_mat => walker.at.next(walker.facing)?.next(walker.facing) is some(cell)
      and puzzle.ground.tile(cell) is :doormat
  }
}

// Returns whether the walkers look as the tip says. That's read from the tip itself, from each
// one's name up to the next one's, so the test can't time a wave by anything that the player isn't
// told.
fn is_time_by_tip(square: Square) -> Bool {
  puzzle = square.level
  walkers = square.ids().filter(id => puzzle.cast[id].role is :walker | :postman)
  walkers.all(id => {
    var said: Text = puzzle.tip.cut_text(puzzle.cast[id].name).1 else return true
    for other in walkers.filter(other => other != id) {
      said = Text(said.cut_text(puzzle.cast[other].name).0)
    }

    walker = square.people[id]
    ways = grid.walking_directions.filter(
      way => ["facing", "walking"].any(verb => said.contains("{verb} {way.name}"))
    )
    ways.all(way => walker.facing == way)
      and Spot.all.filter(spot => said.contains(spot.words)).all(spot => spot.has(walker, puzzle))
  })
}

// Returns whether the tip's words describe where the player is.
fn Recipe.fits(self, square: Square) -> Bool {
  player = square.people[you].at
  match self {
    :ada => good_morning.start[you].at.next(:north) == player
    :cleo | :dev => {
      (cleo, dev) = (named(square, "Cleo").at, named(square, "Dev").at)
      sight.is_aimed_at(cleo, dev, player) and sight.is_aimed_at(dev, cleo, player)
    }
    :ivy => player.y == named(square, "Ivy").at.y and player.x <= grid.width / 3
    :lou => player.x == named(square, "Olga").at.x and player.y > named(square, "Olga").at.y
    :sam => player == at(the_bore.start[you].at.x + 6, the_bore.start[you].at.y)
    :una => named(square, "Una").at.next(:south_east) == player
    :walt => player == at(1, named(square, "Walt").at.y)
    :eli => player == at(6, 5) or player == at(6, 6)  // On the east bank, below the bridge.
    :leo => player.next(:north) == at(3, 4)           // That's the pillar.
  }
}

fn is_lost(square: Square) -> Bool { not square.is_won() and solver.win_from(square) is none }

test "a tip that says where or when to wave works wherever and whenever it fits" {
  set_time_limit(120s)
  recipe = each(Recipe.all)
  expect recipe.puzzle.tip.contains(recipe.words) and recipe.puzzle.tip.contains(recipe.next)

  scripts = solver.positions(recipe.puzzle, may_wave: false)
    .filter(position => recipe.fits(position.square) and is_time_by_tip(position.square))
    .map(position => position.script + recipe.moves)
  expect not scripts.is_empty()
  expect scripts.filter(script => is_lost(after(recipe.puzzle, script))) == []
}

test "The Bore's tip names a place, since its waves come too soon from farther off" {
  expect after(the_bore, "ddddsSdddddddd").captor() is not none
  too_far = after(the_bore, each("dddds", "ddddd"))
  for letter in "QRS".chars {
    var waved = copy too_far
    expect waved.play(helpers.move_for(the_bore, letter)) and solver.win_from(waved) is none
  }

  end = after(the_bore, "ddddddSddsdddd")
  expect end.is_won() and end.steps == 13
  expect the_bore.tip.contains("six steps east of the start")
}

test "Passing By's tip tells Zoe's two moments at the top apart, since only the second works" {
  (early, on_time) = ("dw.......", "dw........")
  (before, turned) =
    (named(after(passing_by, early), "Zoe"), named(after(passing_by, on_time), "Zoe"))
  expect before.at.y == 0 and before.facing is :north and is_lost(after(passing_by, "{early}Ww"))
  expect turned.at == before.at and turned.facing is :south
  expect not is_time_by_tip(after(passing_by, early)) and is_time_by_tip(after(passing_by, on_time))

  var game = Game("Passing By")
  game.play("{on_time}Ww")
  game.press("?")
  expect game.hint() == "You can still get across, in 12 more steps. That's 8 over par."
}

test "Two Shy People's tip gives the only step that can win" {
  waved = each("ssI", "ssdI", "ssddI", "ssdddI", "ssddddI")
  for letter in "wdsa.".chars {
    var square = after(two_shy_people, waved)
    can_win =
      square.play(helpers.move_for(two_shy_people, letter)) and solver.win_from(square) is not none
    expect can_win == (letter == 'w')
  }

  expect two_shy_people.tip.contains("step north")
}

test "Two Shy People's tip warns that the way over the bridge is going to close" {
  end = after(two_shy_people, "ssIwddwwdddddddddd")
  expect end.is_won() and end.steps == 17
  expect solver.win_from(after(two_shy_people, "ssIw...")) is none
  expect two_shy_people.tip.contains("get across the bridge before they meet")
}

test "whoever follows Two Shy People's tip and gets across the bridge can win" {
  set_time_limit(120s)
  start = after(two_shy_people, each("ssIw", "ssdIw", "ssddIw", "ssdddIw", "ssddddIw"))
  river = 6
  across = solver.positions_from(start).filter(position => position.square.people[you].at.x > river)
  expect not across.is_empty()
  expect across.filter(position => not position.can_be_won).map(position => position.script) == []
}
