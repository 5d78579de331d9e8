// Tries the hints through the game's keys, and reads them back from a screen of 80 by 24.
import random
import ./app { App }
import ./grid { Cell }
import ./helpers { almost_first_win, at, attempt_after, collared_in_the_lane, first_win }
import ./keyboard { Game, escape, message_row }
import ./levels
import ./solver
import ./words

// What `first_win` is told.
const praise = "You're across, in 14 steps! Nobody could have done it in fewer."

fn Game.marks(self) -> List<Cell> {
  helpers.cells_with('<', helpers.pictures(@screen, margin: 1))
}

// The move that the hint's words give, as a letter of a script.
fn Game.advised_letter(self) -> Char {
  match @hint().words().list() {
    ["Step", "east."] => 'd'
    ["Step", "north."] => 'w'
    ["Step", "south."] => 's'
    ["Step", "west."] => 'a'
    ["Wait."] => '.'
    ["Wave", "to", name, "now."] => Char(name[0])
    else => panic("that isn't a move")
  }
}

// Does what the third hint says until the square is won, and returns the moves as a script.
fn Game.follow_hints(edit self) -> Text {
  var script = ""
  while not @app.attempt.now.is_won() {
    letter = @advised_letter()
    @play("{letter}")
    script.push_char(letter)
  }

  script
}

test "the first hint gives the fewest steps, and keeps up with them" {
  var game = Game("Good Morning")
  story = game.message()
  expect game.hint() == ""
  game.press("?")
  expect game.hint() == "You can still get across, in 14 more steps. That's par."
  expect game.message() == story

  game.play(".")
  expect game.hint() == "You can still get across, in 14 more steps. That's 1 over par."
  game.press("u")
  game.play(almost_first_win)
  expect game.hint() == "You can still get across, in 1 more step. That's par."
}

test "in the middle of a chain, a hint says how far to undo, and b goes there" {
  var game = Game("Two Shy People")
  game.press("?")
  game.play("ssI")
  waved = copy game.app.attempt
  game.play("d")
  expect not game.app.attempt.now.in_air().is_empty()
  expect game.hint() == "You can't get across from here. Press b to undo 1 move."
  game.play("dd")
  expect game.hint() == "You can't get across from here. Press b to undo 3 moves."
  game.press("b")
  expect game.app.attempt == waved
  expect game.hint() == "You can still get across, in 15 more steps. That's par."
  game.press("?")
  expect game.hint() == "Step north." and game.marks() == []
}

test "a player who is collared can ask for a hint" {
  var game = Game("The Bore")
  game.play(collared_in_the_lane)
  game.press("?")
  expect game.message().starts_with("Quill has you by the sleeve.")
  expect game.hint() == "You can't get across from here. Press b to undo 3 moves."
  game.press("b")
  expect game.screen.contains("Steps: 11 ")
  expect game.hint() == "You can still get across, in 2 more steps. That's par."
}

test "b gives the wave back if it has to, and counts it as a move" {
  var game = Game("Market Day")
  game.play("ddsdddwdKwd")
  game.press("?")
  expect game.app.attempt.now.captor() is not none
  expect game.hint() == "You can't get across from here. Press b to undo 3 moves."
  game.press("b")
  expect game.screen.contains("· Wave once")
  expect game.hint() == "You can still get across, in 12 more steps. That's 5 over par."
  game.press("?")
  expect game.hint() == "Wave to Leo from the marked place, 1 step from now."
  expect game.marks().map(cell => cell.next(:east)) == [some(game.app.attempt.now.people[0].at)]
}

test "b does nothing unless a hint on the screen asks for it" {
  var game = Game("Two Shy People")
  (script, keys) = each(("ssIw", "?"), ("ssId", ""), ("ssId", "??"), ("ssId", "?t"), ("ssId", "?e"))
  game.play(script)
  game.press(keys)
  (screen, attempt) = (copy game.screen, copy game.app.attempt)
  game.press("b")
  expect game.screen == screen and game.app.attempt == attempt
}

test "the tip, the eyes and the replay hide a hint until they're closed" {
  var game = Game("Good Morning")
  game.play("wA")
  game.press("?")
  screen = copy game.screen
  (open, close) = each(("t", "du"), ("e", escape), ("v", "v"))
  game.press(open)
  expect not game.screen.contains("get across")
  game.press(close)
  expect game.screen == screen
}

test "a hint stays up while the player aims, and is about the position before the wave" {
  var game = Game("Two Shy People")
  game.press("?")
  hint = game.hint()
  game.press(each(" ", " \t", " ?", " b"))
  expect game.message().starts_with("Wave to") and game.hint() == hint
}

test "a hint stays up when there's nobody to wave to" {
  var game = Game("The Bench")
  game.press("?wwd ")
  expect game.message() == "There's nobody in sight to wave to from here."
  expect game.hint().starts_with("You can still get across")
}

test "restarting, winning or opening the menu puts a hint away" {
  var game = Game("Good Morning")
  game.play(almost_first_win)
  game.press("?" + each("r", "d", "d?", "du", "{escape}\r"))
  expect game.hint() == ""
}

test "another square has hints of its own" {
  var game = Game("Good Morning")
  game.press("?{escape}s\r?")
  expect game.hint() == "You can still get across, in 13 more steps. That's par."
}

test "each press gives more away, and the third hint leads across" {
  var game = Game("Good Morning")
  game.press("?")
  expect game.marks() == []
  game.press("?")
  expect game.hint() == "Wave to Ada from the marked place, 1 step from now."
  expect game.marks() == [at(0, 3)]
  game.press("?")
  expect game.hint() == "Step north." and game.marks() == [at(0, 3)]
  expect game.follow_hints() == first_win
  expect game.row(message_row) == "You're across, in 14 steps, with help."
  game.press(escape)
  expect game.screen.contains("✓ Good Morning")

  game.press("\r?")
  game.play(first_win)
  expect game.row(message_row) == praise
  game.press(escape)
  expect game.screen.contains("★ Good Morning")
}

test "the press after the third puts the hints away, and none costs a step" {
  var game = Game("Good Morning")
  game.play("..")
  screen = copy game.screen
  game.press("?b")
  expect game.hint() == "You can still get across, in 14 more steps. That's 2 over par."
  game.press("???")
  expect game.screen == screen and screen.contains("Steps: 2 ")
}

test "the second hint counts down to a wave that has to be timed" {
  var game = Game("The Post")
  game.press("??")
  expect game.hint() == "Wave to Una from the marked place, 13 steps from now."
  expect game.marks() == [at(9, 4)]
  game.play("....")
  expect game.hint() == "Wave to Una from the marked place, 9 steps from now."
  expect game.marks() == [at(9, 4)]
}

test "once a moment has been missed, the hints find another wave" {
  var game = Game("Passing By")
  game.press(".?")
  expect game.hint() == "You can still get across, in 19 more steps. That's 5 over par."
  game.press("?")
  expect game.hint() == "Wave to Walt from the marked place, 9 steps from now. First, step east."
  expect game.marks() == [at(4, 3)]
  game.press("?")
  expect game.hint() == "Step east."
}

test "the second hint gives no move for a mark that's off the walkers' line" {
  var game = Game("Passing By")
  game.press("??")
  expect game.hint() == "Wave to Walt from the marked place, 2 steps from now."
}

test "on a mark in the walkers' line, the second hint leads off it and back in time to wave" {
  var game = Game("Passing By")
  game.press("ww??dddd..s")
  expect game.marks() == [game.app.attempt.now.people[0].at]
  expect game.hint() == "Wave to Walt from the marked place, 9 steps from now. First, step north."
  game.press("....")
  for (steps, way, key) in [
    (5, "north", "w"),
    (4, "west", "a"),
    (3, "south", "s"),
    (2, "east", "d"),
  ] {
    expect game.hint()
      == "Wave to Walt from the marked place, {steps} steps from now. First, step {way}."
    game.press(key)
  }

  expect game.hint() == "Wave to Walt from the marked place, 1 step from now. First, wait."
  game.press(".")
  expect game.hint() == "Wave to Walt now."
  game.play("W")
  expect game.hint() == "You can still get across, in 10 more steps. That's 13 over par."
}

test "the second hint gives a move where waiting out its count would lose" {
  var game = Game("Passing By")
  game.press("s??ddddw.w")
  expect game.hint()
    .starts_with("Wave to Walt from the marked place, 6 steps from now. First, step")
}

test "a wave replaces the second hint with the first, and then the second is skipped" {
  var game = Game("Old Friends")
  game.press("??")
  game.play("ddddwdd")
  expect game.hint() == "Wave to Edna now." and game.marks() == [at(6, 3)]
  game.play("E")
  expect game.hint() == "You can still get across, in 8 more steps. That's par."
  expect game.marks() == []
  game.press("?")
  expect game.hint() == "Wait."
}

test "? closes the tip or the eyes and brings the same hint back, so a glance costs no star" {
  var game = Game("Good Morning")
  game.press("?")
  for keys in ["t?", "e?"] {
    game.press(keys)
    expect game.message().starts_with("You owe Ada")
    expect game.hint() == "You can still get across, in 14 more steps. That's par."
  }

  game.play(first_win)
  game.press(escape)
  expect game.screen.contains("★ Good Morning")
}

test "? over the tip or the eyes shows the first hint if none was up, and brings the mark back" {
  var game = Game("Good Morning")
  (first, second) = each(("t", "e"), ("e", "t"))
  game.press("{first}?")
  expect game.hint() == "You can still get across, in 14 more steps. That's par."
  game.press("?{second}")
  expect game.marks() == []
  game.press("?")
  expect game.hint() == "Wave to Ada from the marked place, 1 step from now."
  expect game.marks() == [at(0, 3)] and game.message().starts_with("You owe Ada")
  game.press("?")
  expect game.hint() == "Step north."
}

test "? brings back a hidden hint that it would otherwise have put away" {
  var game = Game("Two Shy People")
  (script, keys) = each(("", "???"), ("ssId", "?"))
  game.play(script)
  game.press(keys)
  screen = copy game.screen
  game.press(each("t?", "e?", "ee?", "et?", "te?"))
  expect game.screen == screen and game.hint() != ""
}

test "any hint gives the undos when the square is lost, and is still up after b" {
  var game = Game("The Bore")
  game.play("dddddddsdd")
  game.press("?")
  first = game.hint()
  keys = each("", "?", "??")
  game.press(keys)

  // Only a wave can lose from here, and it replaces the second hint with the first.
  (hint, marks) = if keys == "?" { (first, List<Cell>()) } else { (game.hint(), game.marks()) }
  game.play("Q")
  expect game.hint() == "You can't get across from here. Press b to undo 1 move."
  expect game.marks() == []
  game.press("b")
  expect game.hint() == hint and game.marks() == marks

  game.play("Q")
  game.press("?")
  expect game.hint() == ""
  game.press("?u")
  expect game.hint().starts_with("You can still get across")
}

test "in every square, the third hint's words lead across in par" {
  set_time_limit(120s)
  puzzle = levels.all[each(0..levels.all.size)]
  var game = Game(puzzle.title)
  game.press("???")
  expect helpers.after(puzzle, game.follow_hints()).steps == puzzle.par
}

test "help is remembered when the hints are put away, through undo and through the menu" {
  var game = Game("Good Morning")
  game.press(each("????", "d??u", "??{escape}\r", "w  ??uu"))
  game.play(first_win)
  game.press("ud")
  expect game.row(message_row) == "You're across, in 14 steps, with help."
  game.press(escape)
  expect game.screen.contains("✓ Good Morning")
}

test "a new attempt starts without help, and the first hint and b are free" {
  var game = Game("Good Morning")
  lost = "? \t d"  // Ada doesn't take this wave to Bruno.
  game.press(each("???r", "???{escape}s\r{escape}w\r", "{lost}???", "{lost}b"))
  while not game.app.attempt.past.is_empty() { game.press("u") }
  game.play(first_win)
  expect game.row(message_row) == praise
  game.press(escape)
  expect game.screen.contains("★ Good Morning")
}

test "a win with help takes away no star, and isn't told how it could be shorter" {
  var game = Game("Good Morning")
  game.play(first_win)
  game.press("u??.d")
  expect game.row(message_row) == "You're across, in 15 steps, with help."
  game.press(escape)
  expect game.screen.contains("★ Good Morning")
}

test "the longest message in any square fits whole above a hint" {
  set_time_limit(120s)
  puzzle = levels.all[each(0..levels.all.size)]

  // Once a chain has ended, the message is one of a few short ones, which are slow to work out.
  longest = solver.positions(puzzle)
      .filter(position => position.square.chain?.is_over() != true and not position.square.is_won())
      .max_by(position => words.narration(position.square, had_help: false).size)
    else panic("there's always the start")
  var game = Game(puzzle.title)
  game.press("?")
  game.play(longest.script)
  expect game.message() == words.narration(longest.square, had_help: false).replace("\n", " ")
  expect game.hint().contains("get across")
}

// The words of the hint that's this many presses of ? along, for a player who has made these moves.
fn words_after(first: Hints, presses: Size, attempt: Attempt) -> Text {
  var hints = copy first
  for _ in 1..presses { hints.ask(attempt.now) }
  words.hint(attempt.now, hints.advice(attempt) else panic("no hint is up"))
}

test "on any mark, a second hint that gives no move can be waited out, and costs no extra step" {
  set_time_limit(120s)
  puzzle = levels.all[each(0..levels.all.size)]
  var first = Hints(), tried = 0
  first.ask(Square(puzzle))
  chart = first.charted()
  for solver.Position { square, script, .. } in solver.positions(puzzle, may_wave: false) {
    left = chart.steps_left(square) else continue
    if chart.planned_wave(square)?.place != square.people[0].at { continue }
    told = words_after(first, 2, attempt_after(puzzle, script))
    (name, count) = match told.words().list() {
      ["Wave", "to", whom, "now."] => (whom, 0)
      ["Wave", "to", whom, "from", "the", "marked", "place,", steps, _, "from", "now."] =>
        (whom, steps.to_int() else panic("no count"))
      else => continue
    }

    waved = helpers.after(puzzle, "{script}{".".repeat(count)}{name[..1]}")
    expect (script, told, chart.steps_left(waved)) == (script, told, some(left - count))
    tried += 1
  }

  expect tried > 0
}

test "wherever the player is, the second hint adds the third's move just for a mark in a walker's line" {
  set_time_limit(120s)
  puzzle = levels.all[each(0..levels.all.size)]
  var first = Hints()
  first.ask(Square(puzzle))
  for solver.Position { square, script, .. } in solver.positions(puzzle, may_wave: false) {
    if square.is_over() { continue }
    wave = first.charted().planned_wave(square) else panic("there's no plan after {script}")
    attempt = attempt_after(puzzle, script)
    (second, third) = (words_after(first, 2, attempt), words_after(first, 3, attempt))

    // Abe and Zoe have this column. Nobody can get onto Tom's row.
    is_in_line = puzzle.title == "Passing By" and wave.place.x == 4
    ending = if wave.steps_away == 0 {
      third
    } else if is_in_line {
      " from now. First, {third.lower_ascii()}"
    } else {
      " from now."
    }

    expect "{script}: {second}".ends_with(ending)
    expect second.size <= 78  // It has one row, inside the margins.
  }
}

// The rules of the ? key, written out plainly. `level` is 1 to 3 for the hint that's up, or 0.
type Model { level: Int = 0, has_seen_advice: Bool = false }

// Follows a key that took the game from `before` to `now`.
fn Model.follow(edit self, key: Char, before: App, now: App, chart: Chart) {
  square = now.attempt.now
  is_on_foot = before.mode is :walking(_) | :looking(_) | :reading_tip
  was_hidden = @level > 0 and before.mode is :looking(_) | :reading_tip
  if key == '?' and is_on_foot and not square.is_won() and not was_hidden {
    @level = if chart.steps_left(square) is none and @level > 0 { 0 } else { (@level + 1) % 4 }
    if @level == 2 and square.chain is not none { @level = 3 }
  }

  if @level == 2 and square.chain is not none { @level = 1 }
  if square.is_won() or now.mode is :choosing(_) { @level = 0 }
  is_reopened =
    before.mode is :choosing(_) and now.mode is :walking(_) and before.attempt.now.is_won()
  if (key == 'r' and is_on_foot) or is_reopened { self = Model {} }
}

// The fewest undos that reach a position that can be won, found by making them.
fn undone(attempt: Attempt, chart: Chart) -> Attempt {
  var earlier = copy attempt
  while chart.steps_left(earlier.now) is none { earlier.undo() }
  earlier
}

// Checks the hint and the mark on the screen, and notes any advice that's seen.
fn Model.check(edit self, game: Game, chart: Chart) {
  (attempt, square) = (game.app.attempt, game.app.attempt.now)
  if game.app.mode is :choosing(_) { return }
  if @level == 0
      or game.message().starts_with("Tip:")
      or game.app.mode is :looking(_) | :replaying(_) {
    expect game.hint() == "" and game.marks() == []
    return
  }

  left = chart.steps_left(square) else {
    undos = attempt.past.size - undone(attempt, chart).past.size
    expect game.hint().starts_with("You can't get across from here. Press b to undo {undos} move")
    expect game.marks() == []
    return
  }

  wave = if @level == 1 { none } else { chart.planned_wave(square) }
  expect game.marks() == if wave is some(planned) { [planned.place] } else { [] }
  if @level == 1 {
    expect game.hint().starts_with("You can still get across, in {left} more step")
  } else if @level == 2 and wave is some(planned) and planned.steps_away > 0 {
    expect game.hint().contains(" from the marked place, {planned.steps_away} step")
  } else {
    expect helpers.move_for(square.level, game.advised_letter()) == chart.best_move(square)
  }

  if @level > 1 { @has_seen_advice = true }
}

// The next key on a shortest way to a win, so that random play gets there too.
fn helpful_key(app: App, chart: Chart) -> Char {
  if app.attempt.now.is_won() or chart.steps_left(app.attempt.now) is none { return 'u' }
  if app.mode is :replaying(_) { return 'v' }
  match chart.best_move(app.attempt.now) {
    :wave(id) => if app.mode is :aiming(target) and target != id { '\t' } else { ' ' }
    move => helpers.letter_for(app.attempt.now.level, move)
  }
}

// A chart is slow to make in a test, so each square gets one long run and not many short ones.
test "under random keys, the hints follow the game and never move anybody" {
  set_time_limit(120s)
  id = each(0..levels.all.size)
  puzzle = levels.all[id]
  var rng = random.new(u64(id)), game = Game(puzzle.title), model = Model {}, has_star = false
  (chart, keys) = (Chart(puzzle), "???????bbbwasd.  \tetvur{escape}".char_list())
  for _ in 0..800 {
    before = copy game.app
    is_asked_to_undo = game.hint().contains("Press b")
    key = if before.mode is :choosing(_) {
      ' '
    } else if rng.below(3) > 0 {
      helpful_key(before, chart)
    } else {
      keys[rng.below(keys.size)]
    }

    game.press("{key}")
    if key == 'b' and is_asked_to_undo {
      expect game.app.attempt == undone(before.attempt, chart)
    } else if key is '?' | 'b' {
      expect game.app.attempt == before.attempt
    }

    model.follow(key, before, game.app, chart)
    model.check(game, chart)
    square = game.app.attempt.now
    if square.is_won() and game.app.mode is :walking(_) {
      expect game.message().contains("with help") == model.has_seen_advice
      if square.steps == puzzle.par and not model.has_seen_advice { has_star = true }
    }

    if game.app.mode is :choosing(_) { expect game.screen.contains("★ {puzzle.title}") == has_star }
  }
}
