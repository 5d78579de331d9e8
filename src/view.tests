import random
import ./attempt { Attempt }
import ./grid
import ./helpers { cells_with, first_win }
import ./keyboard { Game, any_of, down, escape, left, right, screen_after, screen_from_menu, up }
import ./levels
import ./person { Id }
import ./replay { Scene }
import ./sight
import ./solver

test "the arrows, WASD and HJKL all walk" {
  expect screen_after(each("d", "l", right)) == screen_after("d")
  expect screen_after(each("dwas", "lkhj", "{right}{up}{left}{down}")) == screen_after("....")
  expect screen_after("d") != screen_after("")
}

test "the edge and the scenery are in the way" {
  expect screen_after("a") == screen_after("")
  expect screen_after("ss") == screen_after("s")
}

test "people are in the way too" { expect screen_after("dwwwddddd") == screen_after("dwwwdddd") }

test "e shows what each person can see, and then stops" {
  expect not screen_after("").contains("+")
  expect screen_after("e").contains("+") and screen_after("e") != screen_after("ee")
  expect screen_after("eee") == screen_after("")
}

test "aiming shows who would take the wave, and can be called off" {
  expect screen_after("ww ").contains("Wave to Ada? Ada and Bruno would wave back")
  expect screen_after("ww " + each("d", "\t", "a")).contains("Wave to Bruno?")
  expect screen_after("ww dd") == screen_after("ww ")
  expect screen_after("ww {escape}") == screen_after("ww")
}

test "a wave is told beat by beat, and its goals are ticked off" {
  expect screen_after("ww  ").contains("You wave to Ada. Ada and Bruno wonder: was that for me?")
  expect screen_after("ww  ").contains("· Make Ada wave")
  expect screen_after("ww   ").contains("Ada waves back at you. Bruno waves back at you.")
  expect screen_after("ww   ").contains("✓ Make Ada wave")
  expect screen_after("ww  ssdddddddddddd").contains("You're across, in 16 steps!")
}

test "undo takes back a step, a beat of the chain or the wave itself" {
  expect screen_after("ww  ddu") == screen_after("ww  d")
  expect screen_after("ww  du") == screen_after("ww  ")
  expect screen_after("ww  u") == screen_after("ww")
  expect screen_after("u") == screen_after("")
}

test "a bump leaves nothing to undo" { expect screen_after("wau") == screen_after("") }

test "restart puts everybody back" { expect screen_after("ww  ddr") == screen_after("") }

test "the replay shows whom each wave was meant for, and who took it by mistake" {
  first = screen_after("ww  ddv")
  expect first.contains("Wave 1 of 3") and first.contains("[A←]") and first.contains("•")
  expect first.contains("Your wave was meant for Ada, who was right to take it.")
  expect first.contains("Bruno took it by mistake.")

  second = screen_after("ww  ddv" + each("d", right, "ddda"))
  expect second.contains("Ada's wave was meant for you.") and second.contains("[@ ]")
  expect second.contains("Nobody took it by mistake.")
}

test "the replay needs a wave, and leaves the game as it was" {
  expect screen_after("v") == screen_after("")
  expect screen_after("ww  ddvdd" + each("v", escape)) == screen_after("ww  dd")
}

test "the replay plays by itself, stops at the end and can be played again" {
  var game = Game("Good Morning")
  game.play("wwAdd")
  game.press("v")
  for wave in [1, 2, 3, 3] {
    expect game.screen.contains("Wave {wave} of 3")
    game.let_pass(2500ms)
  }

  game.press(" ")
  expect game.screen.contains("Wave 1 of 3")
}

test "the menu opens any square, and its selection wraps around" {
  expect screen_from_menu("").contains("Was That for Me")
  expect screen_from_menu("s\r").starts_with("╭ Behind You")
  expect screen_from_menu("w\r").starts_with("╭ {levels.all[levels.all.size - 1].title}")
}

test "a win leads to the next square" {
  var game = Game("Good Morning")
  (waits, verdict) =
    each(("", "Nobody could have done it in fewer."), ("..", "It can be done in 14."))
  game.play(waits + first_win)
  expect game.screen.contains(verdict)
  game.press("\r")
  expect game.screen.starts_with("╭ Behind You")
  expect screen_after("\r") == screen_after("")
}

test "the menu remembers the best win" {
  var game = Game("Good Morning")
  game.play("..{first_win}")
  game.press(escape)
  expect game.screen.contains("✓ Good Morning")

  game.press("\r")
  game.play(first_win)
  game.press("r")
  game.play("..{first_win}")
  game.press(escape)
  expect game.screen.contains("★ Good Morning")
}

test "a win that's one step over par gets neither the praise nor the star" {
  var game = Game("Good Morning")
  game.play(".{first_win}")
  expect game.screen.contains("You're across, in 15 steps! It can be done in 14.")
  game.press(escape)
  expect game.screen.contains("✓ Good Morning") and not game.screen.contains("★ Good Morning")
}

test "a visit to the menu doesn't lose an unfinished square" {
  expect screen_after("ww  d{escape}\r") == screen_after("ww  d")
}

test "t shows a tip until the next step" {
  expect screen_after("t").contains("Line them up.")
  expect screen_after("td") == screen_after("d")
}

test "every tip is shown whole on a screen of 80 by 24" {
  puzzle = levels.all[each(0..levels.all.size)]
  var game = Game(puzzle.title)
  game.press("t")

  // The tip hides the hint, so it may run on into that row.
  expect "{game.message()} {game.hint()}".trim() == "Tip: {puzzle.tip}"
}

test "the whole game can be won by its keys, and every screen on the way fits" {
  set_time_limit(120s)
  var game = Game.at_menu()
  for puzzle in levels.all {
    game.press("\rt")
    expect game.screen.contains("Tip:")
    game.play(solver.shortest_win(puzzle) else panic("it can't be won"))
    game.press("v")
    for _ in 0..20 {
      game.press("d")
      expect game.screen.contains("meant for")
    }

    game.press("v")
    expect game.screen.contains("Nobody could have done it in fewer.")
  }

  game.press("\r")
  expect game.screen.contains("Every square crossed.")
}

test "any keys in any square leave a screen that fits" (square: u8, choices: List<u8>) {
  keys = "wasddd   .\t\ret?burv{escape}"
  var game = Game(levels.all[square % levels.all.size].title)
  for choice in choices.first_items(60) { game.press("{Char(keys[choice % keys.size])}") }
}

test "a terminal of any size can be drawn on, and takes q" (columns: u8, rows: u8) {
  var game = Game.at_menu(columns, rows)
  game.press("\r")
  expect game.screen.contains("Make Ada wave") == (columns >= 80 and rows >= 24)
  game.press("q")
  expect game.has_quit()
}

test "the one that a wave would be meant for is in brackets" {
  expect screen_after("w ").contains("[A←]") and screen_after("w d").contains("[B↑]")
}

test "the gate says why it won't do yet" {
  expect screen_after("d".repeat(12)).contains("You can't leave yet.")
}

test "a terminal that's too small says so, and only takes q" {
  var game = Game.at_menu(60, 20)
  game.press("\rdd")
  expect game.screen.contains("at least 80 by 24")
  game.resize(80, 24)
  expect game.screen == screen_from_menu("")

  game.resize(60, 20)
  game.press("q")
  expect game.has_quit()
}

// Checks every mark on the board against the rules. `shown` has the waves that it should show, and
// `viewer` is the person whose eyes the player is looking through.
fn check_board(screen: Str, square: Square, shown: [Wave], viewer: Id?) {
  (ground, people) = (square.level.ground, square.people)
  drawn = helpers.pictures(screen, margin: 1)
  for id, somebody in people {
    picture = drawn[somebody.at.index()]
    if id == you {
      expect picture[5] == '@'
    } else {
      expect "{picture[5]}{picture[6]}"
        == "{square.level.cast[id].initial()}{somebody.facing.arrow}"
    }

    expect (picture.has('/') or picture.has('\\')) == shown.any(wave => wave.by == id)
    expect picture.has('?') == shown.any(wave => square.choice(id) == some(wave.by))
  }

  for cell in grid.cells {
    if ground.tile(cell) is not :paving or people.any(other => other.at == cell) { continue }
    is_covered = shown.any(wave => {
      from = people[wave.by].at
      sight.is_aimed_at(from, people[wave.meant_for].at, cell)
        and sight.is_clear(ground, from, cell)
    })

    expected = if viewer is some(id) {
      if sight.can_see(ground, people[id], cell) { '+' } else { '.' }
    } else if square.bore_near(cell) is not none {
      '!'
    } else if is_covered {
      ':'
    } else {
      '.'
    }

    // The dotted line to whom a wave is meant for goes over the shading.
    mark = drawn[cell.index()][5]
    if mark != '•' { expect (cell, mark) == (cell, expected) }
  }
}

fn check_screen(screen: Str, app: App) {
  now = app.attempt.now
  match app.mode {
    :choosing(_) => {}
    :walking => check_board(screen, now, now.in_air(), none)
    :looking(id) => check_board(screen, now, now.in_air(), id)
    :aiming(id) => {
      var waved = copy now
      expect waved.play(:wave(id))
      check_board(screen, waved, [Wave { by: you, meant_for: id }], none)
    }
    :replaying(replay) => {
      Scene { square, wave, .. } = replay.scene()
      check_board(screen, square, [wave], none)
      drawn = helpers.pictures(screen, margin: 1)
      expect cells_with('[', drawn) == [square.people[wave.meant_for].at]
    }
  }
}

test "the board's marks are true in any square, while walking, looking, aiming and replaying" (
  seed: u64,
) {
  var rng = random.new(seed), game = Game(levels.all[rng.below(levels.all.size)].title)
  for (count, choices) in [
    (12, "wsddde"),
    (1, " "),
    (3, "\t\t "),
    (8, "  wasde"),
    (1, "v"),
    (6, "d"),
  ] {
    for _ in 0..count {
      game.press(any_of(edit rng, choices))
      check_screen(game.screen, game.app)
    }
  }
}

test "nothing but a step or a wait moves a chain on" (choices: List<u8>) {
  var game = Game("Good Morning")
  game.play("wwA")
  waved = copy game.app.attempt
  for choice in choices.first_items(30) {
    // A replay has its own uses for Space and the arrows.
    keys = if game.app.mode is :replaying(_) { " adetv?b\t\r\x1b" } else { "etv?b\t\r\x1b" }
    game.press("{Char(keys[choice % keys.size])}")
    game.let_pass(3s)
    expect game.app.attempt == waved
  }
}

test "Esc stops looking, and Backspace undoes" {
  expect screen_after("ww  e{escape}") == screen_after("ww  ")
  expect screen_after("ww  d\x7f") == screen_after("ww  ")
}

test "e says whose eyes it looks through" {
  expect screen_after("e").contains("Ada can see") and screen_after("ee").contains("Bruno can see")
}

test "the gate isn't ticked off until the square is won" {
  expect screen_after("d".repeat(12)).contains("· Leave by the gate")
  var game = Game("Good Morning")
  game.play(first_win)
  expect game.screen.contains("✓ Leave by the gate")
}

test "a square that's been won starts afresh from the menu" {
  var game = Game("Good Morning")
  game.play(first_win)
  game.press("{escape}\r")
  expect game.screen == screen_after("")
}

test "a replay that's paused or stepped by hand stays put, and goes on from there" {
  var game = Game("Good Morning")
  game.play("wwAdd")
  game.press("v")
  game.let_pass(2500ms)
  expect game.screen.contains("Wave 2 of 3")
  game.press(each(" ", "{right}{left}", "{left}{right}"))
  game.let_pass(10s)
  expect game.screen.contains("Wave 2 of 3")

  game.press(" ")
  expect game.screen.contains("Wave 2 of 3")
  game.let_pass(2500ms)
  expect game.screen.contains("Wave 3 of 3")
}

test "the replay's list picks out the wave that's shown, on any page" {
  // Market Day's tip leads to more waves than fit on a page.
  var game = Game("Market Day")
  game.play("ddsdLddsddddwddd")
  game.press("v")
  square = copy game.app.attempt.now
  waves = square.chain?.waves else []
  expect waves.size > board.rows
  for wave in waves {
    (by, meant_for) = (square.level.cast[wave.by].name, square.level.cast[wave.meant_for].name)
    expect game.highlighted().lines()[0].trim() == "{by} → {meant_for}"
    game.press("d")
  }
}

test "with nobody in sight, Space says so and keeps the wave" {
  behind_the_tree = "ssss\rwwd"  // In The Bench.
  expect screen_from_menu("{behind_the_tree} ").contains("There's nobody in sight to wave to")
  expect screen_from_menu("{behind_the_tree}  a") == screen_from_menu("{behind_the_tree}a")
}

// Opens the replay, returns what it says of each wave, and closes it again.
fn read_replay(edit game: Game) -> List<Text> {
  var messages = List<Text>()
  for position in 0..(game.app.attempt.now.chain?.waves.size else 0) {
    game.press(if position == 0 { "v" } else { "d" })
    messages.push(game.message())
  }

  game.press("v")
  messages
}

test "in the middle of a chain, the replay says who was about to answer" {
  var game = Game("Good Morning")
  game.play("wA")
  before_the_answers: List<Text> = [
    "Your wave was meant for Ada, who was about to take it. Bruno was about to take it by mistake.",
  ]
  expect read_replay(edit game) == before_the_answers

  game.play(".")
  expect read_replay(edit game) == [
    "Your wave was meant for Ada, who was right to take it. Bruno took it by mistake.",
    "Ada's wave was meant for you. Nobody took it by mistake.",
    "Bruno's wave was meant for you. Nobody took it by mistake.",
  ]

  game.press("u")
  expect read_replay(edit game) == before_the_answers
}

test "a player who waits by the red ground is told that the bore was about to take the wave" {
  var game = Game("The Bore")
  game.play("dddddddwSdd.")
  told = read_replay(edit game)
  expect told[1].ends_with(". Rosa took it by mistake.")
  expect told[3]
    == "Sam's wave was meant for Rosa, who had already answered Sam. Quill was about to take it by mistake."
}

test "of two waves that were left in the air, the replay says which was about to be chosen" {
  var game = Game("The Bore")
  game.play("dddddddSdw")
  expect game.app.attempt.now.captor() is not none
  told = read_replay(edit game)
  expect told[1].ends_with(". Quill and Rosa took it by mistake.")
  expect told[2..] == [
    "Quill's wave was meant for Sam, who was about to take it. Nobody took it by mistake.",
    "Rosa's wave was meant for Sam, who was about to choose Quill's wave over it. Nobody took it by mistake.",
  ]
}

test "several people were about to take a wave by mistake" {
  var game = Game("Market Day")
  game.play("ddsdddwdK.")
  expect read_replay(edit game)[1]
    == "Kay's wave was meant for you. Leo and Quill were about to take it by mistake."

  game = Game("Market Day")
  game.play("ddsdddwdKwd")
  expect game.app.attempt.now.captor() is not none
  expect read_replay(edit game).has(
    "Jun's wave was meant for Kay, who was about to choose Leo's wave over it. Gil and Hana were about to take it by mistake."
  )
}

// Returns whom the replay's words about a wave give as taking it, in the order of the cast.
fn named_takers(
  message: Str,
  square: Square,
  wave: Wave,
  rightly: Str,
  mistakenly: Str,
) -> List<Id> {
  (meaning, some(mistakes)) = message.cut_text(". ") else panic("it isn't two sentences")
  square.ids().filter(id => if id == wave.meant_for {
    meaning.ends_with(rightly)
  } else {
    mistakes.ends_with(mistakenly) and mistakes.contains(square.level.cast[id].name)
  })
}

// Checks the replay's words about a wave against the answers that were given in the next moment.
fn check_report(message: Str, attempt: Attempt, wave: Wave) {
  now = attempt.now
  moments = attempt.past + [Frozen.of(now)]
  sent = moments.find_where(square => square.in_air().has(wave)) else panic("it was never sent")
  answers = moments.get(sent + 1)?.in_air() else []
  expect named_takers(message, now, wave, "was right to take it", "took it by mistake.")
    == answers.filter(answer => answer.meant_for == wave.by).map(answer => answer.by)

  is_in_air = now.in_air().has(wave)
  expect named_takers(message, now, wave, "was about to take it", "about to take it by mistake.")
    == if is_in_air { now.takers(wave.by) } else { [] }

  for rival, character in now.level.cast {
    if message.contains("who chose {character.name}'s wave") {
      expect answers.has(Wave { by: wave.meant_for, meant_for: rival })
    }

    if message.contains("who was about to choose {character.name}'s wave") {
      expect is_in_air and now.choice(wave.meant_for) == some(rival)
    }
  }
}

test "whenever the replay is opened, it says that a wave was taken just if it was answered" (
  seed: u64,
) {
  var rng = random.new(seed), game = Game(levels.all[rng.below(levels.all.size)].title)
  for (count, choices) in [(14, "wsddd"), (1, " "), (3, "\t\t "), (8, "  wasdu")] {
    for _ in 0..count {
      game.press(any_of(edit rng, choices))
      waves = copy game.app.attempt.now.chain?.waves else continue
      for position, message in read_replay(edit game) {
        check_report(message, game.app.attempt, waves[position])
      }
    }
  }
}
