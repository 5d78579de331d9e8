// A Session runs the view with no terminal.

import random
import ./attempt { Attempt }
import ./grid
import ./helpers { cells_with }
import ./levels
import ./person { Id }
import ./replay { Scene }
import ./sight
import ./solver

// Returns the text on the screen after these keys are typed in the first square.
fn screen_after(keys: Str) -> Text { screen_from_menu("\r{keys}") }

fn screen_from_menu(keys: Str) -> Text {
  var app = App.new(), session = ui.Session.new((80, 24))
  session.send_keys(keys)
  render(edit session, edit app)
}

fn render(edit session: ui.Session, edit app: App) -> Text {
  session.render((edit provider) => with ui.View = edit provider { show(edit app) }).text()
}

test "the arrows, WASD and HJKL all walk" {
  expect screen_after(each("d", "l", "\x1b[C")) == screen_after("d")
  expect screen_after(each("dwas", "lkhj", "\x1b[C\x1b[A\x1b[D\x1b[B")) == screen_after("....")
  expect screen_after("d") != screen_after("")
}

test "the edge and the scenery are in the way" {
  expect screen_after("a") == screen_after("")
  expect screen_after("ss") == screen_after("s")
}

test "people are in the way too" { expect screen_after("dwwwddddd") == screen_after("dwwwdddd") }

test "e shows what each person can see, and then stops" {
  expect not screen_after("").contains("+")
  expect screen_after("e").contains("+") and screen_after("e") != screen_after("ee")
  expect screen_after("eee") == screen_after("")
}

test "aiming shows who would take the wave, and can be called off" {
  expect screen_after("ww ").contains("Wave to Ada? Ada and Bruno would wave back")
  expect screen_after("ww " + each("d", "\t", "a")).contains("Wave to Bruno?")
  expect screen_after("ww dd") == screen_after("ww ")
  expect screen_after("ww \x1b") == screen_after("ww")
}

test "a wave is told beat by beat, and its goals are ticked off" {
  expect screen_after("ww  ").contains("You wave to Ada. Ada and Bruno wonder: was that for me?")
  expect screen_after("ww  ").contains("· Make Ada wave")
  expect screen_after("ww   ").contains("Ada waves back at you. Bruno waves back at you.")
  expect screen_after("ww   ").contains("✓ Make Ada wave")
  expect screen_after("ww  ssdddddddddddd").contains("You're across, in 16 steps!")
}

test "undo takes back a step, a beat of the chain or the wave itself" {
  expect screen_after("ww  ddu") == screen_after("ww  d")
  expect screen_after("ww  du") == screen_after("ww  ")
  expect screen_after("ww  u") == screen_after("ww")
  expect screen_after("u") == screen_after("")
}

test "a bump leaves nothing to undo" { expect screen_after("wau") == screen_after("") }

test "restart puts everybody back" { expect screen_after("ww  ddr") == screen_after("") }

test "the replay shows whom each wave was meant for, and who took it by mistake" {
  first = screen_after("ww  ddv")
  expect first.contains("Wave 1 of 3") and first.contains("[A←]") and first.contains("•")
  expect first.contains("Your wave was meant for Ada, who was right to take it.")
  expect first.contains("Bruno took it by mistake.")

  second = screen_after("ww  ddv" + each("d", "\x1b[C", "ddda"))
  expect second.contains("Ada's wave was meant for you.") and second.contains("[@ ]")
  expect second.contains("Nobody took it by mistake.")
}

test "the replay needs a wave, and leaves the game as it was" {
  expect screen_after("v") == screen_after("")
  expect screen_after("ww  ddvdd" + each("v", "\x1b")) == screen_after("ww  dd")
}

test "the replay plays by itself, stops at the end and can be played again" {
  var app = App.new(), session = ui.Session.new((80, 24))
  session.send_keys("\rww  ddv")
  for wave in [1, 2, 3, 3] {
    expect render(edit session, edit app).contains("Wave {wave} of 3")
    session.advance(2500ms)
  }

  session.send_keys(" ")
  expect render(edit session, edit app).contains("Wave 1 of 3")
}

const escape = "\x1b"
const win_in_par = "w  ddddddddsdddd"
const win_slowly = ".." + win_in_par

test "the menu opens any square, and its selection wraps around" {
  expect screen_from_menu("").contains("Was That for Me")
  expect screen_from_menu("s\r").starts_with("╭ Behind You")
  expect screen_from_menu("w\r").starts_with("╭ {levels.all[levels.all.size - 1].title}")
}

test "a win leads to the next square" {
  expect screen_after(win_in_par).contains("Nobody could have done it in fewer.")
  expect screen_after(win_slowly).contains("It can be done in 14.")
  expect screen_after(win_in_par + "\r").starts_with("╭ Behind You")
  expect screen_after("\r") == screen_after("")
}

test "the menu remembers the best win" {
  expect screen_after(win_slowly + escape).contains("✓ Good Morning")
  expect screen_after("{win_in_par}r{win_slowly}{escape}").contains("★ Good Morning")
}

test "a win that's one step over par gets neither the praise nor the star" {
  one_over = "." + win_in_par
  expect screen_after(one_over).contains("You're across, in 15 steps! It can be done in 14.")
  menu_screen = screen_after(one_over + escape)
  expect menu_screen.contains("✓ Good Morning") and not menu_screen.contains("★ Good Morning")
}

test "a visit to the menu doesn't lose an unfinished square" {
  var app = App.new(), session = ui.Session.new((80, 24))
  session.send_keys("\rww  d{escape}")
  session.send_keys("\r")
  expect render(edit session, edit app) == screen_after("ww  d")
}

test "t shows a tip until the next step" {
  expect screen_after("t").contains("Line them up.")
  expect screen_after("td") == screen_after("d")
}

test "every tip is shown whole on a screen of 80 by 24" {
  id = each(0..levels.all.size)
  expect message_on(screen_from_menu("{"s".repeat(id)}\rt")) == "Tip: {levels.all[id].tip}"
}

// An ellipsis is how the widgets show that some text didn't fit.
fn expect_to_fit(screen: Str) { expect not screen.contains("…") }

fn press(edit session: ui.Session, edit app: App, keys: Str) -> Text {
  session.send_keys(keys)
  screen = render(edit session, edit app)
  expect_to_fit(screen)
  screen
}

test "the whole game can be won by its keys, and every screen on the way fits" {
  set_time_limit(120s)
  var app = App.new(), session = ui.Session.new((80, 24))
  for puzzle in levels.all {
    _ = press(edit session, edit app, "\r")
    expect press(edit session, edit app, "t").contains("Tip:")
    for letter in (solver.shortest_win(puzzle) else panic("it can't be won")).chars {
      if letter is 'A'..='Z' {
        var screen = press(edit session, edit app, " ")
        while not screen.contains("Wave to {letter}") {
          screen = press(edit session, edit app, "\t")
        }

        _ = press(edit session, edit app, " ")
      } else {
        _ = press(edit session, edit app, "{letter}")
      }
    }

    _ = press(edit session, edit app, "v")
    for _ in 0..20 {
      expect press(edit session, edit app, "d").contains("meant for")
    }

    expect press(edit session, edit app, "v").contains("Nobody could have done it in fewer.")
  }

  expect press(edit session, edit app, "\r").contains("Every square crossed.")
}

test "any keys in any square leave a screen that fits" (square: u8, choices: List<u8>) {
  keys = [
    "w",
    "a",
    "s",
    "d",
    "d",
    "d",
    " ",
    " ",
    " ",
    ".",
    "\t",
    "\r",
    "e",
    "t",
    "?",
    "b",
    "u",
    "r",
    "v",
    escape,
  ]
  var app = App.new(), session = ui.Session.new((80, 24))
  _ = press(edit session, edit app, "s".repeat(square % levels.all.size) + "\r")
  for choice in choices.first_items(60) {
    _ = press(edit session, edit app, keys[choice % keys.size])
  }
}

test "a terminal of any size can be drawn on, and takes q" (columns: u8, rows: u8) {
  var app = App.new(), session = ui.Session.new((Int(columns), Int(rows)))
  session.send_keys("\r")
  expect render(edit session, edit app).contains("Make Ada wave") == (columns >= 80 and rows >= 24)
  session.send_keys("q")
  _ = render(edit session, edit app)
  expect session.has_quit()
}

test "the one that a wave would be meant for is in brackets" {
  expect screen_after("w ").contains("[A←]") and screen_after("w d").contains("[B↑]")
}

test "the gate says why it won't do yet" {
  expect screen_after("d".repeat(12)).contains("You can't leave yet.")
}

test "a terminal that's too small says so, and only takes q" {
  var app = App.new(), session = ui.Session.new((60, 20))
  expect press(edit session, edit app, "\rdd").contains("at least 80 by 24")
  session.resize((80, 24))
  expect render(edit session, edit app) == screen_from_menu("")

  session.resize((60, 20))
  _ = press(edit session, edit app, "q")
  expect session.has_quit()
}

// Checks every mark on the board against the rules. `shown` has the waves that it should show, and
// `viewer` is the person whose eyes the player is looking through.
fn check_board(screen: Str, square: Square, shown: [Wave], viewer: Id?) {
  (ground, people) = (square.level.ground, square.people)
  drawn = helpers.pictures(screen, margin: 1)
  for id, somebody in people {
    picture = drawn[somebody.at.index()]
    if id == you {
      expect picture[5] == '@'
    } else {
      expect "{picture[5]}{picture[6]}"
        == "{square.level.cast[id].initial()}{somebody.facing.arrow}"
    }

    expect (picture.has('/') or picture.has('\\')) == shown.any(wave => wave.by == id)
    expect picture.has('?') == shown.any(wave => square.choice(id) == some(wave.by))
  }

  for cell in grid.cells {
    if ground.tile(cell) is not :paving or people.any(other => other.at == cell) { continue }
    is_covered = shown.any(wave => {
      from = people[wave.by].at
      sight.is_aimed_at(from, people[wave.meant_for].at, cell)
        and sight.is_clear(ground, from, cell)
    })

    expected = if viewer is some(id) {
      if sight.can_see(ground, people[id], cell) { '+' } else { '.' }
    } else if square.bore_near(cell) is not none {
      '!'
    } else if is_covered {
      ':'
    } else {
      '.'
    }

    // The dotted line to whom a wave is meant for goes over the shading.
    mark = drawn[cell.index()][5]
    if mark != '•' { expect (cell, mark) == (cell, expected) }
  }
}

fn check_screen(screen: Str, app: App) {
  now = app.attempt.now
  match app.mode {
    :choosing(_) => {}
    :walking => check_board(screen, now, now.in_air(), none)
    :looking(id) => check_board(screen, now, now.in_air(), id)
    :aiming(id) => {
      var waved = copy now
      expect waved.play(:wave(id))
      check_board(screen, waved, [Wave { by: you, meant_for: id }], none)
    }
    :replaying(replay) => {
      Scene { square, wave, .. } = replay.scene()
      check_board(screen, square, [wave], none)
      drawn = helpers.pictures(screen, margin: 1)
      expect cells_with('[', drawn) == [square.people[wave.meant_for].at]
    }
  }
}

test "the board's marks are true in any square, while walking, looking, aiming and replaying" (
  seed: u64,
) {
  var rng = random.new(seed), app = App.new(), session = ui.Session.new((80, 24))
  _ = press(edit session, edit app, "s".repeat(rng.below(levels.all.size)) + "\r")
  for (count, choices) in [
    (12, "wsddde"),
    (1, " "),
    (3, "\t\t "),
    (8, "  wasde"),
    (1, "v"),
    (6, "d"),
  ] {
    for _ in 0..count {
      screen = press(edit session, edit app, "{Char(choices[rng.below(choices.size)])}")
      check_screen(screen, app)
    }
  }
}

test "nothing but a step or a wait moves a chain on" (choices: List<u8>) {
  var app = App.new(), session = ui.Session.new((80, 24))
  _ = press(edit session, edit app, "\rww  ")
  waved = copy app.attempt
  for choice in choices.first_items(30) {
    // A replay has its own uses for Space and the arrows.
    keys = if app.mode is :replaying(_) { " adetv?b\t\r\x1b" } else { "etv?b\t\r\x1b" }
    _ = press(edit session, edit app, "{Char(keys[choice % keys.size])}")
    session.advance(3s)
    _ = render(edit session, edit app)
    expect app.attempt == waved
  }
}

test "Esc stops looking, and Backspace undoes" {
  expect screen_after("ww  e{escape}") == screen_after("ww  ")
  expect screen_after("ww  d\x7f") == screen_after("ww  ")
}

test "e says whose eyes it looks through" {
  expect screen_after("e").contains("Ada can see") and screen_after("ee").contains("Bruno can see")
}

test "the gate isn't ticked off until the square is won" {
  expect screen_after("d".repeat(12)).contains("· Leave by the gate")
  expect screen_after(win_in_par).contains("✓ Leave by the gate")
}

test "a square that's been won starts afresh from the menu" {
  var app = App.new(), session = ui.Session.new((80, 24))
  _ = press(edit session, edit app, "\r{win_in_par}{escape}")
  expect press(edit session, edit app, "\r") == screen_after("")
}

test "a replay that's paused or stepped by hand stays put, and goes on from there" {
  var app = App.new(), session = ui.Session.new((80, 24))
  _ = press(edit session, edit app, "\rww  ddv")
  session.advance(2500ms)
  expect render(edit session, edit app).contains("Wave 2 of 3")
  _ = press(edit session, edit app, each(" ", "\x1b[C\x1b[D", "\x1b[D\x1b[C"))
  session.advance(10s)
  expect render(edit session, edit app).contains("Wave 2 of 3")

  expect press(edit session, edit app, " ").contains("Wave 2 of 3")
  session.advance(2500ms)
  expect render(edit session, edit app).contains("Wave 3 of 3")
}

test "the replay's list picks out the wave that's shown, on any page" {
  var app = App.new(), session = ui.Session.new((80, 24))

  // Market Day's tip leads to more waves than fit on a page.
  _ = press(edit session, edit app, "\x1b[A\rddsd ")
  while app.mode is not :aiming(6) { _ = press(edit session, edit app, "\t") }
  _ = press(edit session, edit app, " ddsddddwdddv")
  square = copy app.attempt.now
  waves = square.chain?.waves else []
  expect waves.size > board.rows
  for wave in waves {
    frame = session.render((edit provider) => with ui.View = edit provider { show(edit app) })
    (by, meant_for) = (square.level.cast[wave.by].name, square.level.cast[wave.meant_for].name)
    expect ui.highlighted_text(frame).lines()[0].trim() == "{by} → {meant_for}"
    session.send_keys("d")
  }
}

test "with nobody in sight, Space says so and keeps the wave" {
  behind_the_tree = "ssss\rwwd"  // In The Bench.
  expect screen_from_menu("{behind_the_tree} ").contains("There's nobody in sight to wave to")
  expect screen_from_menu("{behind_the_tree}  a") == screen_from_menu("{behind_the_tree}a")
}

// The game after a script has been played in a fresh square.
fn app_after(title: Str, script: Str) -> App {
  id = levels.all.find_where(puzzle => puzzle.title == title) else panic("no such square")
  var app = App.new()
  app.enter_level(id)
  for letter in script.chars { app.play(helpers.move_for(levels.all[id], letter)) }
  app
}

// The words below the board, as one line.
fn message_on(screen: Str) -> Text {
  screen.lines()[board.rows + 2..screen_rows - 1].join(" ").words().list().join(" ")
}

// Opens the replay, returns what it says of each wave, and closes it again.
fn read_replay(edit app: App) -> List<Text> {
  var session = ui.Session.new((80, 24)), messages = List<Text>()
  for position, _ in app.attempt.now.chain?.waves else [] {
    messages.push(message_on(press(edit session, edit app, if position == 0 { "v" } else { "d" })))
  }

  _ = press(edit session, edit app, "v")
  messages
}

test "in the middle of a chain, the replay says who was about to answer" {
  var app = app_after("Good Morning", "wA")
  before_the_answers: List<Text> = [
    "Your wave was meant for Ada, who was about to take it. Bruno was about to take it by mistake.",
  ]
  expect read_replay(edit app) == before_the_answers

  app.play(:wait)
  expect read_replay(edit app) == [
    "Your wave was meant for Ada, who was right to take it. Bruno took it by mistake.",
    "Ada's wave was meant for you. Nobody took it by mistake.",
    "Bruno's wave was meant for you. Nobody took it by mistake.",
  ]

  app.undo()
  expect read_replay(edit app) == before_the_answers
}

test "a player who waits by the red ground is told that the bore was about to take the wave" {
  var app = app_after("The Bore", "dddddddwSdd.")
  told = read_replay(edit app)
  expect told[1].ends_with(". Rosa took it by mistake.")
  expect told[3]
    == "Sam's wave was meant for Rosa, who had already answered Sam. Quill was about to take it by mistake."
}

test "of two waves that were left in the air, the replay says which was about to be chosen" {
  var app = app_after("The Bore", "dddddddSdw")
  expect app.attempt.now.captor() is not none
  told = read_replay(edit app)
  expect told[1].ends_with(". Quill and Rosa took it by mistake.")
  expect told[2..] == [
    "Quill's wave was meant for Sam, who was about to take it. Nobody took it by mistake.",
    "Rosa's wave was meant for Sam, who was about to choose Quill's wave over it. Nobody took it by mistake.",
  ]
}

test "several people were about to take a wave by mistake" {
  var app = app_after("Market Day", "ddsdddwdK.")
  expect read_replay(edit app)[1]
    == "Kay's wave was meant for you. Leo and Quill were about to take it by mistake."

  app = app_after("Market Day", "ddsdddwdKwd")
  expect app.attempt.now.captor() is not none
  expect read_replay(edit app).has(
    "Jun's wave was meant for Kay, who was about to choose Leo's wave over it. Gil and Hana were about to take it by mistake."
  )
}

// Returns whom the replay's words about a wave give as taking it, in the order of the cast.
fn named_takers(
  message: Str,
  square: Square,
  wave: Wave,
  rightly: Str,
  mistakenly: Str,
) -> List<Id> {
  (meaning, some(mistakes)) = message.cut_text(". ") else panic("it isn't two sentences")
  square.ids().filter(id => if id == wave.meant_for {
    meaning.ends_with(rightly)
  } else {
    mistakes.ends_with(mistakenly) and mistakes.contains(square.level.cast[id].name)
  })
}

// Checks the replay's words about a wave against the answers that were given in the next moment.
fn check_report(message: Str, attempt: Attempt, wave: Wave) {
  now = attempt.now
  moments = attempt.past + [Frozen.of(now)]
  sent = moments.find_where(square => square.in_air().has(wave)) else panic("it was never sent")
  answers = moments.get(sent + 1)?.in_air() else []
  expect named_takers(message, now, wave, "was right to take it", "took it by mistake.")
    == answers.filter(answer => answer.meant_for == wave.by).map(answer => answer.by)

  is_in_air = now.in_air().has(wave)
  expect named_takers(message, now, wave, "was about to take it", "about to take it by mistake.")
    == if is_in_air { now.takers(wave.by) } else { [] }

  for rival, character in now.level.cast {
    if message.contains("who chose {character.name}'s wave") {
      expect answers.has(Wave { by: wave.meant_for, meant_for: rival })
    }

    if message.contains("who was about to choose {character.name}'s wave") {
      expect is_in_air and now.choice(wave.meant_for) == some(rival)
    }
  }
}

test "whenever the replay is opened, it says that a wave was taken just if it was answered" (
  seed: u64,
) {
  var rng = random.new(seed), app = app_after(levels.all[rng.below(levels.all.size)].title, "")
  var session = ui.Session.new((80, 24))
  for (count, choices) in [(14, "wsddd"), (1, " "), (3, "\t\t "), (8, "  wasdu")] {
    for _ in 0..count {
      _ = press(edit session, edit app, "{Char(choices[rng.below(choices.size)])}")
      waves = copy app.attempt.now.chain?.waves else continue
      for position, message in read_replay(edit app) {
        check_report(message, app.attempt, waves[position])
      }
    }
  }
}
