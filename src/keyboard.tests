// Lets a test play the game through its keys, and read it back from the screen.
import random
import extra/term_ui as ui
import extra/tui { Frame }
import ./app { App }
import ./board
import ./helpers
import ./levels
import ./person { Id }
import ./view

pub const escape = "\x1b"
pub const up = "\x1b[A"
pub const down = "\x1b[B"
pub const right = "\x1b[C"
pub const left = "\x1b[D"

pub const message_row = board.rows + 2
const hint_row = 22

// A terminal that's any narrower may have no room even to ask for a larger one.
const narrowest_that_fits = 43

pub type Game {
  pub readonly app: App,
  session: ui.Session,
  frame: Frame,
  pub readonly screen: Text = "",
}

// A fresh game, as it starts.
pub fn Game.at_menu(columns: Int = 80, rows: Int = 24) -> Game {
  size = (columns, rows)
  var game = Game { app: App.new(), session: ui.Session.new(size), frame: Frame.new(size) }
  game.draw()
  game
}

// A fresh game, with this square open.
pub fn Game.new(title: Str) -> Game {
  id = levels.all.find_where(puzzle => puzzle.title == title) else panic("no such square")
  var game = Game.at_menu()
  game.press("s".repeat(id) + "\r")
  game
}

// Returns the screen after these keys are pressed in Good Morning.
pub fn screen_after(keys: Str) -> Text { screen_from_menu("\r{keys}") }

pub fn screen_from_menu(keys: Str) -> Text {
  var game = Game.at_menu()
  game.press(keys)
  game.screen
}

// Presses the keys one by one, and draws the screen after each.
pub fn Game.press(edit self, keys: Str) {
  var rest = keys
  while not rest.is_empty() {
    size = if rest.starts_with("{escape}[") { up.size } else { 1 }
    @press_at_once(rest[..size])
    rest = rest[size..]
  }
}

// The keys arrive together, as when they're pasted or held down.
pub fn Game.press_at_once(edit self, keys: Str) {
  @session.send_keys(keys)
  @draw()
}

// Returns one of these keys, for random play.
pub fn any_of(edit rng: random.Rng, keys: Str) -> Text { "{Char(keys[rng.below(keys.size)])}" }

pub fn Game.let_pass(edit self, time: Duration) {
  @session.advance(time)
  @draw()
}

pub fn Game.resize(edit self, columns: Int, rows: Int) {
  @session.resize((columns, rows))
  @draw()
}

fn Game.draw(edit self) {
  edit app = @app
  @frame = @session.render((edit provider) => with ui.View = edit provider { view.show(edit app) })
  @screen = @frame.text()

  // An ellipsis is how the widgets show that some text didn't fit.
  if @frame.columns >= narrowest_that_fits { expect not @screen.contains("…") }
}

// Types the keys for a script's moves, which all have to be made. To try one that may be refused,
// `press` its key.
pub fn Game.play(edit self, script: Str) {
  for letter in script.chars {
    made = @app.attempt.past.size
    if helpers.move_for(@app.attempt.now.level, letter) is :wave(id) {
      @aim_at(id)
      @press(" ")
    } else {
      @press("{letter}")
    }

    if @app.attempt.past.size != made + 1 { panic("a {letter} of {script} was refused") }
  }
}

fn Game.aim_at(edit self, id: Id) {
  expect @app.attempt.now.can_wave_to(id)
  @press(" ")
  while @app.mode != :aiming(id) { @press("\t") }
  expect @message().starts_with("Wave to {@app.attempt.now.level.cast[id].name}?")
}

pub fn Game.has_quit(self) -> Bool { @session.has_quit() }

// The text that's picked out in reverse video.
pub fn Game.highlighted(self) -> Text { ui.highlighted_text(@frame) }

pub fn Game.row(self, row: Size) -> Text { @screen.lines()[row].trim() }

pub fn Game.hint(self) -> Text { @row(hint_row) }

pub fn Game.message(self) -> Text {
  @screen.lines()[message_row..hint_row].join(" ").words().list().join(" ")
}
