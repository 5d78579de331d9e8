// Lets a test play the game through its keys, and read it back from a screen of 80 by 24.
import extra/term_ui as ui
import ./app { App }
import ./board
import ./helpers
import ./levels
import ./person { Id }
import ./view

pub const escape = "\x1b"
pub const message_row = board.rows + 2
const hint_row = 22

pub type Game { pub readonly app: App, session: ui.Session, pub readonly screen: Text = "" }

// A fresh game, with this square open.
pub fn Game.new(title: Str) -> Game {
  id = levels.all.find_where(puzzle => puzzle.title == title) else panic("no such square")
  var game = Game { app: App.new(), session: ui.Session.new((80, 24)) }
  game.press("s".repeat(id) + "\r")
  game
}

pub fn Game.press(edit self, keys: Str) {
  for key in keys.chars {
    @session.send_keys("{key}")
    @draw()
  }
}

pub fn Game.let_pass(edit self, time: Duration) {
  @session.advance(time)
  @draw()
}

pub fn Game.resize(edit self, columns: Int, rows: Int) {
  @session.resize((columns, rows))
  @draw()
}

fn Game.draw(edit self) {
  edit app = @app
  frame = @session.render((edit provider) => with ui.View = edit provider { view.show(edit app) })
  @screen = frame.text()
  expect not @screen.contains("…")  // That's how the widgets show that some text didn't fit.
}

// Types the keys for a script's moves, which all have to be made. To try one that may be refused,
// `press` its key.
pub fn Game.play(edit self, script: Str) {
  for letter in script.chars {
    made = @app.attempt.past.size
    if helpers.move_for(@app.attempt.now.level, letter) is :wave(id) {
      @aim_at(id)
      @press(" ")
    } else {
      @press("{letter}")
    }

    if @app.attempt.past.size != made + 1 { panic("a {letter} of {script} was refused") }
  }
}

fn Game.aim_at(edit self, id: Id) {
  expect @app.attempt.now.can_wave_to(id)
  @press(" ")
  while @app.mode != :aiming(id) { @press("\t") }
}

pub fn Game.has_quit(self) -> Bool { @session.has_quit() }

pub fn Game.row(self, row: Size) -> Text { @screen.lines()[row].trim() }

pub fn Game.hint(self) -> Text { @row(hint_row) }

pub fn Game.message(self) -> Text {
  @screen.lines()[message_row..hint_row].join(" ").words().list().join(" ")
}
