// What each key does. A key that's given `help` is listed on the bottom row, which is full
// once the player has waved.
import extra/term_ui as ui
import ./app { App, LevelId }
import ./grid { Heading }
import ./neighbor { Neighbor }
import ./person { Id }

// How long the replay shows each wave.
const scene_time = 2500ms

// The keys of a game that's on the screen.
pub fn handle(edit app: App) {
  match app.mode {
    :choosing(id) => handle_menu(edit app, id)
    :walking(_) | :looking(_) | :reading_tip => handle_square(edit app)
    :aiming(target) => handle_aiming(edit app, target)
    :replaying(replay) => handle_replay(edit app, replay.is_playing)
    :asking_to_quit(_) => return  // The question takes its keys from inside its own box.
  }

  // The hint that asks for this key says so, which leaves room on the bottom row.
  if is_typed("b") { app.back_up() }
  if ui.is_pressed(:char('q'), help: "quit") and app.try_to_quit() { ui.quit() }
}

pub fn handle_question(edit app: App) {
  if ui.is_pressed(:char('y'), help: "quit") { ui.quit() }
  if ui.is_pressed(:char('n'), help: "stay") or ui.is_pressed(:escape) { app.decline_to_quit() }
}

// A player who can't see the square shouldn't be able to move in it, and couldn't read a question.
pub fn handle_too_small() {
  if is_typed("q") { ui.quit() }
}

fn handle_menu(edit app: App, id: LevelId) {
  if pressed_neighbor() is some(to) { app.move_selection(to) }
  if ui.is_pressed(:enter, help: "play") or is_typed(" ") { app.enter_level(id) }
}

fn handle_square(edit app: App) {
  if app.attempt.now.is_won() {
    if ui.is_pressed(:enter, help: "go on") { app.next_level() }
  } else {
    if not app.attempt.now.is_over() { handle_walking(edit app) }
    if ui.is_pressed(:char('?'), help: "hint") { app.ask_for_hint() }
  }

  if app.attempt.now.chain is not none and ui.is_pressed(:char('v'), help: "replay") {
    app.start_replay()
  }

  if ui.is_pressed(:char('u'), help: "undo") or is_backspace() { app.undo() }
  if ui.is_pressed(:char('r'), help: "reset") { app.restart() }
  if app.mode is :looking(_) {
    if ui.is_pressed(:escape, help: "back") { app.back_to_square() }
  } else if ui.is_pressed(:escape, help: "menu") {
    app.open_menu()
  }
}

fn handle_walking(edit app: App) {
  if pressed_direction() is some(direction) { app.play(:walk(direction)) }
  if app.attempt.now.chain is none {
    if ui.is_pressed(:char(' '), help: "wave") { app.start_aiming() }
    if ui.is_pressed(:char('.'), help: "wait") { app.play(:wait) }
  } else if ui.is_pressed(:char(' '), help: "wait") or is_typed(".") {
    app.play(:wait)
  }

  if ui.is_pressed(:char('e'), help: "see") { app.look() }
  if ui.is_pressed(:char('t'), help: "tip") { app.show_tip() }
}

fn handle_aiming(edit app: App, target: Id) {
  if ui.is_pressed(:char(' '), help: "wave") or ui.is_pressed(:enter) { app.play(:wave(target)) }
  if ui.is_pressed(:tab, help: "somebody else") { app.move_aim(:next) }
  if pressed_neighbor() is some(to) { app.move_aim(to) }
  if ui.is_pressed(:escape, help: "not yet") { app.back_to_square() }
}

fn handle_replay(edit app: App, is_playing: Bool) {
  if is_playing and ui.every("replay", scene_time) {
    app.edit_replay((edit replay) => replay.tick())
  }

  if ui.is_pressed(:char(' '), help: if is_playing { "pause" } else { "play" }) {
    app.edit_replay((edit replay) => replay.toggle())
  }

  if pressed_neighbor(left_help: "earlier", right_help: "later") is some(to) {
    app.edit_replay((edit replay) => replay.step(to))
  }

  if ui.is_pressed(:escape, help: "back") or is_typed("v") { app.back_to_square() }
}

// The arrows, WASD and HJKL all work.
fn pressed_direction(left_help: Str = "", right_help: Str = "") -> Heading? {
  if ui.is_pressed(:up) or is_typed("wk") { return :north }
  if ui.is_pressed(:down) or is_typed("sj") { return :south }
  if ui.is_pressed(:left, help: left_help) or is_typed("ah") { return :west }
  if ui.is_pressed(:right, help: right_help) or is_typed("dl") { return :east }
  none
}

// In a list, right and down go forward.
fn pressed_neighbor(left_help: Str = "", right_help: Str = "") -> Neighbor? {
  direction = try pressed_direction(left_help, right_help)
  if direction is :east | :south { :next } else { :previous }
}

// Some terminals send Backspace as Ctrl-H.
fn is_backspace() -> Bool {
  ui.is_pressed(:backspace) or ui.is_pressed(:char('h'), mods: :ctrl)
}

// Returns true when any of these characters is typed.
fn is_typed(characters: Str) -> Bool {
  characters.char_list().any(character => ui.is_pressed(:char(character)))
}
