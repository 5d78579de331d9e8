// What the screen shows, and what each key does.
import extra/term_ui as ui
import ./app { App }
import ./board
import ./grid { Direction }

// This runs again after every key or timer, so the state changes only inside a key's handler.
pub fn show(edit app: App) {
  ui.panel(app.square.level.title, width: :fit, () => {
    ui.canvas(width: :fixed(board.columns), height: :fixed(board.rows), (edit frame) => {
      board.draw(
        edit frame,
        app.square,
        if app.mode is :looking(id) { :view_of(id) } else { :nothing },
      )
    })
  })

  ui.text(if app.square.is_won() { "You're across!" } else { app.square.level.story })

  if pressed_direction() is some(direction) { app.walk(direction) }
  if ui.is_pressed(:char('e'), help: "eyes") { app.look() }
  if ui.is_pressed(:char('q'), help: "quit") { ui.quit() }
  ui.key_help()
}

// The arrows, WASD and HJKL all work.
fn pressed_direction() -> Direction? {
  if ui.is_pressed(:up) or is_typed("wk") { return :north }
  if ui.is_pressed(:down) or is_typed("sj") { return :south }
  if ui.is_pressed(:left) or is_typed("ah") { return :west }
  if ui.is_pressed(:right) or is_typed("dl") { return :east }
  none
}

// Returns true when any of these characters is typed.
fn is_typed(characters: Str) -> Bool {
  characters.char_list().any(character => ui.is_pressed(:char(character)))
}
