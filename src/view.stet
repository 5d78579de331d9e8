// What the screen shows.
import extra/term_ui as ui
import extra/tui { Style }
import ./app { App }
import ./board { Highlight }
import ./keys
import ./person { you }
import ./square { Square }
import ./words

const screen_columns = 80
const screen_rows = 24

// This runs again after every key or timer, so the state changes only inside a key's handler.
pub fn show(edit app: App) {
  ui.with_size((columns, rows) => {
    if columns < screen_columns or rows < screen_rows {
      ui.text("Please make the terminal at least {screen_columns} by {screen_rows}.")
    } else {
      margins = (Size((columns - screen_columns) / 2), Size((rows - screen_rows) / 2))
      ui.column(height: :fill, padding: margins, () => {
        play_screen(app)
        ui.key_help()
      })
    }
  })

  keys.handle(edit app)
}

fn play_screen(app: App) {
  square = app.preview()
  ui.row(height: :fixed(board.rows + 2), () => {
    board_panel(
      square.level.title,
      square,
      if app.mode is :looking(id) { :view_of(id) } else { :waves },
    )
    ui.panel("Steps: {square.steps}", width: :fill, padding: (1, 0), () => {
      goal_list(app.attempt.now)
      ui.label("")
      cast_list(square)
    })
  })

  ui.column(height: :fill, padding: (1, 0), () => ui.text(message(app, square)))
}

fn message(app: App, square: Square) -> Text {
  match app.mode {
    :walking => app.notice else words.narration(square)
    :aiming(id) => words.aim(square, id)
    :looking(id) => "{words.name(square, id)} can see a wave from anywhere that's marked +."
  }
}

fn board_panel(title: Str, square: Square, highlight: Highlight) {
  ui.panel(title, width: :fixed(board.columns + 2), () => {
    ui.canvas((edit frame) => board.draw(edit frame, square, highlight))
  })
}

fn goal_list(square: Square) {
  goal_line("Wave once", square.chain is not none)
  for goal in square.level.goals {
    goal_line(words.goal(square, goal), square.achieved.has(goal))
  }

  goal_line("Leave by the gate", square.is_won())
}

fn goal_line(text: Str, is_done: Bool) {
  if is_done { ui.label("✓ {text}", style: Style { color: :green }) } else { ui.label("· {text}") }
}

fn cast_list(square: Square) {
  for id, character in square.level.cast {
    if id == you { continue }
    ui.row(gap: 1, () => {
      ui.label(" {character.initial()} ", style: board.badge_style(id))
      ui.label(character.name)
    })
  }
}
