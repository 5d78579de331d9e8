// What the screen shows.
import extra/term_ui as ui
import extra/tui { Style }
import ./app { App }
import ./board { Highlight }
import ./chain { Wave }
import ./grid { Cell }
import ./keys
import ./menu
import ./person { you }
import ./replay { Replay }
import ./square { Square }
import ./words

const screen_columns = 80
const screen_rows = 24

// This runs again after every key or timer, so the state changes only inside a key's handler.
pub fn show(edit app: App) {
  ui.with_size((columns, rows) => {
    if columns < screen_columns or rows < screen_rows {
      ui.text("Please make the terminal at least {screen_columns} by {screen_rows}.")
      keys.handle_too_small()
    } else {
      margins = (Size((columns - screen_columns) / 2), Size((rows - screen_rows) / 2))
      ui.column(height: :fill, padding: margins, () => {
        match app.mode {
          :choosing(id) => menu.show(app, id)
          :walking => play_screen(app, :waves, walking_message(app))
          :aiming(id) => play_screen(
            app,
            :meaning_of(Wave { by: you, meant_for: id }),
            words.aim(app.preview(), id),
          )
          :looking(id) => play_screen(app, :view_of(id), words.view(app.attempt.now, id))
          :replaying(replay) => replay_screen(replay)
        }

        ui.key_help()
      })

      if app.is_asking_to_quit { quit_question(edit app) } else { keys.handle(edit app) }
    }
  })
}

fn quit_question(edit app: App) {
  ui.dialog("quit", "", () => {
    ui.label("Nothing is saved. Quit? Press y or n.", align: :center)
    keys.handle_question(edit app)
  })
}

fn walking_message(app: App) -> Text {
  match app.notice {
    some(:tip) => "Tip: {app.attempt.now.level.tip}"
    some(:nobody_in_sight) => "There's nobody in sight to wave to from here."
    some(:would_collar(bore)) => "{words.name(app.attempt.now, bore)} would collar you there."
    none => words.narration(app.attempt.now, app.hints.has_helped)
  }
}

fn play_screen(app: App, highlight: Highlight, message: Str) {
  (square, advice) = (app.attempt.now, app.advice())
  board_screen(
    square.level.title,
    app.preview(),
    highlight,
    advice?.mark(),
    message,
    "Steps: {square.steps} (par {square.level.par})",
    () => {
      goal_list(square)
      ui.label("")
      cast_list(square)
    },
  )

  if advice is some(given) {
    line = words.hint(square, given)
    ui.column(padding: (1, 0), () => ui.label(line, style: Style { bold: true }))
  }
}

fn replay_screen(replay: Replay) {
  scene = replay.scene()
  title = "Wave {replay.position + 1} of {replay.scenes.size}"
  message = words.reveal_wave(scene)
  board_screen(
    "Replay",
    scene.square,
    :meaning_of(scene.wave),
    none,
    message,
    title,
    () => wave_list(replay),
  )
}

// The board, with a panel to its right and a message below.
fn board_screen(
  title: Str,
  square: Square,
  highlight: Highlight,
  mark: Cell?,
  message: Str,
  side_title: Str,
  side: fn(),
) {
  ui.row(height: :fixed(board.rows + 2), () => {
    ui.panel(title, width: :fixed(board.columns + 2), () => {
      ui.canvas((edit frame) => board.draw(edit frame, square, highlight, mark))
    })

    ui.panel(side_title, width: :fill, padding: (1, 0), side)
  })

  ui.column(height: :fill, padding: (1, 0), () => ui.text(message))
}

// Shows the page of waves that has the current one.
fn wave_list(replay: Replay) {
  first = replay.position - replay.position % board.rows
  for position in first..min(first + board.rows, replay.scenes.size) {
    scene = replay.scenes[position]
    line =
      "{words.name(scene.square, scene.wave.by)} → {words.name(scene.square, scene.wave.meant_for)}"
    ui.label(line, style: Style { reverse: position == replay.position })
  }
}

fn goal_list(square: Square) {
  goal_line("Wave once", square.chain is not none)
  for goal in square.level.goals {
    goal_line(words.goal(square, goal), square.achieved.has(goal))
  }

  goal_line("Leave by the gate", square.is_won())
}

fn goal_line(text: Str, is_done: Bool) {
  if is_done { ui.label("✓ {text}", style: Style { color: :green }) } else { ui.label("· {text}") }
}

fn cast_list(square: Square) {
  for id, character in square.level.cast {
    if id == you { continue }
    ui.row(gap: 1, () => {
      ui.label(" {character.initial()} ", style: board.badge_style(id))
      ui.label(character.name)
      ui.label(character.role.label, style: Style { dim: true })
    })
  }
}
