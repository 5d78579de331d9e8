// What the screen shows.
import extra/term_ui as ui
import extra/tui { Style }
import ./app { App, Mode }
import ./board { Highlight }
import ./chain { Wave }
import ./grid { Cell }
import ./keys
import ./menu
import ./person { you }
import ./replay { Replay }
import ./square { Square }
import ./words

const screen_columns = 80
const screen_rows = 24

// This runs again after every key or timer, so the state changes only inside a key's handler.
pub fn show(edit app: App) {
  ui.with_size((columns, rows) => {
    if columns < screen_columns or rows < screen_rows {
      ui.text("Please make the terminal at least {screen_columns} by {screen_rows}.")
      keys.handle_too_small()
    } else {
      margins = (Size((columns - screen_columns) / 2), Size((rows - screen_rows) / 2))
      ui.column(height: :fill, padding: margins, () => {
        screen_for(app, app.mode)
        ui.key_help()
      })

      if app.mode is :asking_to_quit(_) { quit_question(edit app) } else { keys.handle(edit app) }
    }
  })
}

fn quit_question(edit app: App) {
  ui.dialog("quit", "", () => {
    ui.label("Nothing is saved. Quit? Press y or n.", align: :center)
    keys.handle_question(edit app)
  })
}

fn screen_for(app: App, mode: Mode) {
  now = app.attempt.now
  match mode {
    :choosing(id) => menu.show(app, id)
    :walking(none) => play_screen(app, now, :waves, words.narration(now, app.hints.has_helped))
    :walking(some(notice)) => play_screen(app, now, :waves, words.notice(now, notice))
    :aiming(id) => {
      (preview, wave) = (app.preview(id), Wave { by: you, meant_for: id })
      play_screen(app, preview, :meaning_of(wave), words.aim(preview, id))
    }
    :looking(id) => play_screen(app, now, :view_of(id), words.view(now, id))
    :reading_tip => play_screen(app, now, :waves, words.tip(now))
    :replaying(replay) => replay_screen(replay)
    :asking_to_quit(over) => screen_for(app, over)
  }
}

// `on_board` is the square to draw. The panel and the hint are always about the square as it is.
fn play_screen(app: App, on_board: Square, highlight: Highlight, message: Str) {
  (square, advice) = (app.attempt.now, app.advice())
  board_screen(
    square.level.title,
    on_board,
    highlight,
    advice?.mark(),
    message,
    "Steps: {square.steps} (par {square.level.par})",
    () => {
      goal_list(square)
      ui.label("")
      cast_list(square)
    },
  )

  if advice is some(given) {
    line = words.hint(square, given)
    ui.column(padding: (1, 0), () => ui.label(line, style: Style { bold: true }))
  }
}

fn replay_screen(replay: Replay) {
  scene = replay.scene()
  title = "Wave {replay.position + 1} of {replay.scenes.size}"
  message = words.reveal_wave(scene)
  board_screen(
    "Replay",
    scene.square,
    :meaning_of(scene.wave),
    none,
    message,
    title,
    () => wave_list(replay),
  )
}

// The board, with a panel to its right and a message below.
fn board_screen(
  title: Str,
  square: Square,
  highlight: Highlight,
  mark: Cell?,
  message: Str,
  side_title: Str,
  side: fn(),
) {
  ui.row(height: :fixed(board.rows + 2), () => {
    ui.panel(title, width: :fixed(board.columns + 2), () => {
      ui.canvas((edit frame) => board.draw(edit frame, square, highlight, mark))
    })

    ui.panel(side_title, width: :fill, padding: (1, 0), side)
  })

  ui.column(height: :fill, padding: (1, 0), () => ui.text(message))
}

// Shows the page of waves that has the current one.
fn wave_list(replay: Replay) {
  first = replay.position - replay.position % board.rows
  for position in first..min(first + board.rows, replay.scenes.size) {
    scene = replay.scenes[position]
    line =
      "{words.name(scene.square, scene.wave.by)} → {words.name(scene.square, scene.wave.meant_for)}"
    ui.label(line, style: Style { reverse: position == replay.position })
  }
}

fn goal_list(square: Square) {
  goal_line("Wave once", square.chain is not none)
  for goal in square.level.goals {
    goal_line(words.goal(square, goal), square.achieved.has(goal))
  }

  goal_line("Leave by the gate", square.is_won())
}

fn goal_line(text: Str, is_done: Bool) {
  if is_done { ui.label("✓ {text}", style: Style { color: :green }) } else { ui.label("· {text}") }
}

fn cast_list(square: Square) {
  for id, character in square.level.cast {
    if id == you { continue }
    ui.row(gap: 1, () => {
      ui.label(" {character.initial()} ", style: board.badge_style(id))
      ui.label(character.name)
      ui.label(character.role.label, style: Style { dim: true })
    })
  }
}
