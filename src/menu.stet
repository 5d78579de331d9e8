// The first screen, which explains the game and lists its squares.
import extra/term_ui as ui
import extra/tui { Style }
import ./app { App, LevelId }
import ./board
import ./levels

// Each person is an id, for its color, and the two rows of a picture.
const banner = [
  (2, "   o?      ", "   B→   :   :"),
  (0, "  o/   ", "  @    :   :   :"),
  (1, "  \\o", "   A←"),
]

const rules = """
  Walk into position with the arrow keys, and wave. You only get to wave once.

  Everybody who sees a wave coming their way thinks it's for them. They turn and wave back, which may catch somebody behind the first waver. The chain moves on each time you step or wait.

  People see ahead and to the sides, but not through trees or walls. They answer the nearest wave, and never the same person twice.

  Do what the square asks, and leave by the gate.
  """

pub fn show(app: App, selected: LevelId) {
  ui.row(height: :fill, () => {
    ui.panel("Was That for Me", width: :fixed(board.columns + 2), gap: 1, padding: (1, 0), () => {
      ui.row(
        padding: (7, 1),
        () => for (id, top, bottom) in banner {
          ui.text("{top}\n{bottom}", style: board.badge_style(id), width: :fit)
        },
      )
      ui.text(rules)
    })

    ui.panel("Squares", width: :fill, padding: (1, 1), () => level_list(app, selected))
  })
}

fn level_list(app: App, selected: LevelId) {
  for id, level in levels.all {
    mark = app.awards.get(id)?.symbol else " "
    ui.label("{mark} {level.title}", style: Style { reverse: id == selected })
  }

  ui.spacer()
  if app.awards.size == levels.all.size {
    ui.text("Every square crossed. Yes, that was for you.", style: Style {
      color: :green,
      bold: true,
    })

    ui.label("")
  }

  ui.label("✓ crossed  ★ in par", style: Style { dim: true })
}
