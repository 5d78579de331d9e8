import random
import ./app { App }
import ./helpers { after, at, cast, level_with, two_answers }
import ./keyboard { Game, any_of, screen_after }
import ./level { Level }
import ./levels
import ./replay { Scene }

fn cells_with(mark: Char, square: Square, highlight: Highlight) -> List<Cell> {
  var frame = Frame.new((columns, rows))
  draw(edit frame, square, highlight, mark: none)
  helpers.cells_with(mark, helpers.pictures(frame.text(), margin: 0))
}

test "in a replay, only those who took the wave that's shown have a question mark" {
  square = after(two_answers(), "B.")
  (a, c) = (square.people[1].at, square.people[3].at)
  expect cells_with('?', square, :meaning_of(Wave { by: 2, meant_for: you })) == [c]
  expect cells_with('?', square, :meaning_of(Wave { by: 4, meant_for: you })) == [a]
  expect cells_with('?', square, :waves) == [a, c]
}

test "in a replay, only the one whose wave is shown has an arm up" {
  square = after(two_answers(), "B.")
  (b, d) = (square.people[2].at, square.people[4].at)
  expect cells_with('\\', square, :meaning_of(Wave { by: 2, meant_for: you })) == [b]
  expect cells_with('\\', square, :meaning_of(Wave { by: 4, meant_for: you })) == [d]
  expect cells_with('\\', square, :waves) == [b, d]
  expect cells_with('/', after(two_answers(), "B"), :waves) == [square.people[you].at]
}

fn behind_a(scenery: Str) -> Level {
  level_with("@ . A . {scenery} . . . . . . . >", [cast("A", :bystander, :west)])
}

test "a wave isn't drawn on ground that a tree or a wall hides from the waver" {
  highlight = each(Highlight.waves, Highlight.meaning_of(Wave { by: you, meant_for: 1 }))
  hidden = cells_with(':', after(behind_a(each("%", "#")), "A"), highlight)
  expect hidden.filter(cell => cell.y == 0 and cell.x > 2) == [at(3, 0)]
  expect hidden.filter(cell => cell.y == 1) == [at(3, 1), at(4, 1), at(5, 1), at(6, 1), at(7, 1)]

  open = cells_with(':', after(behind_a(each("*", "~")), "A"), highlight)
  expect open.has(at(5, 0)) and open.has(at(11, 0)) and open.has(at(8, 1))
}

test "the view that's shaded is the chosen person's, and stops at a tree" {
  square = Square(level_with(". % . A . . . . @ . . . >", [cast("A", :bystander, :west)]))
  in_view = cells_with('+', square, :view_of(1))
  expect in_view.filter(cell => cell.y == 0) == [at(2, 0)]
  expect in_view.filter(cell => cell.y == 7) == [at(0, 7), at(1, 7), at(2, 7), at(3, 7)]
}

test "the dotted line runs from the waver to the one that they meant" {
  level =
    level_with("@ . . . . . . . . . . . > {". ".repeat(29)} A", [cast("A", :bystander, :west)])
  dotted = cells_with('•', after(level, "A"), :meaning_of(Wave { by: you, meant_for: 1 }))
  expect dotted.has(at(1, 1)) and dotted.has(at(2, 2))
  expect dotted.all(cell => (cell.x - cell.y).abs() <= 1 and cell.x <= 3 and cell.y <= 3)
}

test "a bore's digit counts the steps until he looks back" {
  level = level_with("@ . . . . . B . . . . . >", [cast("B", :bore, :south)])
  (digit, script) = each(('4', "B."), ('3', "B.."), ('2', "B..."), ('1', "B...."))
  expect cells_with(digit, after(level, script), :waves) == [at(6, 0)]
}

test "two people have hearts once they've noticed each other" {
  level = level_with("B . @ . . . A . . . . . >", [
    cast("A", :old_friend, :west),
    cast("B", :old_friend, :east),
  ])
  expect cells_with('♥', after(level, "A.."), :waves).is_empty()
  expect cells_with('♥', after(level, "A..."), :waves) == [at(0, 0), at(6, 0)]
}

test "the red ground is drawn red, even in the gateway, where there's no mark for it" {
  square = Square(level_with("@ . . . . . . . . B . . >", [cast("B", :bore, :east)]))
  red = 52  // Dark red, among a terminal's 256 colors.
  expect grid.cells.filter(cell => sprite_at(square, cell, :waves).background == red)
    == [at(10, 0), at(11, 0), at(12, 0), at(10, 1), at(11, 1), at(12, 1), at(11, 2)]
}

test "the shading shows behind somebody who is in view, or in a wave" {
  level = level_with("@ . A . B . . . . . . . >", [
    cast("A", :bystander, :east),
    cast("B", :bystander, :east),
  ])
  (b, plain) = (at(4, 0), sprite(:paving).background)
  expect Shade.all.all(shade => shade.background != plain)
  expect sprite_at(Square(level), b, :waves).background == plain
  expect sprite_at(Square(level), b, :view_of(1)).background == Shade.in_view.background
  expect sprite_at(after(level, "A"), b, :waves).background == Shade.in_wave.background
}

test "a hint's mark shows in its cell alone, and hides no part of anybody" {
  level = level_with("A . _ @ . . B . . . . . >", [
    cast("A", :bystander, :east),
    cast("B", :bystander, :west),
  ])
  (script, highlight) = each(
    ("", Highlight.waves),
    ("A", Highlight.meaning_of(Wave { by: you, meant_for: 1 })),
    ("B", Highlight.meaning_of(Wave { by: you, meant_for: 2 })),
  )
  (square, mark) = (after(level, script), at(each(0..grid.width), 0))
  var plain = Frame.new((columns, rows)), marked = Frame.new((columns, rows))
  draw(edit plain, square, highlight, mark: none)
  draw(edit marked, square, highlight, mark)
  (before, now) = (helpers.pictures(plain.text(), 0), helpers.pictures(marked.text(), 0))
  expect helpers.cells_with('<', now) == [mark]
  expect grid.cells.filter(cell => now[cell.index()] != before[cell.index()]) == [mark]
  for somebody in square.people {
    for position, part in before[somebody.at.index()] {
      if part != ' ' { expect now[somebody.at.index()][position] == part }
    }
  }
}

test "the one that a wave would be meant for is in brackets" {
  expect screen_after("w ").contains("[A←]") and screen_after("w d").contains("[B↑]")
}

// Checks every mark on the board against the rules. `shown` has the waves that it should show, and
// `viewer` is the person whose eyes the player is looking through.
fn check_board(screen: Str, square: Square, shown: [Wave], viewer: Id?) {
  (ground, people) = (square.level.ground, square.people)
  drawn = helpers.pictures(screen, margin: 1)
  for id, somebody in people {
    picture = drawn[somebody.at.index()]
    if id == you {
      expect picture[5] == '@'
    } else {
      expect "{picture[5]}{picture[6]}"
        == "{square.level.cast[id].initial()}{somebody.facing.arrow}"
    }

    expect (picture.has('/') or picture.has('\\')) == shown.any(wave => wave.by == id)
    expect picture.has('?') == shown.any(wave => square.choice(id) == some(wave.by))
  }

  for cell in grid.cells {
    if ground.tile(cell) is not :paving or people.any(other => other.at == cell) { continue }
    is_covered = shown.any(wave => {
      from = people[wave.by].at
      sight.is_aimed_at(from, people[wave.meant_for].at, cell)
        and sight.is_clear(ground, from, cell)
    })

    expected = if viewer is some(id) {
      if sight.can_see(ground, people[id], cell) { '+' } else { '.' }
    } else if square.red_ground_owner(cell) is not none {
      '!'
    } else if is_covered {
      ':'
    } else {
      '.'
    }

    // The dotted line to whom a wave is meant for goes over the shading.
    mark = drawn[cell.index()][5]
    if mark != '•' { expect (cell, mark) == (cell, expected) }
  }
}

fn check_screen(screen: Str, app: App) {
  now = app.attempt.now
  match app.mode {
    :choosing(_) | :asking_to_quit(_) => {}
    :walking(_) | :reading_tip => check_board(screen, now, now.in_air(), none)
    :looking(id) => check_board(screen, now, now.in_air(), id)
    :aiming(id) => {
      var waved = copy now
      expect waved.play(:wave(id))
      check_board(screen, waved, [Wave { by: you, meant_for: id }], none)
    }
    :replaying(replay) => {
      Scene { square, wave, .. } = replay.scene()
      check_board(screen, square, [wave], none)
      drawn = helpers.pictures(screen, margin: 1)
      expect helpers.cells_with('[', drawn) == [square.people[wave.meant_for].at]
    }
  }
}

test "the board's marks are true in any square, while walking, looking, aiming and replaying" (
  seed: u64,
) {
  var rng = random.new(seed), game = Game(levels.all[rng.below(levels.all.size)].title)
  for (count, choices) in [
    (12, "wsddde"),
    (1, " "),
    (3, "\t\t "),
    (8, "  wasde"),
    (1, "v"),
    (6, "d"),
  ] {
    for _ in 0..count {
      game.press(any_of(edit rng, choices))
      check_screen(game.screen, game.app)
    }
  }
}
