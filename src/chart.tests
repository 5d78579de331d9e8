import ./helpers { after, at, cast, first_win, level_named, level_with }
import ./levels
import ./solver

// Follows the best moves to a win, and returns them as a script.
fn followed(chart: Chart, start: Square) -> Text {
  var square = copy start, script = ""
  while not square.is_won() {
    move = chart.best_move(square)
    expect square.play(move)
    script.push_char(helpers.letter_for(square.level, move))
  }

  script
}

test "the best moves cross the first square in par" {
  puzzle = level_named("Good Morning")
  (chart, start) = (Chart(puzzle), Square(puzzle))
  expect chart.steps_left(start) == 14 and followed(chart, start) == first_win
  expect chart.planned_wave(start) == PlannedWave { target: 1, place: at(0, 3), steps_away: 1 }
  expect chart.planned_wave(after(puzzle, "wA")) is none
}

test "of two waves that are equally good, the one to whoever is first in the cast is advised" {
  (a, b) = (cast("A", :acquaintance, :west), cast("B", :acquaintance, :west))
  (others, script) = each(([a, b], "Add"), ([b, a], "Bdd"))
  puzzle = level_with("@ . > . A . B", others)
  expect followed(Chart(puzzle), Square(puzzle)) == script
}

test "a square with no way to its gate has no way to win" {
  puzzle = level_with("@ . A * > . . . . . . . . * * * *", [cast("A", :acquaintance, :west)])
  expect Chart(puzzle).steps_left(after(puzzle, each("", "A", "A."))) is none
}

// Checks the chart's number against those for every move from here. If that holds everywhere, the
// numbers can only be the fewest steps, and the best moves win in just that many.
fn check_position(chart: Chart, square: Square, script: Str) {
  var best: (Size, Move)? = none
  waves = if square.chain is none { square.ids().map(id => Move.wave(id)) } else { [] }
  for move in waves + [:walk(:east), :walk(:north), :walk(:south), :walk(:west), :wait] {
    var next = copy square
    if not next.play(move) { continue }

    // The solver makes a wave and the step after it in one go, so it doesn't list this position.
    if move is :wave(id) {
      check_position(chart, next, "{script}{square.level.cast[id].initial()}")
    }

    left = chart.steps_left(next) else continue
    steps: Size = if move is :wave(_) { left } else { left + 1 }
    if best is some((fewest, _)) and fewest <= steps { continue }
    best = (steps, move)
  }

  expect (script, chart.steps_left(square)) == (script, if square.is_won() { 0 } else { best?.0 })
  if best is some((_, move)) {
    expect (script, chart.best_move(square)) == (script, move)

    // The chart knows nothing of the red ground's stopping the player, so check that it won't.
    expect (script, square.bore_in_way(move)) == (script, none)
  }
}

test "in every position of every square, the chart has the fewest steps and the first best move" {
  set_time_limit(120s)
  puzzle = levels.all[each(0..levels.all.size)]
  chart = Chart(puzzle)
  expect chart.steps_left(Square(puzzle)) == puzzle.par
  for solver.Position { square, script, can_be_won, .. } in solver.positions(puzzle) {
    expect (script, chart.steps_left(square) is not none) == (script, can_be_won)
    check_position(chart, square, script)
  }
}

test "from anywhere before the wave, the planned wave is the one that the best moves come to" {
  set_time_limit(120s)
  puzzle = levels.all[each(0..levels.all.size)]
  chart = Chart(puzzle)
  for position in solver.positions(puzzle, may_wave: false) {
    var square = copy position.square
    if square.is_over() { continue }
    wave = chart.planned_wave(square) else panic("there's no plan after {position.script}")
    for _ in 0..wave.steps_away { expect square.play(chart.best_move(square)) }
    expect square.people[you].at == wave.place and chart.best_move(square) == :wave(wave.target)
  }
}
