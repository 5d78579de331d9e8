// Which hint is up, and what it has to say about the player's position.
import ./attempt { Attempt }
import ./chart { Chart, PlannedWave }
import ./grid { Cell }
import ./square { Move, Square }

// The hints, in the order that they're given.
pub type Hint = distance | place | move

pub type Advice =
  | undo(moves: Size)  // No moves can win, and it takes this many undos to mend that.
  | distance(steps: Size)
  | place(PlannedWave, first: Move?)
  | move(Move, PlannedWave?)

// The cell to mark on the board.
pub fn Advice.mark(self) -> Cell? {
  match self {
    :undo(_) | :distance(_) => none
    :place(wave, _) => wave.place
    :move(_, wave) => wave?.place
  }
}

// These belong to one square, which is charted when the first hint is asked for. `has_helped`
// means that the second or third hint's advice has been seen in this attempt.
pub type Hints {
  chart: Frozen<Chart>? = none,
  pub readonly current: Hint? = none,
  pub readonly has_helped: Bool = false,
}
  // The second and third hints are never up for free.
  claim if @current is some(:place | :move) { @has_helped }

pub fn Hints.new() -> Hints { Hints {} }

// Shows the next hint, or puts them away after the last.
pub fn Hints.ask(edit self, square: Square) {
  // Only those two count as help.
  claim @has_helped == (old @has_helped or @current is some(:place | :move))

  if @chart is none { @chart = Frozen.of(Chart(square.level)) }
  @current = after(@current, @charted().steps_left(square) is not none, square.chain is not none)
  if @current is some(:place | :move) { @has_helped = true }
}

table after(hint: Hint?, can_win: Bool, has_waved: Bool) -> Hint? {
  none                            | _    | _     => :distance
  some(:distance)                 | true | false => :place
  some(:distance) or some(:place) | true | _     => :move
  _                               | _    | _     => none
}

fn Hints.charted(self) -> read Chart {
  @chart else panic("a square is charted before a hint is shown")
}

// Keeps up with a move that the player has made.
pub fn Hints.follow(edit self, square: Square) {
  if square.is_won() { @put_away() }
  if square.chain is not none and @current == some(:place) { @current = :distance }
}

pub fn Hints.put_away(edit self) { @current = none }

pub fn Hints.restart(edit self) { (@current, @has_helped) = (none, false) }

// Returns none if no hint is up.
pub fn Hints.advice(self, attempt: Attempt) -> Advice? {
  claim if result is some(:undo(moves)) {
    @chart is some(chart) and is_fewest_undos(chart, attempt, moves)
  }

  hint = try @current
  chart = @charted()
  steps = chart.steps_left(attempt.now) else return :undo(undos_needed(chart, attempt))
  match hint {
    :distance => :distance(steps)
    :place => place_advice(chart, attempt.now)
    :move => :move(chart.best_move(attempt.now), chart.planned_wave(attempt.now))
  }
}

// Waiting in a walker's way upsets their timing, so a mark there comes with the next move.
fn place_advice(chart: Chart, square: Square) -> Advice {
  wave = chart.planned_wave(square) else panic("a wave replaces this hint")
  needs_move = wave.steps_away > 0 and square.level.is_on_walkers_line(wave.place)
  :place(wave, if needs_move { chart.best_move(square) } else { none })
}

// Whether this many undos reach a position that the chart can win, and no fewer do.
spec fn is_fewest_undos(chart: Chart, attempt: Attempt, moves: Int) -> Bool {
  0 <= moves <= attempt.past.size and every undos in 0..=moves {
    (chart.steps_left(attempt.moment(attempt.past.size - undos)) is not none) == (undos == moves)
  }
}

fn undos_needed(chart: Chart, attempt: Attempt) -> Size {
  latest = attempt.past.find_last_where(square => chart.steps_left(square) is not none)
    else panic("every square can be won from its start")
  attempt.past.size - latest
}
