// Which hint is up, and what it has to say about the player's position.
import ./attempt { Attempt }
import ./chart { Chart }
import ./square { Square }

// The hints, in the order that they're given.
pub type Hint = distance

pub type Advice =
  | undo(moves: Size)  // No moves can win, and it takes this many undos to mend that.
  | distance(steps: Size)

// These belong to one square, which is charted when the first hint is asked for.
pub type Hints { chart: Frozen<Chart>? = none, pub readonly current: Hint? = none }

pub fn Hints.new() -> Hints { Hints {} }

// Shows the next hint, or puts them away after the last.
pub fn Hints.ask(edit self, square: Square) {
  if @chart is none { @chart = Frozen.of(Chart(square.level)) }
  @current = if @current is none { :distance } else { none }
}

pub fn Hints.put_away(edit self) { @current = none }

// Returns none if no hint is up.
pub fn Hints.advice(self, attempt: Attempt) -> Advice? {
  hint = try @current
  chart = @chart else panic("a square is charted before a hint is shown")
  steps = chart.steps_left(attempt.now) else return :undo(undos_needed(chart, attempt))
  match hint {
    :distance => :distance(steps)
  }
}

fn undos_needed(chart: Chart, attempt: Attempt) -> Size {
  latest = attempt.past.find_last_where(square => chart.steps_left(square) is not none)
    else panic("every square can be won from its start")
  attempt.past.size - latest
}
