// Looks ahead from the end of a chain, so that the narration can say whether to give up.
//
// chart.stet knows that too, but takes up to a quarter of a second, and is only made for a hint.
// This has no waves to try and stops at the first win, so it's quick enough for every frame.
import ./grid
import ./person { you }
import ./situation { Situation }
import ./square { Move, Square }

// The order of these doesn't change the answer.
const moves: List<Move> = grid.walking_directions.map(heading => Move.walk(heading)) + [:wait]

// Tries every way to walk and wait. It starts with the likeliest, since it runs for each frame.
//
// It also tries the steps that the red ground stops. They can't change the answer, but only because
// they all lose, as `square.a_stopped_step_loses` proves.
pub fn can_be_won(start: Square) -> Bool {
  require start.chain is some(chain) and chain.is_over()

  if start.is_hopeless() { return false }
  gate = grid.cells.first_where(cell => start.level.ground.tile(cell) is :gate)
    else panic("every square has a gate")
  var pending = Heap<Lead>(), seen = Set<Situation>()
  pending.push(Lead { square: start, cost: 0 }, is_likelier)
  while pending.pop(is_likelier) is some(lead) {
    if lead.square.is_won() { return true }
    for move in moves {
      var square = copy lead.square
      if square.play(move) and seen.add(Situation.of(square)) {
        // The steps count too, or the search would hang about at the near side of a pond.
        cost = square.steps + square.people[you].at.distance_squared(gate)
        pending.push(Lead { square, cost }, is_likelier)
      }
    }
  }

  false
}

data Lead { square: Square, cost: Int }

fn is_likelier(a: Lead, b: Lead) -> Bool { a.cost < b.cost }
