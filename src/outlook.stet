// Looks ahead from the end of a chain, to see whether the square can still be won.
import ./grid { Cell }
import ./level { Goal }
import ./person { Person, you }
import ./square { Move, Square }

// Every move but a wave, in the order that a hint prefers them.
pub const moves: List<Move> = [:walk(:east), :walk(:north), :walk(:south), :walk(:west), :wait]

// All that the future depends on once a chain is over. The way that the player faces doesn't count.
data Situation { player: Cell, others: List<Person>, achieved: List<Goal> }

fn situation(square: Square) -> Situation {
  Situation {
    player: square.people[you].at,
    others: square.people[you + 1..],
    achieved: square.achieved,
  }
}

// Tries every way to walk and wait. This runs for each frame, so it starts with the likeliest.
//
// It also tries the steps that the red ground stops. They can't change the answer, but only because
// they all lose, as `square.a_stopped_step_loses` proves.
pub fn can_be_won(start: Square) -> Bool {
  require start.chain is some(chain) and chain.is_over()

  if start.is_hopeless() { return false }
  gate = grid.cells.first_where(cell => start.level.ground.tile(cell) is :gate)
    else panic("every square has a gate")
  var pending = Heap<Lead>(), seen = Set<Situation>()
  pending.push(Lead { square: start, cost: 0 }, is_likelier)
  while pending.pop(is_likelier) is some(lead) {
    if lead.square.is_won() { return true }
    for move in moves {
      var square = copy lead.square
      if square.play(move) and seen.add(situation(square)) {
        // The steps count too, or the search would hang about at the near side of a pond.
        cost = square.steps + square.people[you].at.distance_squared(gate)
        pending.push(Lead { square, cost }, is_likelier)
      }
    }
  }

  false
}

data Lead { square: Square, cost: Int }

fn is_likelier(a: Lead, b: Lead) -> Bool { a.cost < b.cost }
