// How the game's two searches tell that they've been somewhere before.
import ./grid { Cell }
import ./level { Goal }
import ./person { Person, you }
import ./square { Square }

// All that a square's future depends on, apart from its chain. The steps so far and the way that
// the player faces don't count.
pub type Situation { player: Cell, others: List<Person>, achieved: List<Goal> }

pub fn Situation.of(square: Square) -> Situation {
  Situation {
    player: square.people[you].at,
    others: square.people[you + 1..],
    achieved: square.achieved,
  }
}
