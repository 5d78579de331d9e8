// The shortest way to win from every position of one square, which is what the hints go by.
//
// A chart is too slow to make unasked, so there's none until the first hint. That's why the
// narration has a smaller search of its own, in outlook.stet.
import ./chain { Wave }
import ./grid { Cell }
import ./level { Level }
import ./person { Id, you }
import ./situation { Situation }
import ./square { Move, Square }

// `fewest_steps` has just the positions that can be won.
pub type Chart { fewest_steps: Map<Position, Size> }

// A chart covers every chain, so it has to tell them apart too.
data Position { situation: Situation, waves: List<Wave>, in_air: Size }

fn Position.of(square: Square) -> Position {
  Position {
    situation: Situation.of(square),
    waves: square.chain?.waves else [],
    in_air: square.chain?.in_air().size else 0,
  }
}

// The moves to try, in the order that a hint prefers them when they're equally good.
fn moves_from(square: Square) -> List<Move> {
  square.ids().filter(id => square.can_wave_to(id)).map(id => Move.wave(id)) + other_moves
}

const other_moves: List<Move> = [:walk(:east), :walk(:north), :walk(:south), :walk(:west), :wait]

// A move that leads to a position, from the one that has this index. A wave takes no steps.
data WayIn { from: Size, steps: Size }

// Plays out every way from the start, and then works backward from the wins. That takes a quarter
// of a second in the largest square, so keep the result.
//
// It also plays the steps that the red ground stops. None is ever advised, but only because they
// all lose, as `square.a_stopped_step_loses` proves.
pub fn Chart.new(level: Level) -> Chart {
  start = Square(level)
  var indexes = Map.of_pairs([(Position.of(start), 0)]), ways_in: List<List<WayIn>> = [[]]
  var pending: List<(Size, Square)> = [(0, start)], wins = List<Size>()
  while pending.pop() is some((from, square)) {
    if square.is_won() { wins.push(from) }
    for move in moves_from(square) {
      var next = copy square
      if not next.play(move) or next.is_hopeless() { continue }
      (to, steps) =
        (indexes.get_or_insert(Position.of(next), ways_in.size), next.steps - square.steps)
      if to == ways_in.size {
        ways_in.push([])
        pending.push((to, next))
      }

      ways_in[to].push(WayIn { from, steps })
    }
  }

  distances = distances_to(wins, ways_in)
  var fewest_steps = Map<Position, Size>()
  for found, index in indexes {
    if distances[index] is some(steps) { fewest_steps[found] = steps }
  }

  Chart { fewest_steps }
}

// Returns the fewest steps from each position to one of the wins, or none if there's no way.
fn distances_to(wins: [Size], ways_in: [List<WayIn>]) -> List<Size?> {
  var distances: List<Size?> = List.filled(ways_in.size, none), queue = Deque<(Size, Size)>()
  for win in wins { queue.push_back((win, 0)) }
  while queue.pop_front() is some((to, distance)) {
    if distances[to] is not none { continue }
    distances[to] = distance
    for way in ways_in[to] {
      // A wave goes to the front, which keeps the queue in order of distance.
      entry: (Size, Size) = (way.from, distance + way.steps)
      if way.steps == 0 { queue.push_front(entry) } else { queue.push_back(entry) }
    }
  }

  distances
}

// Returns none if no moves can win. `square` has to come from the chart's own level.
pub fn Chart.steps_left(self, square: Square) -> Size? { @fewest_steps.get(Position.of(square)) }

// Returns the next move of a shortest win.
pub fn Chart.best_move(self, square: Square) -> Move {
  left = @steps_left(square) else panic("only a square that can be won has a best move")
  for move in moves_from(square) {
    var next = copy square
    if next.play(move) and @steps_left(next) == some(left - (next.steps - square.steps)) {
      return move
    }
  }

  panic("a square that can be won, and isn't yet, has a move that gets nearer")
}

// A wave to somebody, from this place, after this many more steps.
pub data PlannedWave { target: Id, place: Cell, steps_away: Size }

// Returns the wave that the best moves lead to, or none if the player has waved already.
pub fn Chart.planned_wave(self, start: Square) -> PlannedWave? {
  var square = copy start
  while square.chain is none {
    move = @best_move(square)
    if move is :wave(target) {
      return PlannedWave {
        target,
        place: square.people[you].at,
        steps_away: square.steps - start.steps,
      }
    }

    _ = square.play(move)
  }

  none
}
