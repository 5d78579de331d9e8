// Searches a level's moves, breadth first.
import ./chain { Wave }
import ./helpers
import ./level { Goal, Level }
import ./person { Person }
import ./square { Square }

// Everything about a square that its future depends on.
data Situation { people: List<Person>, waves: List<Wave>, in_air: Size, achieved: List<Goal> }

fn situation(square: Square) -> Situation {
  Situation {
    people: square.people,
    waves: square.chain?.waves else [],
    in_air: square.in_air().size,
    achieved: square.achieved,
  }
}

// Every way to take one step from here, as a script. A wave is free, so one may come first.
fn scripts_from(square: Square, may_wave: Bool) -> List<Text> {
  var waves: List<Text> = [""]
  for id, character in square.level.cast {
    if may_wave and square.can_wave_to(id) { waves.push("{character.initial()}") }
  }

  waves.flat_map(wave => "dwsa.".char_list().map(step => "{wave}{step}"))
}

// Returns none if a move is refused.
fn played(square: Square, moves: Str) -> Square? {
  var next = copy square
  for letter in moves.chars {
    if not next.play(helpers.move_for(square.level, letter)) { return none }
  }

  next
}

// Returns the script of a win that takes the fewest steps.
pub fn shortest_win(level: Level, may_wave: Bool = true) -> Text? {
  win_from(Square(level), may_wave)
}

pub fn win_from(start: Square, may_wave: Bool = true) -> Text? {
  var queue = Deque<(Square, Text)>(), seen = Set<Situation>()
  queue.push_back((start, ""))
  while queue.pop_front() is some((square, script)) {
    for moves in scripts_from(square, may_wave) {
      next = played(square, moves) else continue
      if next.is_won() { return script + moves }
      if seen.add(situation(next)) { queue.push_back((next, script + moves)) }
    }
  }

  none
}

// A place that a player can get to, by `script`.
pub data Position {
  square: Square,
  script: Text,
  can_be_won: Bool = false,
  can_be_won_after_waiting: Bool = false,
}

pub fn positions(level: Level, may_wave: Bool = true) -> List<Position> {
  positions_from(Square(level), may_wave)
}

// Returns every position from here on, but for those that come after a hopeless one, which are
// proved to be hopeless too. It finds the ones that can be won by working backward from the wins.
pub fn positions_from(start: Square, may_wave: Bool = true) -> List<Position> {
  var found: List<Position> = [Position { square: start, script: "" }]
  var indexes = Map.of_pairs([(situation(start), 0)])
  var ways_in: List<List<(Int, Bool)>> = [[]]  // From which position, and whether by waiting.
  var from = 0
  while from < found.size {
    Position { square, script, .. } = copy found[from]
    for moves in if square.is_hopeless() { [] } else { scripts_from(square, may_wave) } {
      next = played(square, moves) else continue
      to = indexes.get_or_insert(situation(next), found.size)
      if to == found.size {
        found.push(Position { square: next, script: script + moves, can_be_won: next.is_won() })
        ways_in.push([])
      }

      ways_in[to].push((from, moves == "."))
    }

    from += 1
  }

  var pending = List.filled_by(found.size, index => index).filter(index => found[index].can_be_won)
  while pending.pop() is some(to) {
    for (index, is_wait) in ways_in[to] {
      if is_wait { found[index].can_be_won_after_waiting = true }
      if not replace(edit found[index].can_be_won, true) { pending.push(index) }
    }
  }

  found
}
