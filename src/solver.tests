// Searches a level's moves, breadth first.
import ./chain { Wave }
import ./helpers
import ./level { Goal, Level }
import ./person { Person }
import ./square { Square }

// Everything about a square that its future depends on.
data Situation { people: List<Person>, waves: List<Wave>, in_air: Size, achieved: List<Goal> }

fn situation(square: Square) -> Situation {
  Situation {
    people: square.people,
    waves: square.chain?.waves else [],
    in_air: square.in_air().size,
    achieved: square.achieved,
  }
}

// Every way to take one step from here, as a script. A wave is free, so one may come first.
fn scripts_from(square: Square, may_wave: Bool) -> List<Text> {
  var waves: List<Text> = [""]
  for id, character in square.level.cast {
    if may_wave and square.can_wave_to(id) { waves.push("{character.initial()}") }
  }

  waves.flat_map(wave => "rudl.".char_list().map(step => "{wave}{step}"))
}

// Returns the script of a win that takes the fewest steps.
pub fn shortest_win(level: Level, may_wave: Bool = true) -> Text? {
  var queue = Deque<(Square, Text)>(), seen = Set<Situation>()
  queue.push_back((Square(level), ""))
  while queue.pop_front() is some((square, script)) {
    for moves in scripts_from(square, may_wave) {
      var next = copy square
      if not moves.char_list().all(letter => next.play(helpers.move_for(level, letter))) {
        continue
      }

      if next.is_won() { return script + moves }
      if seen.add(situation(next)) { queue.push_back((next, script + moves)) }
    }
  }

  none
}
