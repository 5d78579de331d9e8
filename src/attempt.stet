// One try at a level, with every moment of it so far.
import ./chain { Wave }
import ./level { Level }
import ./square { Move, Square }

// `past` has the square as it was before each move.
pub type Attempt { pub readonly past: List<Frozen<Square>> = [], pub readonly now: Square }
  // It starts before the wave, and each moment adds just the waves that are in its air. So no wave
  // is in the air twice, and none comes and goes between two moments.
  claim @moment(0).chain is none
  claim every i in 0..@past.size {
    @moment(i + 1).waves() == @moment(i).waves() + @moment(i + 1).in_air()
  }
  // Whoever was about to answer in one moment has done so in the next.
  claim every i in 0..@past.size { is_answered(@moment(i), @moment(i + 1)) }

// Whether everybody who was about to answer in the earlier square has done so by the later one.
pub spec fn is_answered(earlier: Square, later: Square) -> Bool {
  every id in 0..earlier.people.size {
    if earlier.choice(id) is some(waver) { later.waves().has(Wave { by: id, meant_for: waver }) }
  }
}

// The square after this many moves.
pub spec fn Attempt.moment(self, moves: Int) -> Square {
  if 0 <= moves < @past.size { @past[moves] } else { @now }
}

pub fn Attempt.new(level: Level) -> Attempt { Attempt { now: Square(level) } }

// A move that isn't possible leaves nothing to undo. Like `Square.play`, this makes a step that the
// red ground stops, so a player's move has to come through `App.play`.
pub fn Attempt.play(edit self, move: Move) {
  // The move is made by the square's own rules, so all that's claimed of those holds in play.
  claim @now == (old self).now.after(move)

  // The history is what really happened.
  claim identical(self, old self)
    or (@past.size == (old @past).size + 1
      and every moves in 0..@past.size { @moment(moves) == (old self).moment(moves) })

  before = Frozen.of(@now)
  if @now.play(move) { @past.push(before) }
}

pub fn Attempt.undo(edit self) {
  if @past.pop() is some(before) { @now = before }
}

pub fn Attempt.restart(edit self) {
  if @past.first() is some(start) { @now = start }
  @past.clear()
}
