// One try at a level, with every moment of it so far.
import ./level { Level }
import ./square { Move, Square }

// `past` has the square as it was before each move.
pub type Attempt { pub readonly past: List<Frozen<Square>> = [], pub readonly now: Square }

pub fn Attempt.new(level: Level) -> Attempt { Attempt { now: Square(level) } }

// A move that isn't possible leaves nothing to undo.
pub fn Attempt.play(edit self, move: Move) {
  before = Frozen.of(@now)
  if @now.play(move) { @past.push(before) }
}

pub fn Attempt.undo(edit self) {
  if @past.pop() is some(before) { @now = before }
}

pub fn Attempt.restart(edit self) {
  @past.truncate(1)
  @undo()
}
