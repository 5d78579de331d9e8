// Goes back over a chain one wave at a time, to show whom each was meant for.
import ./attempt { Attempt, is_answered }
import ./chain { Wave }
import ./neighbor { Neighbor }
import ./square { Square }

// A wave, and the square as it was while that wave was in the air. `is_pending` means that it
// still is at the attempt's latest moment, so those who would answer it haven't done so.
pub data Scene { square: Frozen<Square>, wave: Wave, is_pending: Bool }

pub type Replay {
  pub readonly scenes: List<Scene>,
  pub readonly position: Size = 0,
  pub readonly is_playing: Bool = true,
} where position < scenes.size

// Returns none if the player hasn't waved.
pub fn Replay.of(attempt: Attempt) -> Replay? {
  claim (result is none) == (attempt.now.chain is none)

  // It has every wave once, in order, each in a moment of the attempt when it was in the air.
  claim if result is some(replay) {
    replay.scenes.map(scene => scene.wave) == attempt.now.waves()
  }

  claim if result is some(replay) {
    every scene in replay.scenes {
      scene.square.in_air().has(scene.wave)
        and any moves in 0..=attempt.past.size { scene.square == attempt.moment(moves) }
    }
  }

  // Just the waves that are still in the air are pending. Whoever was about to answer in any other
  // scene really did so in this attempt.
  claim if result is some(replay) {
    every scene in replay.scenes {
      scene.is_pending == attempt.now.in_air().has(scene.wave)
        and (scene.is_pending or is_answered(scene.square, attempt.now))
    }
  }

  var scenes = List<Scene>()
  for moves, square in attempt.past + [Frozen.of(attempt.now)] {
    invariant scenes.map(scene => scene.wave)
      == if moves == 0 { [] } else { attempt.moment(moves - 1).waves() }

    invariant every scene in scenes {
      scene.is_pending or is_answered(scene.square, attempt.moment(moves))
    }

    invariant every scene in scenes {
      if moves <= attempt.past.size {
        not scene.is_pending
      } else {
        scene.is_pending == attempt.now.in_air().has(scene.wave)
      }
    }

    is_pending = moves == attempt.past.size
    scenes.append(square.in_air().map(wave => Scene { square, wave, is_pending }))
  }

  if scenes.is_empty() { none } else { Replay { scenes } }
}

pub fn Replay.scene(self) -> Scene { @scenes[@position] }

fn Replay.is_at_end(self) -> Bool { @position == @scenes.size - 1 }

// Moves on by itself, and stops at the last wave.
pub fn Replay.tick(edit self) {
  if not @is_at_end() { @position += 1 }
  if @is_at_end() { @is_playing = false }
}

// Stepping by hand pauses the replay, and stops at either end.
pub fn Replay.step(edit self, to: Neighbor) {
  @is_playing = false
  if 0 <= @position + to.offset < @scenes.size { @position += to.offset }
}

// At the end, this plays it again from the start.
pub fn Replay.toggle(edit self) {
  if not @is_playing and @is_at_end() { @position = 0 }
  @is_playing = not @is_playing
}
