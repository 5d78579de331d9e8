// The state of the interface, and what the player can do to it.
import ./attempt { Attempt }
import ./grid { Direction }
import ./hints { Advice, Hints }
import ./levels
import ./person { Id, you }
import ./replay { Replay }
import ./square { Move, Square }

pub type LevelId = Int where 0 <= it < levels.all.size

pub type Mode =
  | choosing(LevelId)  // The menu is open, with this square selected.
  | walking
  | aiming(Id)   // The player is choosing whom to wave to.
  | looking(Id)  // The board shows what this person can see.
  | replaying(Replay)

pub table Award | symbol: Str {
  crossed       | "✓"
  star          | "★"
}

pub type Notice = tip | nobody_in_sight | would_collar(Id)

// `notice` is shown in place of the narration until the next key. `awards` has the best that
// each square has earned. While `is_asking_to_quit`, all the rest waits as it is.
pub type App {
  pub readonly level_id: LevelId = 0,
  pub readonly awards: Map<LevelId, Award> = Map(),
  pub readonly attempt: Attempt,
  pub readonly mode: Mode = :choosing(0),
  pub readonly notice: Notice? = none,
  pub readonly hints: Hints = Hints(),
  pub is_asking_to_quit: Bool = false,
}

pub fn App.new() -> App { App { attempt: Attempt(levels.all[0]) } }

pub fn App.set_mode(edit self, take mode: Mode) { (@mode, @notice) = (mode, none) }

// Makes a move, unless the red ground stops it.
pub fn App.play(edit self, move: Move) {
  // A star is for a win in par without help, and none is ever taken away.
  claim every id: LevelId {
    @has_star(id)
      == ((old self).has_star(id)
        or (id == @level_id
          and @attempt.now.is_won()
          and @attempt.now.steps <= @attempt.now.level.par
          and not old @hints.has_helped))
  }

  claim if @attempt.now.is_won() { @awards.has(@level_id) }
  claim @hints.has_helped == old @hints.has_helped

  // A step that the red ground stops changes nothing but the message. Any other move is played.
  claim match (old @attempt).now.bore_in_way(move) {
    some(bore) => identical(self, App { ..old self, mode: :walking, notice: :would_collar(bore) })
    none => @attempt.now == (old @attempt).now.after(move) and @notice is none
  }

  // Nobody is collared for stepping onto ground that was already red.
  claim if move is :walk(heading) and (old @attempt).now.is_red_toward(heading) {
    @attempt.now.captor() is none or (old @attempt).now.captor() is not none
  }

  @set_mode(:walking)
  if @attempt.now.bore_in_way(move) is some(bore) {
    @notice = :would_collar(bore)
    return
  }

  @attempt.play(move)
  @hints.follow(@attempt.now)
  if @attempt.now.is_won() {
    edit best = @awards.get_or_insert(@level_id, :crossed)
    if @attempt.now.steps <= @attempt.now.level.par and not @hints.has_helped { best = :star }
  }
}

spec fn App.has_star(self, id: LevelId) -> Bool { @awards.get(id) is some(:star) }

pub fn App.show_tip(edit self) {
  @set_mode(:walking)
  @notice = :tip
}

// Shows the next hint, or brings back the one that the tip or the eyes are hiding.
pub fn App.ask_for_hint(edit self) {
  // Asking never moves anybody or costs a step.
  claim identical(@attempt, old @attempt)

  // Over the tip or the eyes it shows the same hint, or else the first, so it can't cost a star.
  claim if (old @mode) is :looking(_) or (old @notice) is some(:tip) {
    @hints.current == some((old @hints.current) else :distance)
      and @hints.has_helped == old @hints.has_helped
  }

  claim @mode is :walking and @notice is none

  is_hidden = @hints.current is not none and @advice() is none
  @set_mode(:walking)
  if not is_hidden { @hints.ask(@attempt.now) }
}

// What the hint says, if one is showing. The tip, the eyes and the replay hide it.
pub fn App.advice(self) -> Advice? {
  if @mode is :walking | :aiming(_) and @notice != some(:tip) {
    @hints.advice(@attempt)
  } else {
    none
  }
}

// Makes the undos that the hint asks for, if it asks for any.
pub fn App.back_up(edit self) {
  // It goes back by just that many moves, is free, and leaves the same hint up.
  claim match (old self).advice() {
    some(:undo(moves)) => @attempt.past.size == (old @attempt).past.size - moves
      and @attempt.now == (old @attempt).moment(@attempt.past.size)
    else => identical(self, old self)
  }

  claim identical(@hints, old @hints)

  some(:undo(moves)) = @advice() else return
  for undone in 0..moves {
    invariant @attempt.past == (old @attempt).past[..(old @attempt).past.size - undone]

    @undo()
  }
}

pub fn App.open_menu(edit self) {
  @set_mode(:choosing(@level_id))
  @hints.put_away()
}

pub fn App.move_selection(edit self, direction: Direction) {
  :choosing(id) = @mode else return
  @mode = :choosing(neighbor(id, levels.all.size, direction))
}

// Going back to the latest square carries on from where the player left it, unless it's won.
pub fn App.enter_level(edit self, id: LevelId) {
  if id != @level_id or @attempt.now.is_won() {
    (@attempt, @hints) = (Attempt(levels.all[id]), Hints())
  }

  @level_id = id
  @set_mode(:walking)
}

// After the last square, this goes back to the menu.
pub fn App.next_level(edit self) {
  match LevelId.of(@level_id + 1) {
    some(next) => @enter_level(next)
    none => @open_menu()
  }
}

// The next position in a list that wraps around. Right and down go forward.
fn neighbor(position: Size, count: Size, direction: Direction) -> Size {
  (position + if direction is :east | :south { 1 } else { -1 }).floor_mod(count)
}

pub fn App.undo(edit self) {
  @set_mode(:walking)
  @attempt.undo()
}

pub fn App.restart(edit self) {
  @set_mode(:walking)
  @attempt.restart()
  @hints.restart()
}

// Looks through the next person's eyes, or stops looking after the last.
pub fn App.look(edit self) {
  next = 1 + if @mode is :looking(id) { id } else { you }
  @set_mode(if next < @attempt.now.people.size { :looking(next) } else { :walking })
}

// Everybody whom the player could wave to, from left to right.
fn App.targets(self) -> List<Id> {
  @attempt.now.ids()
    .filter(id => @attempt.now.can_wave_to(id))
    .sorted_by(id => (@attempt.now.people[id].at.x, @attempt.now.people[id].at.y))
}

pub fn App.start_aiming(edit self) {
  @set_mode(:walking)
  match @targets().first() {
    some(first) => @mode = :aiming(first)
    none => @notice = :nobody_in_sight
  }
}

pub fn App.move_aim(edit self, direction: Direction) {
  :aiming(id) = @mode else return
  targets = @targets()
  position = targets.find(id) else panic("the aim is always on a target")
  @mode = :aiming(targets[neighbor(position, targets.size, direction)])
}

// The square to draw. While the player is aiming, that's how it would be just after the wave.
pub fn App.preview(self) -> Square {
  var square = copy @attempt.now
  if @mode is :aiming(id) { _ = square.play(:wave(id)) }
  square
}

pub fn App.start_replay(edit self) {
  if Replay.of(@attempt) is some(replay) { @set_mode(:replaying(replay)) }
}

pub fn App.edit_replay(edit self, change: fn(edit Replay)) {
  if edit @mode is :replaying(replay) { change(edit replay) }
}
