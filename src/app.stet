// The state of the interface, and what the player can do to it.
import ./attempt { Attempt }
import ./awards { Award, Win }
import ./hints { Advice, Hints }
import ./levels
import ./neighbor { Neighbor }
import ./person { Id, you }
import ./replay { Replay }
import ./square { Move, Square }

pub type LevelId = Int where 0 <= it < levels.all.size

// What's on the screen.
pub type Mode =
  | choosing(LevelId)  // The menu is open, with this square selected.
  | walking(Notice?)
  | aiming(Id)   // The player is choosing whom to wave to.
  | looking(Id)  // The board shows what this person can see.
  | reading_tip
  | replaying(Replay)
  | asking_to_quit(over: Mode)  // What was on the screen waits behind the question.

// Why a key did nothing. It's shown in place of the narration until the player moves, bumps into
// something, undoes, asks for a hint or opens something else.
pub type Notice = nobody_in_sight | would_collar(Id)

fn Mode.hides_hint(self) -> Bool {
  match self {
    :walking(_) | :aiming(_) => false
    :choosing(_) | :looking(_) | :reading_tip | :replaying(_) => true
    :asking_to_quit(over) => over.hides_hint()
  }
}

// `awards` has the best that each square has earned.
pub type App {
  pub readonly level_id: LevelId = 0,
  pub readonly awards: Map<LevelId, Award> = Map(),
  pub readonly attempt: Attempt,
  pub readonly mode: Mode = :choosing(0),
  pub readonly hints: Hints = Hints(),
}

pub fn App.new() -> App { App { attempt: Attempt(levels.all[0]) } }

// Closes whatever is open, and drops any notice.
pub fn App.back_to_square(edit self) { @mode = :walking(none) }

// Makes a move, unless the red ground stops it.
pub fn App.play(edit self, move: Move) {
  // A star is for a win in par without help, and none is ever taken away.
  claim every id: LevelId {
    @has_star(id)
      == ((old self).has_star(id)
        or (id == @level_id
          and @attempt.now.is_won()
          and @attempt.now.steps <= @attempt.now.level.par
          and not old @hints.has_helped))
  }

  claim if @attempt.now.is_won() { @awards.has(@level_id) }
  claim @hints.has_helped == old @hints.has_helped

  // A step that the red ground stops changes nothing but the message. Any other move is played.
  claim match (old @attempt).now.bore_in_way(move) {
    some(bore) => identical(self, App { ..old self, mode: :walking(some(:would_collar(bore))) })
    none => @attempt.now == (old @attempt).now.after(move) and @mode is :walking(none)
  }

  // Nobody is collared for stepping onto ground that was already red.
  claim if move is :walk(heading) and (old @attempt).now.is_red_ground_toward(heading) {
    @attempt.now.captor() is none or (old @attempt).now.captor() is not none
  }

  if @attempt.now.bore_in_way(move) is some(bore) {
    @mode = :walking(:would_collar(bore))
    return
  }

  @back_to_square()
  @attempt.play(move)
  @hints.follow(@attempt.now)
  if Win.of(@attempt.now, @hints.has_helped) is some(win) {
    edit best = @awards.get_or_insert(@level_id, win.award)
    if best is not :star { best = win.award }
  }
}

spec fn App.has_star(self, id: LevelId) -> Bool { @awards.get(id) is some(:star) }

pub fn App.show_tip(edit self) { @mode = :reading_tip }

// Shows the next hint, or brings back the one that the tip or the eyes are hiding.
pub fn App.ask_for_hint(edit self) {
  // Asking never moves anybody or costs a step.
  claim identical(@attempt, old @attempt)

  // Over the tip or the eyes it shows the same hint, or else the first, so it can't cost a star.
  claim if (old @mode) is :looking(_) | :reading_tip {
    @hints.current == some((old @hints.current) else :distance)
      and @hints.has_helped == old @hints.has_helped
  }

  claim @mode is :walking(none)

  is_hidden = @hints.current is not none and @mode.hides_hint()
  @back_to_square()
  if not is_hidden { @hints.ask(@attempt.now) }
}

// What the hint says, if one is showing.
pub fn App.advice(self) -> Advice? {
  if @mode.hides_hint() { none } else { @hints.advice(@attempt) }
}

// Makes the undos that the hint asks for, if it asks for any.
pub fn App.back_up(edit self) {
  // It goes back by just that many moves, is free, and leaves the same hint up.
  claim match (old self).advice() {
    some(:undo(moves)) => @attempt.past.size == (old @attempt).past.size - moves
      and @attempt.now == (old @attempt).moment(@attempt.past.size)
    else => identical(self, old self)
  }

  claim identical(@hints, old @hints)

  some(:undo(moves)) = @advice() else return
  for undone in 0..moves {
    invariant @attempt.past == (old @attempt).past[..(old @attempt).past.size - undone]

    @undo()
  }
}

pub fn App.open_menu(edit self) {
  @mode = :choosing(@level_id)
  @hints.put_away()
}

pub fn App.move_selection(edit self, to: Neighbor) {
  :choosing(id) = @mode else return
  @mode = :choosing(to.in_ring(id, levels.all.size))
}

// Going back to the latest square carries on from where the player left it, unless it's won.
pub fn App.enter_level(edit self, id: LevelId) {
  if id != @level_id or @attempt.now.is_won() {
    (@attempt, @hints) = (Attempt(levels.all[id]), Hints())
  }

  @level_id = id
  @back_to_square()
}

// After the last square, this goes back to the menu.
pub fn App.next_level(edit self) {
  match LevelId.of(@level_id + 1) {
    some(next) => @enter_level(next)
    none => @open_menu()
  }
}

pub fn App.undo(edit self) {
  @back_to_square()
  @attempt.undo()
}

pub fn App.restart(edit self) {
  @back_to_square()
  @attempt.restart()
  @hints.restart()
}

// Looks through the next person's eyes, or stops looking after the last.
pub fn App.look(edit self) {
  next = 1 + if @mode is :looking(id) { id } else { you }
  @mode = if next < @attempt.now.people.size { :looking(next) } else { :walking(none) }
}

// Everybody whom the player could wave to, from left to right.
fn App.targets(self) -> List<Id> {
  @attempt.now.ids()
    .filter(id => @attempt.now.can_wave_to(id))
    .sorted_by(id => (@attempt.now.people[id].at.x, @attempt.now.people[id].at.y))
}

pub fn App.start_aiming(edit self) {
  @mode = match @targets().first() {
    some(first) => :aiming(first)
    none => :walking(:nobody_in_sight)
  }
}

pub fn App.move_aim(edit self, to: Neighbor) {
  :aiming(id) = @mode else return
  targets = @targets()
  position = targets.find(id) else panic("the aim is always on a target")
  @mode = :aiming(targets[to.in_ring(position, targets.size)])
}

// The square as it would be just after a wave to this person.
pub fn App.preview(self, target: Id) -> Square {
  var square = copy @attempt.now
  _ = square.play(:wave(target))
  square
}

pub fn App.start_replay(edit self) {
  if Replay.of(@attempt) is some(replay) { @mode = :replaying(replay) }
}

pub fn App.edit_replay(edit self, change: fn(edit Replay)) {
  if edit @mode is :replaying(replay) { change(edit replay) }
}

// Returns true if the game may end at once. A player who has crossed a square has something to
// lose, so they're asked first.
pub fn App.try_to_quit(edit self) -> Bool {
  if @awards.is_empty() { return true }
  @mode = :asking_to_quit(@mode)
  false
}

pub fn App.decline_to_quit(edit self) {
  if @mode is :asking_to_quit(over) { @mode = over }
}
