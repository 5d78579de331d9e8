// One moment in a square, and the rules that lead to the next. It knows nothing about the screen.
part goals, red_ground, roles

import ./chain { Chain, Wave }
import ./grid { Cell, Heading }
import ./level { Goal, Level }
import ./paths
import ./person { Id, Person, you }
import ./sight

pub type Move = walk(Heading) | wait | wave(Id)

// `chain` is none until the player has waved. A goal stays in `achieved` once it's there.
pub type Square {
  pub readonly level: Frozen<Level>,
  pub readonly people: List<Person>,
  pub readonly chain: Chain? = none,
  pub readonly achieved: List<Goal> = [],
  pub readonly steps: Size = 0,
}
  claim @people.size == @level.cast.size
  claim if @chain is some(chain) { chain.crowd == @people.size }
  // No two people are ever in the same place.
  claim every a in 0..@people.size {
    every b in 0..a { @people[a].at != @people[b].at }
  }
  // Nobody is ever in the water, a flower bed, a tree or a wall, and nobody is on a bench but a
  // sitter who hasn't got up yet.
  claim every id, somebody in @people {
    @level.ground.tile(somebody.at) is :paving | :gate | :doormat
      or (@level.ground.tile(somebody.at) is :bench
        and @level.cast[id].role is :sitter
        and somebody.at == @level.start[id].at)
  }

pub fn Square.new(level: Level) -> Square {
  Square { level: Frozen.of(level), people: level.start }
}

pub fn Square.ids(self) -> List<Id> { List.filled_by(@people.size, id => id) }

pub fn Square.is_at_gate(self) -> Bool { @level.ground.tile(@people[you].at) is :gate }

pub fn Square.is_won(self) -> Bool { @is_at_gate() and @has_every_goal() and @captor() is none }

pub fn Square.is_over(self) -> Bool { @is_won() or @captor() is not none }

pub fn Square.can_wave_to(self, id: Id) -> Bool {
  @chain is none
    and you < id < @people.size
    and sight.is_clear(@level.ground, @people[you].at, @people[id].at)
}

pub fn Square.in_air(self) -> List<Wave> {
  if @chain is some(chain) { copy chain.in_air() } else { [] }
}

// Returns whose wave this person will answer when the player next steps or waits.
pub fn Square.choice(self, id: Id) -> Id? {
  require id < @people.size

  // Nobody answers a wave that they can't see, or that wasn't aimed their way.
  claim if result is some(waver) {
    any wave in @in_air() { wave.by == waver and @could_answer(id, wave) }
  }

  // Everybody who could answer a wave does, and answers only the nearest.
  claim every wave in @in_air() {
    if @could_answer(id, wave) { result is some(waver) and not @prefers(id, wave.by, waver) }
  }

  (try @chain).choice(@level.ground, @people, id)
}

// Whether this person sees the wave coming their way, and hasn't answered its waver yet.
spec fn Square.could_answer(self, id: Id, wave: Wave) -> Bool {
  (from, target) = (@people[wave.by].at, @people[wave.meant_for].at)
  id != you
    and sight.can_see(@level.ground, @people[id], from)
    and sight.is_aimed_at(from, target, @people[id].at)
    and not @waves().has(Wave { by: id, meant_for: wave.by })
}

// Whether `a` is nearer to this person than `b` is, or as near and earlier in the cast.
spec fn Square.prefers(self, id: Id, a: Id, b: Id) -> Bool {
  to_a = @people[id].at.distance_squared(@people[a].at)
  to_b = @people[id].at.distance_squared(@people[b].at)
  to_a < to_b or (to_a == to_b and a < b)
}

// Every wave so far.
pub spec fn Square.waves(self) -> [Wave] {
  if @chain is some(chain) { chain.waves } else { [] }
}

// Everybody who is about to answer this person's wave.
pub fn Square.takers(self, waver: Id) -> List<Id> {
  @ids().filter(id => @choice(id) == some(waver))
}

// Returns false, and changes nothing, if the move isn't possible or the game is over. This
// does make a step that the red ground stops, which gets the player collared: see red_ground.stet.
pub fn Square.play(edit self, move: Move) -> Bool {
  claim result or identical(self, old self)
  claim if move is :wait { result == not (old self).is_over() }
  claim if move is :wave(id) {
    result == (not (old self).is_over() and (old self).can_wave_to(id))
  }

  // There's only one wave, and it doesn't move anybody.
  claim if move is :wave(_) and (old @chain) is not none { not result }
  claim if move is :wave(_) { @people == old @people }

  // A chain is never dropped or restarted, and a step moves it on by one beat until it's over.
  claim if (old @chain) is some(was) {
    @chain is some(now)
      and now.beats == was.beats + if result and not was.is_over() { 1 } else { 0 }
  }

  claim if (old @chain) is none and move is not :wave(_) { @chain is none }

  // The player's wave is for the one they picked. No wave is ever forgotten.
  claim if result and move is :wave(id) { @in_air() == [Wave { by: you, meant_for: id }] }
  claim if result { @waves() == (old self).waves() + @in_air() }

  // After a step, the waves in the air are just the answers that people chose before it.
  claim if result and move is not :wave(_) {
    every answer in @in_air() { (old self).choice(answer.by) == some(answer.meant_for) }
  }

  claim if result and move is not :wave(_) {
    every id in 0..@people.size {
      if (old self).choice(id) is some(waver) { @in_air().has(Wave { by: id, meant_for: waver }) }
    }
  }

  // Nobody jumps or cuts a corner, and nobody gets past somebody else by changing places with them.
  claim @level == old @level and @people.size == (old @people).size
  claim every id in 0..@people.size { blocks_apart((old @people)[id].at, @people[id].at) <= 1 }
  claim every a in 0..@people.size {
    every b in 0..a {
      @people[a].at != (old @people)[b].at or @people[b].at != (old @people)[a].at
    }
  }

  // The player goes just where they're told to, whenever that's open ground with nobody on it.
  claim if move is :wait { @people[you].at == (old @people)[you].at }
  claim if move is :walk(heading) {
    result == (not (old self).is_over() and (old self).has_room(you, heading))
      and if result { some(@people[you].at) == (old @people)[you].at.next(heading) }
  }

  // A goal stays met, and no move helps in a hopeless square.
  claim every goal in @level.goals {
    if (old @achieved).has(goal) { @achieved.has(goal) }
  }

  claim if (old self).is_hopeless() { @is_hopeless() }

  if @is_over() { return false }

  // People react to the waves as they saw them, before anybody moved.
  before = @people
  match move {
    :wave(id) => return @wave_to(id)
    :walk(direction) => if not @step(you, direction) { return false }
    :wait => {}
  }

  if edit @chain is some(chain) { chain.advance(@level.ground, before) }
  spec stepped = @people
  for id in 0..@people.size {
    invariant @people.size == stepped.size and @people[you].at == stepped[you].at
    invariant every later in id..@people.size { @people[later].at == stepped[later].at }
    invariant every each_id in 0..@people.size {
      blocks_apart(before[each_id].at, @people[each_id].at) <= 1
    }

    invariant every a in 0..@people.size {
      every b in 0..a { @people[b].at != before[a].at }
    }

    invariant every sitter in 0..@people.size {
      if not @has_waved(sitter) and @level.cast[sitter].role is :sitter {
        @people[sitter].at == before[sitter].at
      }
    }

    @act(id)
  }

  @turn_heads()
  @achieved = @level.goals.filter(goal => @achieved.has(goal) or @meets(goal))
  @steps += 1
  true
}

// The square as `play` would leave it.
pub spec fn Square.after(self, move: Move) -> Square {
  var next = copy self
  _ = next.play(move)
  next
}

// The number of steps between two cells, for somebody with nothing in the way.
spec fn blocks_apart(a: Cell, b: Cell) -> Int { (a.x - b.x).abs() + (a.y - b.y).abs() }

spec fn Square.has_room(self, id: Id, heading: Heading) -> Bool {
  @people[id].at.next(heading) is some(to)
    and @level.ground.tile(to) is :paving | :gate | :doormat
    and every other in @people { other.at != to }
}

// A wave takes no time, so the first answers come with the next step.
fn Square.wave_to(edit self, id: Id) -> Bool {
  if not @can_wave_to(id) { return false }
  @chain = Chain(@people.size, id)
  true
}

fn Square.turn_heads(edit self) {
  claim @people.size == (old @people).size
  claim every id in 0..@people.size { @people[id].at == (old @people)[id].at }

  for wave in @in_air() {
    @people[wave.by].facing = @people[wave.by].at.direction_to(@people[wave.meant_for].at)
  }
}

fn Square.is_waving(self, id: Id) -> Bool { @in_air().any(wave => wave.by == id) }

pub fn Square.has_waved(self, id: Id) -> Bool {
  @chain is some(chain) and chain.waves.any(wave => wave.by == id)
}

pub fn Square.has_answered(self, id: Id, waver: Id) -> Bool {
  @chain is some(chain) and chain.waves.has(Wave { by: id, meant_for: waver })
}

// This is the only way that anybody moves. It returns false if the way is blocked.
fn Square.step(edit self, id: Id, direction: Heading) -> Bool {
  to = @people[id].at.next(direction) else return false
  if not @is_free(to) { return false }
  @people[id].at = to
  @people[id].facing = direction
  true
}

fn Square.is_free(self, cell: Cell) -> Bool {
  @level.ground.tile(cell).is_walkable and not @people.any(other => other.at == cell)
}
