// What each role does in a step, apart from answering waves.
part of square

// What somebody does in one step, apart from answering a wave.
fn Square.act(edit self, id: Id) {
  require id < @people.size

  claim @people.size == (old @people).size
  claim every other in 0..@people.size {
    if other != id or id == you { @people[other].at == (old @people)[other].at }
  }

  claim blocks_apart((old @people)[id].at, @people[id].at) <= 1

  claim if @level.cast[id].role is :sitter and not @has_waved(id) {
    @people[id].at == (old @people)[id].at
  }

  is_answering = @is_waving(id)
  edit distracted_for = @people[id].distracted_for
  distracted_for = if is_answering { person.distraction_steps } else { max(distracted_for - 1, 0) }
  is_distracted = distracted_for > 0
  match @level.cast[id].role {
    :player | :bystander | :acquaintance | :old_friend => {}
    :walker | :postman => if not is_distracted { @stroll(id) }
    :bore => if not is_distracted { @people[id].facing = @level.cast[id].facing }
    :sitter => if @is_seated(id) and @has_waved(id) { _ = @step(id, @level.cast[id].facing) }
    :shy => if @has_found_partner(id) and not is_answering {
      @approach(id, level.partner(@level.cast, id))
    }
  }
}

// A walker goes up and down one line, and spends a step turning around when the way is blocked.
fn Square.stroll(edit self, id: Id) {
  outward = @level.cast[id].facing
  heading = if @people[id].is_walking_back { outward.opposite() } else { outward }
  if @step(id, heading) { return }
  @people[id].is_walking_back = not @people[id].is_walking_back
  @people[id].facing = heading.opposite()
}

fn Square.approach(edit self, id: Id, other: Id) {
  (from, to) = (@people[id].at, @people[other].at)
  match paths.first_step(from, to, cell => @is_free(cell)) {
    some(direction) => _ = @step(id, direction)
    none => @people[id].facing = from.direction_to(to)
  }
}

pub fn Square.is_seated(self, id: Id) -> Bool { @level.ground.tile(@people[id].at) is :bench }

pub fn Square.has_found_partner(self, id: Id) -> Bool {
  @level.cast[id].role is :old_friend | :shy and @have_noticed(id, level.partner(@level.cast, id))
}
