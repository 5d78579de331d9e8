// When a goal is met, and when it no longer can be.
part of square

pub fn Square.has_every_goal(self) -> Bool { @level.goals.all(goal => @achieved.has(goal)) }

fn Square.meets(self, goal: Goal) -> Bool {
  match goal {
    :get_wave(id) | :distract(id) => @has_waved(id)
    :stop_at_door(id) => @is_waving(id) and @level.ground.tile(@people[id].at) is :doormat
    :empty_bench => not @ids().any(id => @is_seated(id))
    :reunite(a, b) => @have_noticed(a, b)
    :bring_together(a, b) =>
      @have_noticed(a, b) and @people[a].at.distance_squared(@people[b].at) == 1
  }
}

// Two people have noticed each other once each has answered the other.
fn Square.have_noticed(self, a: Id, b: Id) -> Bool { @has_answered(a, b) and @has_answered(b, a) }

// Returns whether the chain has ended without doing what some goal needs.
pub fn Square.is_hopeless(self) -> Bool {
  // `play` claims that a hopeless square stays so. Together, these say that it's really lost.
  claim if result { not @has_every_goal() and not @is_won() }

  @chain is some(chain)
    and chain.is_over()
    and not @level.goals.all(goal => @achieved.has(goal) or @is_on_its_way(goal))
}

// Returns whether a goal needs no more waves, but only time.
fn Square.is_on_its_way(self, goal: Goal) -> Bool {
  match goal {
    :get_wave(id) | :distract(id) => @has_waved(id)
    :stop_at_door(_) => false
    :empty_bench => @ids().all(id => not @is_seated(id) or @has_waved(id))
    :reunite(a, b) | :bring_together(a, b) => @have_noticed(a, b)
  }
}
