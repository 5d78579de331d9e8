// Where the bores collar the player, and which steps that stops.
part of square

// Returns a bore who would collar the player in this cell.
pub fn Square.bore_near(self, cell: Cell) -> Id? {
  for id, character in @level.cast {
    if character.role is :bore and sight.is_in_earshot(@level.ground, @people[id], cell) {
      return id
    }
  }

  none
}

pub fn Square.captor(self) -> Id? {
  // The player is collared just when they're in a bore's earshot, and by such a bore.
  claim (result is not none) == any id in 0..@people.size { @can_collar(id) }
  claim if result is some(id) { id < @people.size and @can_collar(id) }

  @bore_near(@people[you].at)
}

spec fn Square.can_collar(self, id: Id) -> Bool {
  @level.cast[id].role is :bore and sight.is_in_earshot(@level.ground, @people[id], @people[you].at)
}

// Returns the bore whose red ground stops this move: a step into their earshot that would get the
// player collared. A bore who turns away during the step doesn't stop it, and the best way across
// Two Bores depends on that.
pub fn Square.bore_in_way(self, move: Move) -> Id? {
  // It's just the steps onto open red ground that would end with the player collared.
  claim (result is not none)
    == (move is :walk(heading)
      and not @is_over()
      and @has_room(you, heading)
      and @is_red_toward(heading)
      and @after(move).captor() is not none)

  // The bore is one who is watching that cell.
  claim if result is some(id) {
    move is :walk(heading)
      and @people[you].at.next(heading) is some(to)
      and id < @people.size
      and @is_watching(id, to)
  }

  :walk(heading) = move else return none
  bore = try @bore_near(try @people[you].at.next(heading))
  var next = copy self
  if next.play(move) and next.captor() is not none { bore } else { none }
}

// Whether some bore is watching the cell next to the player.
pub spec fn Square.is_red_toward(self, heading: Heading) -> Bool {
  @people[you].at.next(heading) is some(to) and any id in 0..@people.size { @is_watching(id, to) }
}

spec fn Square.is_watching(self, id: Id, cell: Cell) -> Bool {
  @level.cast[id].role is :bore and sight.is_in_earshot(@level.ground, @people[id], cell)
}
