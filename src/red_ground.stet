// The red ground is the cells where a bore would collar the player, as that bore faces now.
//
// Its rule is that a step onto it is refused if it would get the player collared. `bore_in_way`
// finds those steps, and `App.play` refuses them. `Square.play` and `Attempt.play` don't, since
// making the step is the only way to find out where the bores will be facing after it.
part of square

// Returns the bore whose red ground this cell is, or the first in the cast if it's shared.
pub fn Square.red_ground_owner(self, cell: Cell) -> Id? {
  for id, character in @level.cast {
    if character.role is :bore and sight.is_on_red_ground(@level.ground, @people[id], cell) {
      return id
    }
  }

  none
}

spec fn Square.is_red_ground_of(self, id: Id, cell: Cell) -> Bool {
  @level.cast[id].role is :bore and sight.is_on_red_ground(@level.ground, @people[id], cell)
}

// Whether the cell next to the player is some bore's red ground.
pub spec fn Square.is_red_ground_toward(self, heading: Heading) -> Bool {
  @people[you].at.next(heading) is some(to)
    and any id in 0..@people.size { @is_red_ground_of(id, to) }
}

pub fn Square.captor(self) -> Id? {
  // The player is collared just when they're on a bore's red ground, and by such a bore.
  claim (result is not none) == any id in 0..@people.size { @is_red_ground_of(id, @people[you].at) }
  claim if result is some(id) { id < @people.size and @is_red_ground_of(id, @people[you].at) }

  @red_ground_owner(@people[you].at)
}

// Returns the bore whose red ground stops this move. A bore who turns away during the step doesn't
// stop it, and the best way across Two Bores depends on that.
pub fn Square.bore_in_way(self, move: Move) -> Id? {
  // It's just the steps onto open red ground that would end with the player collared.
  claim (result is not none)
    == (move is :walk(heading)
      and not @is_over()
      and @has_room(you, heading)
      and @is_red_ground_toward(heading)
      and @after(move).captor() is not none)

  // That cell is this bore's red ground.
  claim if result is some(id) {
    move is :walk(heading)
      and @people[you].at.next(heading) is some(to)
      and id < @people.size
      and @is_red_ground_of(id, to)
  }

  :walk(heading) = move else return none
  bore = try @red_ground_owner(try @people[you].at.next(heading))
  var next = copy self
  if next.play(move) and next.captor() is not none { bore } else { none }
}

// A step that the red ground stops would have ended the attempt without a win. So no way to win has
// one, and chart.stet and outlook.stet can search by `Square.play` alone.
pub proof fn a_stopped_step_loses(square: Square, move: Move) {
  require square.bore_in_way(move) is not none

  claim square.after(move).is_over() and not square.after(move).is_won()
}
