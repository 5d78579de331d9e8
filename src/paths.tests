import random

// Returns each cell's number of steps from `to` through free cells, by improving on guesses until
// none can be improved. It has nothing for a cell that's cut off.
fn model_distances(to: Cell, free: Set<Cell>) -> Map<Cell, Int> {
  var distances = Map.of_pairs([(to, 0)]), has_changed = true
  while has_changed {
    has_changed = false
    for cell in free {
      nearest = nearest_beside(cell, distances) else continue
      if distances.get(cell) is some(known) and known <= nearest + 1 { continue }
      distances[cell] = nearest + 1
      has_changed = true
    }
  }

  distances
}

fn nearest_beside(cell: Cell, distances: Map<Cell, Int>) -> Int? {
  distances
    .filter_map((other, steps) => if (other.x - cell.x).abs() + (other.y - cell.y).abs() == 1 {
      some(steps)
    } else {
      none
    })
    .min()
}

test "the first step is along a shortest way, among any obstacles" (seed: u64) {
  var rng = random.new(seed), places = copy grid.cells
  rng.shuffle(edit places)
  (from, to) = (places[0], places[1])
  free = Set.of(places[2 + rng.below(60)..])
  distances = model_distances(to, free)
  step = first_step(from, to, cell => free.has(cell))
  match nearest_beside(from, distances) {
    some(left) if left > 0 => {
      direction = step else panic("it found no way")
      next = from.next(direction) else panic("it left the square")
      expect grid.walking_directions.has(direction) and distances.get(next) == some(left)
    }
    else => expect step is none
  }
}
