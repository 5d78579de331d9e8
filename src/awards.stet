// What a win earns.
import ./square { Square }

pub table Award | symbol: Str {
  crossed       | "✓"
  star          | "★"
}

pub table Win | award: Award {
  in_par      | :star
  over_par    | :crossed
  with_help   | :crossed
}

// Returns none if the square hasn't been won.
pub fn Win.of(square: Square, had_help: Bool) -> Win? {
  if not square.is_won() { return none }
  if had_help { :with_help } else if square.steps <= square.level.par { :in_par } else { :over_par }
}
