// No key may take more than a second. The slowest is the first ? in a square, which charts it.
import /src/levels
import ./game { wait_for }

fn main() {
  for id, level in levels.all {
    game.run((terminal, edit screen) => {
      terminal.add("{"s".repeat(id)}\r".bytes)
      wait_for(terminal, edit screen, "? hint")
      start = Clock.monotonic()
      terminal.add("?".bytes)
      wait_for(terminal, edit screen, "in {level.par} more steps. That's par.")
      taken = Clock.monotonic() - start
      if taken > 1s { panic("the first hint in {level.title} took {taken}") }
      terminal.add("q".bytes)
    })
  }
}
