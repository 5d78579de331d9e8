// Plays README.md's example in the built program, watches the replay run on a real clock, and
// quits.
//
// Whatever doesn't need a real terminal is tested with the Game of src/keyboard.tests.
import ./game { wait_for }

const up = "\x1b[A"
const down = "\x1b[B"
const right = "\x1b[C"

fn main() {
  game.run((terminal, edit screen) => {
    terminal.add("\r{up} ".bytes)
    wait_for(terminal, edit screen, "Wave to Ada? Ada and Bruno would wave back.")
    terminal.add(" ".bytes)
    wait_for(terminal, edit screen, "You wave to Ada. Ada and Bruno wonder: was that for me?")
    terminal.add("{right.repeat(8)}{down}{right.repeat(4)}".bytes)
    wait_for(
      terminal,
      edit screen,
      "You're across, in 14 steps! Nobody could have done it in fewer.",
    )
    wait_for(
      terminal,
      edit screen,
      "Press v to see whom each wave was meant for, or Enter to go on.",
    )
    terminal.add("v".bytes)
    wait_for(terminal, edit screen, "Your wave was meant for Ada")

    // The replay moves on by itself.
    wait_for(terminal, edit screen, "Ada's wave was meant for you")
    terminal.add("q".bytes)
    wait_for(terminal, edit screen, "Nothing is saved. Quit? Press y or n.")
    terminal.add("y".bytes)
  })
}
