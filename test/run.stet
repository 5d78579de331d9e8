// Types into the built program, and checks what it draws.
//
// Keep this to starting, a key or two and quitting. Test whole screens with a ui.Session.
import ./game { wait_for }

fn main() {
  game.run((terminal, edit screen) => {
    terminal.add("\rw  ddddddddsdddd".bytes)
    wait_for(terminal, edit screen, "You're across")
    terminal.add("v".bytes)
    wait_for(terminal, edit screen, "Your wave was meant for Ada")

    // The replay moves on by itself.
    wait_for(terminal, edit screen, "Ada's wave was meant for you")
    terminal.add("q".bytes)
    wait_for(terminal, edit screen, "Nothing is saved. Quit? Press y or n.")
    terminal.add("y".bytes)
  })
}
