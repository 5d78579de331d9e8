// Tries the keys that work all over the game.
import ./keyboard { Game, escape }

const question = "Nothing is saved. Quit? Press y or n."

// A win in Good Morning.
const in_par = "uArrrrrrrrdrrrr"

test "once a square is crossed, q asks first, and n or Esc goes back to the game as it was" {
  var game = Game("Good Morning")
  game.play(in_par)
  game.press("\rd?")
  walking = copy game.screen
  game.press("q")
  expect not game.has_quit() and game.screen.contains(question)
  asking = copy game.screen
  game.press("qdr")
  expect not game.has_quit() and game.screen == asking
  game.press("n")
  expect game.screen == walking and walking.contains("Behind You") and walking.contains("Steps: 1 ")
  expect game.hint().starts_with("You can still get across")

  game.press(" ")
  aiming = copy game.screen
  game.press("q{escape}")
  expect game.screen == aiming and game.message().starts_with("Wave to")

  game.press("{escape}{escape}")
  expect game.screen.contains("★ Good Morning")
  game.press("q")
  expect not game.has_quit() and game.screen.contains(question)
  game.press("y")
  expect game.has_quit()
}

test "before any square is crossed, q quits at once" {
  var game = Game("Good Morning")
  game.play("uArrr")
  game.press("q")
  expect game.has_quit()
}
