// Tries the keys that have more than one spelling, and q, which works all over the game.
import random
import ./helpers { first_win }
import ./keyboard { Game, any_of, down, escape, left, right, screen_after, screen_from_menu, up }

// Every key but those that quit or answer the question, with the commonest ones more than once.
const playing_keys = "wasdddhjkl.    \t\retv?bur\x7f"

test "the arrows, WASD and HJKL all walk" {
  expect screen_after(each("d", "l", right)) == screen_after("d")
  expect screen_after(each("dwas", "lkhj", "{right}{up}{left}{down}")) == screen_after("....")
  expect screen_after("d") != screen_after("")
}

test "keys that arrive together do what they do one by one" (seed: u64) {
  var rng = random.new(seed), together = Game.at_menu(), one_by_one = Game.at_menu()
  var keys = "\r" + ["", "ww  dd", first_win.replace("A", "  ")][rng.below(3)]
  for _ in 0..10 { keys.add(any_of(edit rng, playing_keys.replace("?", ""))) }
  together.press_at_once(keys)
  one_by_one.press(keys)
  expect together.screen == one_by_one.screen
}

test "Backspace undoes" { expect screen_after("ww  d\x7f") == screen_after("ww  ") }

test "Backspace undoes in a terminal that sends it as Ctrl-H, and a plain h still walks west" {
  var game = Game("Good Morning")
  game.press("ddd\x08")
  expect game.screen.contains("Steps: 2 ")
  game.press("h")
  expect game.screen.contains("Steps: 3 ") and game.app.attempt.now.people[0].at.x == 1

  game.press("r")
  game.play(first_win)
  game.press("\x08")
  expect game.screen.contains("Steps: 13 ") and not game.app.attempt.now.is_won()
}

test "under random keys, the two codes for Backspace do the same on every screen" (seed: u64) {
  var rng = random.new(seed), with_delete = Game("Good Morning"), with_ctrl_h = Game("Good Morning")
  start = if rng.below(2) == 0 { first_win } else { "wAdd" }
  with_delete.play(start)
  with_ctrl_h.play(start)
  for _ in 0..20 {
    key = any_of(edit rng, "{playing_keys}{escape}qn\x7f\x7f\x7f\x7f")
    with_delete.press(key)
    with_ctrl_h.press(key.replace("\x7f", "\x08"))
    expect with_ctrl_h.screen == with_delete.screen
    if with_delete.has_quit() { return }
  }
}

const question = "Nothing is saved. Quit? Press y or n."

test "once a square is crossed, q asks first, and n or Esc goes back to the game as it was" {
  var game = Game("Good Morning")
  game.play(first_win)
  game.press("\rd?")
  walking = copy game.screen
  game.press("q")
  expect not game.has_quit() and game.screen.contains(question)
  asking = copy game.screen
  game.press("qdr")
  expect not game.has_quit() and game.screen == asking
  game.press("n")
  expect game.screen == walking and walking.contains("Behind You") and walking.contains("Steps: 1 ")
  expect game.hint().starts_with("You can still get across")

  game.press(" ")
  aiming = copy game.screen
  game.press("q{escape}")
  expect game.screen == aiming and game.message().starts_with("Wave to")

  game.press("{escape}{escape}")
  expect game.screen.contains("★ Good Morning")
  game.press("q")
  expect not game.has_quit() and game.screen.contains(question)
  game.press("y")
  expect game.has_quit()
}

test "before any square is crossed, q quits at once" {
  var game = Game("Good Morning")
  game.play("wAddd")
  game.press("q")
  expect game.has_quit()
}

test "with a ✓ or a ★, q alone never ends the game, and declining changes nothing" (seed: u64) {
  var rng = random.new(seed), game = Game("Good Morning")
  game.play(".".repeat(rng.below(2)) + first_win)

  // These lead to the win, the replay, the menu, a hint, the aim, the eyes and the tip.
  starts = ["", "v", escape, "\r??", "\r? \t", "\r?e", "\r?t"]
  game.press(starts[rng.below(starts.size)])
  for _ in 0..12 {
    (app, screen) = (copy game.app, copy game.screen)
    game.press("q")
    expect not game.has_quit() and game.screen.contains(question)
    asking = copy game.screen
    game.press(any_of(edit rng, "{playing_keys}qqqYN"))
    game.let_pass(3s)  // That's long enough for the replay to move on.
    expect not game.has_quit() and game.screen == asking
    game.press(any_of(edit rng, "n{escape}"))
    expect not game.has_quit() and game.app == app and game.screen == screen

    game.press(any_of(edit rng, "{playing_keys}{escape}{escape}yn"))
    expect not game.has_quit()
  }
}

test "q asks even if the only win has been undone or restarted" {
  var game = Game("Good Morning")
  game.play(first_win)
  game.press(each("uq", "rq"))
  expect not game.has_quit() and game.screen.contains(question)
  expect game.row(23) == "y quit  n stay"
}

test "the replay waits while the game asks, and then plays on" {
  var game = Game("Good Morning")
  game.play(first_win)
  game.press("v")
  game.let_pass(2500ms)
  game.press("q")
  game.let_pass(10s)
  game.press("n")
  expect game.screen.contains("Wave 2 of 3")
  game.let_pass(2500ms)
  expect game.screen.contains("Wave 3 of 3")
}

test "in a terminal that's too small, q quits at once, and a hidden question can't be answered" {
  var game = Game("Good Morning")
  game.play(first_win)
  game.press(each("", "q"))
  screen = copy game.screen
  game.resize(79, 24)
  game.press("yn{escape}")
  expect not game.has_quit() and not game.screen.contains(question)
  game.resize(80, 24)
  expect game.screen == screen

  game.resize(80, 23)
  game.press("q")
  expect game.has_quit()
}

test "a terminal of any size can be drawn on, and takes q" (columns: u8, rows: u8) {
  var game = Game.at_menu(columns, rows)
  game.press("\r")
  expect game.screen.contains("Make Ada wave") == (columns >= 80 and rows >= 24)
  game.press("q")
  expect game.has_quit()
}

test "a terminal that's too small says so, and only takes q" {
  var game = Game.at_menu(60, 20)
  game.press("\rdd")
  expect game.screen.contains("at least 80 by 24")
  game.resize(80, 24)
  expect game.screen == screen_from_menu("")

  game.resize(60, 20)
  game.press("q")
  expect game.has_quit()
}
