// Tries the rules of the interface through the game's keys: moving, aiming, looking, the menu and
// the awards.
import ./helpers { first_win }
import ./keyboard { Game, escape, left, right, screen_after, screen_from_menu }

test "the edge and the scenery are in the way" {
  expect screen_after("a") == screen_after("")
  expect screen_after("ss") == screen_after("s")
}

test "people are in the way too" { expect screen_after("dwwwddddd") == screen_after("dwwwdddd") }

test "nothing but a step or a wait moves a chain on" (choices: List<u8>) {
  var game = Game("Good Morning")
  game.play("wwA")
  waved = copy game.app.attempt
  for choice in choices.first_items(30) {
    // A replay has its own uses for Space and the arrows.
    keys = if game.app.mode is :replaying(_) { " adetv?b\t\r\x1b" } else { "etv?b\t\r\x1b" }
    game.press("{Char(keys[choice % keys.size])}")
    game.let_pass(3s)
    expect game.app.attempt == waved
  }
}

test "undo takes back a step, a beat of the chain or the wave itself" {
  expect screen_after("ww  ddu") == screen_after("ww  d")
  expect screen_after("ww  du") == screen_after("ww  ")
  expect screen_after("ww  u") == screen_after("ww")
  expect screen_after("u") == screen_after("")
}

test "a bump leaves nothing to undo" { expect screen_after("wau") == screen_after("") }

test "restart puts everybody back" { expect screen_after("ww  ddr") == screen_after("") }

test "aiming shows who would take the wave, and can be called off" {
  expect screen_after("ww ").contains("Wave to Ada? Ada and Bruno would wave back")
  expect screen_after("ww " + each("d", "\t", "a")).contains("Wave to Bruno?")
  expect screen_after("ww dd") == screen_after("ww ")
  expect screen_after("ww {escape}") == screen_after("ww")
}

test "Enter waves too, and the wave takes no step" {
  var game = Game("Good Morning")
  game.press("w \r")
  expect game.message() == "You wave to Ada. Ada and Bruno wonder: was that for me?"
  expect game.screen.contains("Steps: 1 ")
}

test "with nobody in sight, Space says so and keeps the wave" {
  behind_the_tree = "ssss\rwwd"  // In The Bench.
  expect screen_from_menu("{behind_the_tree} ").contains("There's nobody in sight to wave to")
  expect screen_from_menu("{behind_the_tree}  a") == screen_from_menu("{behind_the_tree}a")
}

test "e shows what each person can see, and then stops" {
  expect not screen_after("").contains("+")
  expect screen_after("e").contains("+") and screen_after("e") != screen_after("ee")
  expect screen_after("eee") == screen_after("")
}

test "e says whose eyes it looks through" {
  expect screen_after("e").contains("Ada can see") and screen_after("ee").contains("Bruno can see")
}

test "Esc stops looking" { expect screen_after("ww  e{escape}") == screen_after("ww  ") }

test "t shows a tip until the next step" {
  expect screen_after("t").contains("Line them up.")
  expect screen_after("td") == screen_after("d")
}

test "Esc over the tip opens the menu, which puts away the hint that the tip hid" {
  var game = Game("Good Morning")
  story = game.message()
  game.press("?tt")
  expect game.message().starts_with("Tip: ") and game.hint() == ""
  game.press(escape)
  expect game.screen == screen_from_menu("")
  game.press("\r")
  expect game.message() == story and game.hint() == ""
}

test "Esc over the eyes stays in the square, and brings back the hint that they hid" {
  var game = Game("Good Morning")
  game.press("?e{escape}")
  expect game.screen.starts_with("╭ Good Morning")
  expect game.hint() == "You can still get across, in 14 more steps. That's par."
}

test "the menu opens any square, and its selection wraps around" {
  expect screen_from_menu("").contains("Was That for Me")
  expect screen_from_menu("s\r").starts_with("╭ Behind You")
  expect screen_from_menu("w\r").starts_with("╭ {levels.all[levels.all.size - 1].title}")
}

test "Right and Left move the menu's selection too, and Space opens a square" {
  screen = screen_from_menu("{right}{right}{left} ")
  expect screen.starts_with("╭ Behind You") and screen.contains("Steps: 0 ")
}

test "a visit to the menu doesn't lose an unfinished square" {
  expect screen_after("ww  d{escape}\r") == screen_after("ww  d")
}

test "a square that's been won starts afresh from the menu" {
  var game = Game("Good Morning")
  game.play(first_win)
  game.press("{escape}\r")
  expect game.screen == screen_after("")
}

test "a win leads to the next square" {
  var game = Game("Good Morning")
  (waits, verdict) =
    each(("", "Nobody could have done it in fewer."), ("..", "It can be done in 14."))
  game.play(waits + first_win)
  expect game.screen.contains(verdict)
  game.press("\r")
  expect game.screen.starts_with("╭ Behind You")
  expect screen_after("\r") == screen_after("")
}

test "a win in the last square leads to the menu, even if the others haven't been crossed" {
  var game = Game("Market Day")
  afresh = copy game.screen
  game.play("ddsdLddsddddwddd")
  expect game.message().starts_with("You're across, in 15 steps!")
  game.press("\r")

  // The other star is in the key below the list.
  expect game.screen.contains("★ Market Day") and game.screen.count("★") == 2
  expect not game.screen.contains("Every square crossed.")
  game.press("\r")
  expect game.screen == afresh
}

test "the menu remembers the best win" {
  var game = Game("Good Morning")
  game.play("..{first_win}")
  game.press(escape)
  expect game.screen.contains("✓ Good Morning")

  game.press("\r")
  game.play(first_win)
  game.press("r")
  game.play("..{first_win}")
  game.press(escape)
  expect game.screen.contains("★ Good Morning")
}

test "a win that's one step over par gets neither the praise nor the star" {
  var game = Game("Good Morning")
  game.play(".{first_win}")
  expect game.screen.contains("You're across, in 15 steps! It can be done in 14.")
  game.press(escape)
  expect game.screen.contains("✓ Good Morning") and not game.screen.contains("★ Good Morning")
}
