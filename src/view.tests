// Checks what's written around the board, and that it all fits.
import ./helpers { first_win }
import ./keyboard { Game, escape, screen_after }
import ./levels
import ./solver

test "a wave is told beat by beat, and its goals are ticked off" {
  expect screen_after("ww  ").contains("You wave to Ada. Ada and Bruno wonder: was that for me?")
  expect screen_after("ww  ").contains("· Make Ada wave")
  expect screen_after("ww   ").contains("Ada waves back at you. Bruno waves back at you.")
  expect screen_after("ww   ").contains("✓ Make Ada wave")
  expect screen_after("ww  ssdddddddddddd").contains("You're across, in 16 steps!")
}

test "every tip is shown whole on a screen of 80 by 24" {
  puzzle = levels.all[each(0..levels.all.size)]
  var game = Game(puzzle.title)
  game.press("t")

  // The tip hides the hint, so it may run on into that row.
  expect "{game.message()} {game.hint()}".trim() == "Tip: {puzzle.tip}"
}

test "the whole game can be won by its keys, and every screen on the way fits" {
  set_time_limit(120s)
  var game = Game.at_menu()
  for puzzle in levels.all {
    game.press("\rt")
    expect game.screen.contains("Tip:")
    game.play(solver.shortest_win(puzzle) else panic("it can't be won"))
    game.press("v")
    for _ in 0..20 {
      game.press("d")
      expect game.screen.contains("meant for")
    }

    game.press("v")
    expect game.screen.contains("Nobody could have done it in fewer.")
  }

  game.press("\r")
  expect game.screen.contains("Every square crossed.")
}

test "any keys in any square leave a screen that fits" (square: u8, choices: List<u8>) {
  keys = "wasddd   .\t\ret?burv{escape}"
  var game = Game(levels.all[square % levels.all.size].title)
  for choice in choices.first_items(60) { game.press("{Char(keys[choice % keys.size])}") }
}

test "the gate says why it won't do yet" {
  expect screen_after("d".repeat(12)).contains("You can't leave yet.")
}

test "the gate isn't ticked off until the square is won" {
  expect screen_after("d".repeat(12)).contains("· Leave by the gate")
  var game = Game("Good Morning")
  game.play(first_win)
  expect game.screen.contains("✓ Leave by the gate")
}

test "the bottom row lists ? beside all the other keys" {
  var game = Game("The Bore")
  (script, listed) = each(
    ("", "space wave  . wait  e see  t tip  ? hint  u undo"),
    ("ddddddS", "space wait  e see  t tip  ? hint  v replay  u undo"),
    (helpers.collared_in_the_lane, "? hint  v replay  u undo"),
    ("ddddddSsdddddd", "enter go on  v replay  u undo"),
  )
  game.play(script)
  expect game.row(23) == "{listed}  r reset  escape menu  q quit"
}

test "a larger terminal centers the game" {
  var game = Game("Good Morning")
  small = copy game.screen
  game.resize(100, 30)
  indented = small.lines().map(line => if line.is_empty() { "" } else { " ".repeat(10) + line })
  expect game.screen.trim_end() == "\n\n\n" + indented.join("\n")
}
