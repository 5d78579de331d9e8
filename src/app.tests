// Walks up to the red ground through the game's keys.
import ./helpers { at }
import ./keyboard { Game, escape }

const quill_would = "Quill would collar you there."
const undo_one = "You can't get across from here. Press b to undo 1 move."

// In The Bore, this stops just south of Quill, with the red ground to the east.
const to_the_edge = "drrrrrrrrr"

test "holding east stops at the edge of the red ground, and leaves nothing more to undo" {
  var game = Game("The Bore")
  story = game.message()
  game.press("s" + "d".repeat(15))
  expect game.app.attempt.now.people[you].at == at(9, 5) and game.screen.contains("Steps: 10 ")
  expect game.message() == quill_would
  game.press("u")
  expect game.app.attempt.now.people[you].at == at(8, 5) and game.screen.contains("Steps: 9 ")
  expect game.message() == story
}

test "the message names the bore who's watching that cell" {
  var game = Game("Two Bores")
  story = game.message()
  game.play("rrru")
  expect game.message() == "Basil would collar you there." and game.screen.contains("Steps: 3 ")
  game.play("rrr")
  expect game.message() == story
  game.play("r")
  expect game.message() == "Cora would collar you there." and game.screen.contains("Steps: 6 ")
}

test "a refused step leaves the chain as it is" {
  var game = Game("Market Day")
  game.play("rrdrrrurKr")
  expect game.message() == quill_would and game.screen.contains("Steps: 8 ")
  expect helpers.cells_with('?', helpers.pictures(game.screen, margin: 1)).has(at(3, 3))  // Kay
  game.press("v")
  expect game.screen.contains("Wave 1 of 1") and game.message().starts_with("Your wave")
  game.press("v?")
  expect game.hint() == undo_one
}

test "a hint stays up below the message, and b works" {
  var game = Game("The Bore")
  game.press("?")
  game.play("rrrrrrruSrrr")
  expect game.screen.contains("Steps: 10 ")
  expect game.message() == quill_would and game.hint() == undo_one
  game.press("b")
  expect game.screen.contains("Steps: 9 ")
  expect game.hint() == "You can still get across, in 6 more steps. That's 2 over par."
}

test "a bore who turns toward the player still collars them" {
  var game = Game("Two Bores")
  game.play("rrrB.")
  expect game.message().starts_with("Basil has you by the sleeve.")
}

test "the lane is open while the bore is distracted, and he collars whoever dawdles in it" {
  var game = Game("The Bore")
  game.play("rrrrrrSrrdrrrr")
  expect game.message().starts_with("You're across, in 13 steps!")
  game.press(escape)
  expect game.screen.contains("★ The Bore")

  game.press("\r")
  game.play("rrrrrrSrrdrr...")
  expect game.message().starts_with("Quill has you by the sleeve.")
}

test "a step onto a ! is made if its bore turns away meanwhile, as Two Bores' hints need" {
  var game = Game("Two Bores")
  game.press("???")
  game.play("rrrrrrdEddr")
  expect helpers.cells_with('!', helpers.pictures(game.screen, margin: 1)).has(at(8, 7))
  expect game.hint() == "Step east."
  game.play("rrurrr")
  expect game.message().starts_with("You're across, in 16 steps")
}

test "the message goes with the next move, bump, undo or anything that's opened" {
  var plain = Game("The Bore"), refused = Game("The Bore")
  plain.play(to_the_edge)
  refused.play(to_the_edge + "r")
  expect refused.message() == quill_would

  // Quill is to the north, and the water to the south.
  keys = each("a", ".", "w", "s", "u", "r", "?", "t", "e", " ", "{escape}\r")
  plain.press(keys)
  refused.press(keys)
  expect refused.screen == plain.screen
}

test "the red ground stops a step from the tip or the eyes too, and closes them as a bump does" {
  var game = Game("The Bore")
  game.press("??")
  game.play(to_the_edge + "r")
  screen = copy game.screen
  game.press(each("td", "ed"))
  expect game.screen == screen and game.message() == quill_would
}
