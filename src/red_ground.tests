// Tries the red ground in small squares, and then walks up to it through the game's keys.
import random
import ./grid
import ./helpers { after, at, bore_by_the_gate, cast, level_with }
import ./keyboard { Game, escape, message_row }
import ./levels

test "a step onto a bore's red ground would end the game, so that bore is in its way" {
  edge = after(bore_by_the_gate(), "dd")
  expect edge.captor() is none and edge.bore_in_way(:walk(:east)) == 2
  expect edge.bore_in_way(each(Move.wait, Move.walk(:west), Move.wave(1))) is none

  var square = after(bore_by_the_gate(), "ddd")
  expect square.captor() == 2 and not square.is_won()
  expect not square.play(each(Move.wait, Move.walk(:west), Move.wave(1)))
}

test "being collared in the gateway isn't a win" {
  expect after(level_with("@ . > . . . B", [cast("B", :bore, :west)]), "Bdd").is_won()
  expect not after(level_with("@ . > . . B", [cast("B", :bore, :west)]), "Bdd").is_won()
}

test "a red gateway is in the way, but scenery or a person on the red ground is just a bump" {
  bore = cast("B", :bore, :west)
  expect Square(level_with("@ > . . B", [bore])).bore_in_way(:walk(:east)) == 1

  (row, others) =
    each(("@ ~ . . B", [bore][..]), ("@ A . . B", [bore, cast("A", :bystander, :east)][..]))
  expect Square(level_with(row, others)).bore_in_way(:walk(:east)) is none
}

test "of two bores whose red ground has a cell, the first in the cast is in the way" {
  (a, b) = (cast("A", :bore, :west), cast("B", :bore, :west))
  level = level_with("@ . . . A . . . . . . . > . . . . B", each([a, b], [b, a]))
  expect Square(level).bore_in_way(:walk(:east)) == 1
}

test "a bore who turns during the step is still in the way, if it's to face the player" {
  level = level_with("@ . . . B . . . . . . . >", [cast("B", :bore, :west)])
  waved = after(level, "B")
  expect waved.choice(1) == you and waved.bore_in_way(:walk(:east)) == 1
}

const quill_would = "Quill would collar you there."
const undo_one = "You can't get across from here. Press b to undo 1 move."

// In The Bore, this stops just south of Quill, with the red ground to the east.
const to_the_edge = "sddddddddd"

test "holding east stops at the edge of the red ground, and leaves nothing more to undo" {
  var game = Game("The Bore")
  story = game.message()
  game.press("s" + "d".repeat(15))
  expect game.app.attempt.now.people[you].at == at(9, 5) and game.screen.contains("Steps: 10 ")
  expect game.message() == quill_would
  game.press("u")
  expect game.app.attempt.now.people[you].at == at(8, 5) and game.screen.contains("Steps: 9 ")
  expect game.message() == story
}

test "The Bore's story tells how the red ground works, and is whole above a hint" {
  var game = Game("The Bore")
  game.press("?")
  expect game.message() == game.app.attempt.now.level.story
  expect game.hint() == "You can still get across, in 13 more steps. That's par."
  expect not game.message().contains("steps on the red ground")
  expect Warning.all.all(warning => game.message().contains(warning.words))
  expect game.message().ends_with("He looks back four steps after his last wave.")
}

// What a story or a tip may say about being stopped or collared, with moves in The Bore and a last
// key that put it to the test, and the message that bears it out.
table Warning | words: Str                                      | script: Str      | key: Str | outcome: Str {
  watching    | "can't pass the red ground while he's watching" | to_the_edge      | "d"      | "Quill would collar you there."
  turning     | "collar you if he turns and finds you there"    | "ddddddSddsdd.." | "."      | "Quill has you by the sleeve."
}

test "whatever a story or a tip says about the red ground or being collared really happens" {
  for puzzle in levels.all {
    for clause in "{puzzle.story} {puzzle.tip}".split_in(ascii_set(".,")) {
      if not clause.contains("collar") and not clause.contains("red ground") { continue }
      warning = Warning.all.first_where(known => clause.contains(known.words))
        else panic("nothing bears out: {clause}")
      var game = Game("The Bore")
      game.play(warning.script)
      game.press(warning.key)
      expect game.message().starts_with(warning.outcome)
    }
  }
}

test "the message names the bore whose red ground it is" {
  var game = Game("Two Bores")
  story = game.message()
  game.play("ddd")
  game.press("w")
  expect game.message() == "Basil would collar you there." and game.screen.contains("Steps: 3 ")
  game.play("ddd")
  expect game.message() == story
  game.press("d")
  expect game.message() == "Cora would collar you there." and game.screen.contains("Steps: 6 ")
}

test "a refused step leaves the chain as it is" {
  var game = Game("Market Day")
  game.play("ddsdddwdK")
  game.press("d")
  expect game.message() == quill_would and game.screen.contains("Steps: 8 ")
  expect helpers.cells_with('?', helpers.pictures(game.screen, margin: 1)).has(at(3, 3))  // Kay
  game.press("v")
  expect game.screen.contains("Wave 1 of 1") and game.message().starts_with("Your wave")
  game.press("v?")
  expect game.hint() == undo_one
}

test "a hint stays up below the message, and b works" {
  var game = Game("The Bore")
  game.press("?")
  game.play("dddddddwSdd")
  game.press("d")
  expect game.screen.contains("Steps: 10 ")
  expect game.message() == quill_would and game.hint() == undo_one
  game.press("b")
  expect game.screen.contains("Steps: 9 ")
  expect game.hint() == "You can still get across, in 6 more steps. That's 2 over par."
}

test "a bore who turns toward the player still collars them" {
  var game = Game("Two Bores")
  game.play("dddB.")
  expect game.message().starts_with("Basil has you by the sleeve.")
}

test "the lane is open while the bore is distracted, and he collars whoever dawdles in it" {
  var game = Game("The Bore")
  game.play("ddddddSddsdddd")
  expect game.message().starts_with("You're across, in 13 steps!")
  game.press(escape)
  expect game.screen.contains("★ The Bore")

  game.press("\r")
  game.play(helpers.collared_in_the_lane)
  expect game.message().starts_with("Quill has you by the sleeve.")
}

test "a step onto a ! is made if its bore turns away meanwhile, as Two Bores' hints need" {
  var game = Game("Two Bores")
  game.press("???")
  game.play("ddddddsEssd")
  expect helpers.cells_with('!', helpers.pictures(game.screen, margin: 1)).has(at(8, 7))
  expect game.hint() == "Step east."
  game.play("ddwddd")
  expect game.message().starts_with("You're across, in 16 steps")
}

test "the message goes with the next move, bump, undo or anything that's opened" {
  var plain = Game("The Bore"), refused = Game("The Bore")
  plain.play(to_the_edge)
  refused.play(to_the_edge)
  refused.press("d")
  expect refused.message() == quill_would

  // Quill is to the north, and the water to the south.
  keys = each("a", ".", "w", "s", "u", "r", "?", "t", "e", " ", "{escape}\r")
  plain.press(keys)
  refused.press(keys)
  expect refused.screen == plain.screen
}

test "the red ground stops a step from the tip or the eyes too, and closes them as a bump does" {
  var game = Game("The Bore")
  game.press("??")
  game.play(to_the_edge)
  game.press("d")
  screen = copy game.screen
  game.press(each("td", "ed"))
  expect game.screen == screen and game.message() == quill_would
}

test "under random keys, a step onto a drawn ! never collars, and a refusal changes nothing else" (
  seed: u64,
) {
  var rng = random.new(seed)
  starts = [("The Bore", "ddddddd"), ("Two Bores", "dddddd"), ("Market Day", "ddsdddwd")]
  (title, near_a_bore) = starts[rng.below(starts.size)]
  var game = Game(title)
  game.play(near_a_bore)
  game.press(" {"\t".repeat(rng.below(7))} ")
  for _ in 0..20 {
    if game.app.attempt.now.is_over() { game.press("u") }
    (before, screen) = (copy game.app.attempt, copy game.screen)
    heading = grid.walking_directions[if rng.below(2) == 0 { 1 } else { rng.below(4) }]
    is_marked = before.now.people[you].at.next(heading) is some(cell)
      and helpers.cells_with('!', helpers.pictures(screen, margin: 1)).has(cell)
    game.press("{helpers.letter_for(before.now.level, :walk(heading))}")
    is_refused = game.message().ends_with("would collar you there.")
    if is_marked {
      expect not game.message().contains("by the sleeve")
      expect is_refused == (game.app.attempt == before)
    }

    if is_refused {
      expect game.app.attempt == before
      expect game.screen.lines()[..message_row] == screen.lines()[..message_row]
    }
  }
}
