// Tries the replay through the game's keys, and checks what it says against what really happened.
import random
import ./board
import ./keyboard { Game, any_of, down, escape, left, right, screen_after, up }
import ./levels
import ./person { Id }

test "the replay shows whom each wave was meant for, and who took it by mistake" {
  first = screen_after("ww  ddv")
  expect first.contains("Wave 1 of 3") and first.contains("[A←]") and first.contains("•")
  expect first.contains("Your wave was meant for Ada, who was right to take it.")
  expect first.contains("Bruno took it by mistake.")

  second = screen_after("ww  ddv" + each("d", right, "ddda"))
  expect second.contains("Ada's wave was meant for you.") and second.contains("[@ ]")
  expect second.contains("Nobody took it by mistake.")
}

test "the replay needs a wave, and leaves the game as it was" {
  expect screen_after("v") == screen_after("")
  expect screen_after("ww  ddvdd" + each("v", escape)) == screen_after("ww  dd")
}

test "the replay plays by itself, stops at the end and can be played again" {
  var game = Game("Good Morning")
  game.play("wwAdd")
  game.press("v")
  for wave in [1, 2, 3, 3] {
    expect game.screen.contains("Wave {wave} of 3")
    game.let_pass(2500ms)
  }

  game.press(" ")
  expect game.screen.contains("Wave 1 of 3")
}

test "the bottom row lists the replay's keys" {
  expect screen_after("w  v").lines()[23].trim()
    == "space pause  left earlier  right later  escape back  q quit"
}

test "Up and Down step through the replay as Left and Right do, and stop at its end" {
  var game = Game("Good Morning")
  game.play("wA.")
  for (key, wave) in [("v", 1), (right, 2), (down, 3), (down, 3), (up, 2), (left, 1)] {
    game.press(key)
    expect game.screen.contains("Wave {wave} of 3")
  }
}

test "a replay that's paused or stepped by hand stays put, and goes on from there" {
  var game = Game("Good Morning")
  game.play("wwAdd")
  game.press("v")
  game.let_pass(2500ms)
  expect game.screen.contains("Wave 2 of 3")
  game.press(each(" ", "{right}{left}", "{left}{right}"))
  game.let_pass(10s)
  expect game.screen.contains("Wave 2 of 3")

  game.press(" ")
  expect game.screen.contains("Wave 2 of 3")
  game.let_pass(2500ms)
  expect game.screen.contains("Wave 3 of 3")
}

test "the replay's list picks out the wave that's shown, on any page" {
  // Market Day's tip leads to more waves than fit on a page.
  var game = Game("Market Day")
  game.play("ddsdLddsddddwddd")
  game.press("v")
  square = copy game.app.attempt.now
  waves = square.chain?.waves else []
  expect waves.size > board.rows
  for wave in waves {
    (by, meant_for) = (square.level.cast[wave.by].name, square.level.cast[wave.meant_for].name)
    expect game.highlighted().lines()[0].trim() == "{by} → {meant_for}"
    game.press("d")
  }
}

// Opens the replay, returns what it says of each wave, and closes it again.
fn read_replay(edit game: Game) -> List<Text> {
  var messages = List<Text>()
  for position in 0..(game.app.attempt.now.chain?.waves.size else 0) {
    game.press(if position == 0 { "v" } else { "d" })
    messages.push(game.message())
  }

  game.press("v")
  messages
}

test "in the middle of a chain, the replay says who was about to answer" {
  var game = Game("Good Morning")
  game.play("wA")
  before_the_answers: List<Text> = [
    "Your wave was meant for Ada, who was about to take it. Bruno was about to take it by mistake.",
  ]
  expect read_replay(edit game) == before_the_answers

  game.play(".")
  expect read_replay(edit game) == [
    "Your wave was meant for Ada, who was right to take it. Bruno took it by mistake.",
    "Ada's wave was meant for you. Nobody took it by mistake.",
    "Bruno's wave was meant for you. Nobody took it by mistake.",
  ]

  game.press("u")
  expect read_replay(edit game) == before_the_answers
}

test "a player who waits by the red ground is told that the bore was about to take the wave" {
  var game = Game("The Bore")
  game.play("dddddddwSdd.")
  told = read_replay(edit game)
  expect told[1].ends_with(". Rosa took it by mistake.")
  expect told[3]
    == "Sam's wave was meant for Rosa, who had already answered Sam. Quill was about to take it by mistake."
}

test "of two waves that were left in the air, the replay says which was about to be chosen" {
  var game = Game("The Bore")
  game.play("dddddddSdw")
  expect game.app.attempt.now.captor() is not none
  told = read_replay(edit game)
  expect told[1].ends_with(". Quill and Rosa took it by mistake.")
  expect told[2..] == [
    "Quill's wave was meant for Sam, who was about to take it. Nobody took it by mistake.",
    "Rosa's wave was meant for Sam, who was about to choose Quill's wave over it. Nobody took it by mistake.",
  ]
}

test "several people were about to take a wave by mistake" {
  var game = Game("Market Day")
  game.play("ddsdddwdK.")
  expect read_replay(edit game)[1]
    == "Kay's wave was meant for you. Leo and Quill were about to take it by mistake."

  game = Game("Market Day")
  game.play("ddsdddwdKwd")
  expect game.app.attempt.now.captor() is not none
  expect read_replay(edit game).has(
    "Jun's wave was meant for Kay, who was about to choose Leo's wave over it. Gil and Hana were about to take it by mistake."
  )
}

// Returns whom the replay's words about a wave give as taking it, in the order of the cast.
fn named_takers(
  message: Str,
  square: Square,
  wave: Wave,
  rightly: Str,
  mistakenly: Str,
) -> List<Id> {
  (meaning, some(mistakes)) = message.cut_text(". ") else panic("it isn't two sentences")
  square.ids().filter(id => if id == wave.meant_for {
    meaning.ends_with(rightly)
  } else {
    mistakes.ends_with(mistakenly) and mistakes.contains(square.level.cast[id].name)
  })
}

// Checks the replay's words about a wave against the answers that were given in the next moment.
fn check_report(message: Str, attempt: Attempt, wave: Wave) {
  now = attempt.now
  moments = attempt.past + [Frozen.of(now)]
  sent = moments.find_where(square => square.in_air().has(wave)) else panic("it was never sent")
  answers = moments.get(sent + 1)?.in_air() else []
  expect named_takers(message, now, wave, "was right to take it", "took it by mistake.")
    == answers.filter(answer => answer.meant_for == wave.by).map(answer => answer.by)

  is_in_air = now.in_air().has(wave)
  expect named_takers(message, now, wave, "was about to take it", "about to take it by mistake.")
    == if is_in_air { now.takers(wave.by) } else { [] }

  for rival, character in now.level.cast {
    if message.contains("who chose {character.name}'s wave") {
      expect answers.has(Wave { by: wave.meant_for, meant_for: rival })
    }

    if message.contains("who was about to choose {character.name}'s wave") {
      expect is_in_air and now.choice(wave.meant_for) == some(rival)
    }
  }
}

test "whenever the replay is opened, it says that a wave was taken just if it was answered" (
  seed: u64,
) {
  var rng = random.new(seed), game = Game(levels.all[rng.below(levels.all.size)].title)
  for (count, choices) in [(14, "wsddd"), (1, " "), (3, "\t\t "), (8, "  wasdu")] {
    for _ in 0..count {
      game.press(any_of(edit rng, choices))
      waves = copy game.app.attempt.now.chain?.waves else continue
      for position, message in read_replay(edit game) {
        check_report(message, game.app.attempt, waves[position])
      }
    }
  }
}
