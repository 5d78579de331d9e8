import ./helpers { after, cast, level_with, two_answers }
import ./keyboard { Game }
import ./levels
import ./solver

// What a player who has had no help is told.
fn narrated(square: Square) -> Text { narration(square, had_help: false) }

// A scene that the attempt has since moved on from.
fn earlier(square: Square, wave: Wave) -> Scene {
  Scene { square: Frozen.of(square), wave, is_pending: false }
}

test "the replay says why a wave went unanswered" {
  turned_away = level_with("@ . . A . . . . . . . . >", [cast("A", :bystander, :east)])
  expect reveal_wave(earlier(after(turned_away, "A"), Wave { by: you, meant_for: 1 }))
    == "Your wave was meant for A, who never saw it.\nNobody took it by mistake."

  three = level_with("C . B . @ . A . . . . . >", [
    cast("A", :bystander, :west),
    cast("B", :bystander, :east),
    cast("C", :bystander, :east),
  ])
  expect excuse(earlier(after(three, "A.."), Wave { by: 3, meant_for: 1 }))
    == "chose B's wave over it"
  expect excuse(earlier(after(three, "A..."), Wave { by: 1, meant_for: 2 }))
    == "had already answered A"
}

test "somebody who can't see a wave never saw it, even while it's still in the air" {
  turned_away = level_with("@ . . A . . . . . . . . >", [cast("A", :bystander, :east)])
  scene = earlier(after(turned_away, "A"), Wave { by: you, meant_for: 1 })
  expect reveal_wave(Scene { ..scene, is_pending: true }) == reveal_wave(scene)
}

test "once the waving is over, the player is only sent to the gate if there's a way to it" {
  open = level_with("@ . . . . > . . . . . . B", [cast("B", :bore, :west)])
  expect narrated(after(open, each("B..", "B..dddd"))).ends_with("Head for the gate.")

  watched = level_with("@ . . . . . . . . . > . B", [cast("B", :bore, :west)])
  expect narrated(after(watched, "B..")).contains("You can't get across any more.")
}

test "the replay names everybody who took a wave by mistake, and nobody else" {
  // The wave is for C. E has her back to it, and F is too far to the side.
  level = level_with("@ . A . B . C . D . E . > . F", [
    cast("A", :bystander, :west),
    cast("B", :bystander, :west),
    cast("C", :bystander, :west),
    cast("D", :bystander, :west),
    cast("E", :bystander, :east),
    cast("F", :bystander, :west),
  ])
  expect reveal_wave(earlier(after(level, "C"), Wave { by: you, meant_for: 3 }))
    == "Your wave was meant for C, who was right to take it.\nA, B and D took it by mistake."
  expect reveal_wave(earlier(after(level, "E"), Wave { by: you, meant_for: 5 }))
    == "Your wave was meant for E, who never saw it.\nA, B, C and D took it by mistake."
}

test "the replay blames each mistake on the wave that caused it" {
  square = after(two_answers(), "B.")
  expect reveal_wave(earlier(square, Wave { by: 2, meant_for: you }))
    == "B's wave was meant for you.\nC took it by mistake."
  expect reveal_wave(earlier(square, Wave { by: 4, meant_for: you }))
    == "D's wave was meant for you.\nA took it by mistake."
}

test "the player is told to give up only when waiting can't help" {
  pair = level_with("B . @ . . . A . . . . . >", [cast("A", :shy, :west), cast("B", :shy, :east)])
  expect narrated(after(pair, "dddAs.")).contains("you've had your one wave. Undo with u")
  expect narrated(after(pair, "A...."))
    == "The waving has died down. Give them room, and head for the gate."
  expect narrated(after(helpers.level_named("Two Shy People"), "ssddIwwwdddddddddd"))
    == "The waving has died down. Give them time."
}

test "somebody who answers another wave didn't take the one that was meant for them" {
  three = level_with("C . B . @ . A . . . . . >", [
    cast("A", :bystander, :west),
    cast("B", :bystander, :east),
    cast("C", :bystander, :east),
  ])
  expect reveal_wave(earlier(after(three, "A.."), Wave { by: 3, meant_for: 1 }))
    == "C's wave was meant for A, who chose B's wave over it.\nNobody took it by mistake."
}

test "the narration says who is waving to whom, and who will answer" {
  friends = level_with("B . @ . . . A . . . . . >", [
    cast("A", :old_friend, :west),
    cast("B", :old_friend, :east),
  ])
  expect narrated(after(friends, "A.")) == "A waves back at you. B wonders: was that for me?"
  expect narrated(after(friends, "A..")) == "B waves back at A. A wonders: was that for me?"
  expect narrated(after(friends, "A...")) == "A beams at B! Nobody is going to answer."
}

test "a sitter is said to be up, and a walker to stop" {
  var game = Game("The Bench")
  game.play("dddL.")
  expect game.message() == "Lou is up, and waves at you. Olga wonders: was that for me?"

  game = Game("The Post")
  game.play("ddddddddd....Uadd")
  expect game.message()
    == "Tom stops to wave at Vic. Una waves back at Vic. Vic wonders: was that for me?"
}

test "the preview says so if nobody would wave back" {
  turned_away = level_with("@ . . A . . . . . . . . >", [cast("A", :bystander, :east)])
  expect aim(after(turned_away, "A"), 1) == "Wave to A? Nobody would wave back."
}

test "a player who is collared is told by whom" {
  watched = level_with("@ . . . B . . . . . . . >", [cast("B", :bore, :west)])
  expect narrated(after(watched, "d")).starts_with("B has you by the sleeve.")
}

test "the bore's anecdote goes by the steps" {
  var game = Game("The Bore")
  (waits, steps, anecdote) = each(
    ("", 14, "People think that all gravel is the same."),
    (".", 15, "Did I ever tell you about my gutters?"),
  )
  game.play(waits + helpers.collared_in_the_lane)
  expect game.message().starts_with("Quill has you by the sleeve. \"{anecdote}\"")
  expect game.screen.contains("Steps: {steps} ")
}

test "a player who can't get past the bore in time is told to give up" {
  // Quill looks back in two steps, and the gate is ten away.
  square = after(helpers.level_named("The Bore"), "ssdsdQdwwwsw")
  expect narrated(square).ends_with("Undo with u, or restart with r.")
}

test "a player who is cut off from the gate for good is told to give up" {
  // Hal and Ivy are going to meet on the bridge, and Quill has looked back.
  (title, script) = each(("Two Shy People", "ssIwwwwwsws"), ("Market Day", "ssddQwwwwwswsws"))
  square = after(helpers.level_named(title), script)
  expect narrated(square).ends_with("Undo with u, or restart with r.")
}

test "a player who has no step to spare isn't told to wait" {
  (market_day, script) = (helpers.level_named("Market Day"), "sdddLdsdddwd.")
  expect after(market_day, "{script}dddd").is_won()
  expect after(market_day, "{script}.dd").captor() is not none
  expect narrated(after(market_day, script)).lower_ascii().ends_with("head for the gate.")
}

test "wherever a chain has ended in any square, the player is rightly told to go on or give up" {
  set_time_limit(120s)
  for position in solver.positions(levels.all[each(0..levels.all.size)]) {
    square = position.square
    if square.is_over() or square.chain?.is_over() != true { continue }
    (place, told) = ("{square.level.title}: {position.script}", narrated(square))
    expect (place, told.ends_with("Undo with u, or restart with r."))
      == (place, not position.can_be_won)
    if told.contains("time") {
      expect (place, position.can_be_won_after_waiting) == (place, true)
    }
  }
}

test "each kind of goal is worded with the people that it's about" {
  (title, expected) = each(
    ("Good Morning", "Make Ada wave; Make Bruno wave"),
    ("Old Friends", "Reunite Edna & Fritz"),
    ("The Post", "Stop Tom on the mat; Make Una wave"),
    ("Market Day", "Empty the bench; Bring Ida to Jun; Distract Quill"),
  )
  square = Square(helpers.level_named(title))
  expect square.level.goals.map(wanted => goal(square, wanted)).join("; ") == expected
}
