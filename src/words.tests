import ./helpers { after, cast, level_with }

test "the replay says why a wave went unanswered" {
  turned_away = level_with("@ . . A . . . . . . . . >", [cast("A", :bystander, :east)])
  expect reveal_wave(after(turned_away, "A"), Wave { by: you, meant_for: 1 })
    == "Your wave was meant for A, who never saw it.\nNobody took it by mistake."

  three = level_with("C . B . @ . A . . . . . >", [
    cast("A", :bystander, :west),
    cast("B", :bystander, :east),
    cast("C", :bystander, :east),
  ])
  expect excuse(after(three, "A.."), Wave { by: 3, meant_for: 1 }) == "chose B's wave over it"
  expect excuse(after(three, "A..."), Wave { by: 1, meant_for: 2 }) == "had already answered A"
}

test "once the waving is over, the player is only sent to the gate if there's a way to it" {
  open = level_with("@ . . . . > . . . . . . B", [cast("B", :bore, :west)])
  expect narration(after(open, each("B..", "B..rrrr"))).ends_with("Head for the gate.")

  watched = level_with("@ . . . . . . . . . > . B", [cast("B", :bore, :west)])
  expect narration(after(watched, "B..")).contains("The way to the gate is blocked.")
}
