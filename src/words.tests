import ./helpers { after, cast, level_with }

test "the replay says why a wave went unanswered" {
  turned_away = level_with("@ . . A . . . . . . . . >", [cast("A", :bystander, :east)])
  expect reveal_wave(after(turned_away, "A"), Wave { by: you, meant_for: 1 })
    == "Your wave was meant for A, who never saw it.\nNobody took it by mistake."

  three = level_with("C . B . @ . A . . . . . >", [
    cast("A", :bystander, :west),
    cast("B", :bystander, :east),
    cast("C", :bystander, :east),
  ])
  expect excuse(after(three, "A.."), Wave { by: 3, meant_for: 1 }) == "chose B's wave over it"
  expect excuse(after(three, "A..."), Wave { by: 1, meant_for: 2 }) == "had already answered A"
}
