// A Session runs the view with no terminal.

// Returns the text on the screen after these keys are typed.
fn screen_after(keys: Str) -> Text {
  var app = App.new(), session = ui.Session.new((80, 24))
  session.send_keys(keys)
  frame = session.render((edit provider) => with ui.View = edit provider { show(edit app) })
  frame.text()
}

test "the arrows, WASD and HJKL all walk" {
  expect screen_after(each("d", "l", "\x1b[C")) == screen_after("d")
  expect screen_after(each("dwas", "lkhj", "\x1b[C\x1b[A\x1b[D\x1b[B")) == screen_after("....")
  expect screen_after("d") != screen_after("")
}

test "the edge and the scenery are in the way" {
  expect screen_after("a") == screen_after("")
  expect screen_after("ss") == screen_after("s")
}

test "people are in the way too" { expect screen_after("wwdddddd") == screen_after("wwddddd") }

test "e shows what each person can see, and then stops" {
  expect not screen_after("").contains("+")
  expect screen_after("e").contains("+") and screen_after("e") != screen_after("ee")
  expect screen_after("eee") == screen_after("")
}

test "aiming shows who would take the wave, and can be called off" {
  expect screen_after("ww ").contains("Wave to Ada? Ada and Bruno would take it")
  expect screen_after("ww " + each("d", "\t", "a")).contains("Wave to Bruno?")
  expect screen_after("ww dd") == screen_after("ww ")
  expect screen_after("ww \x1b") == screen_after("ww")
}

test "a wave is told beat by beat, and its goals are ticked off" {
  expect screen_after("ww  ").contains("You wave to Ada. Ada and Bruno wonder: was that for me?")
  expect screen_after("ww  ").contains("· Make Ada wave")
  expect screen_after("ww   ").contains("Ada waves back at you. Bruno waves back at you.")
  expect screen_after("ww   ").contains("✓ Make Ada wave")
  expect screen_after("ww  ssdddddddddddd").contains("You're across, in 16 steps!")
}

test "undo takes back a step, a beat of the chain or the wave itself" {
  expect screen_after("ww  ddu") == screen_after("ww  d")
  expect screen_after("ww  du") == screen_after("ww  ")
  expect screen_after("ww  u") == screen_after("ww")
  expect screen_after("u") == screen_after("")
}

test "a bump leaves nothing to undo" { expect screen_after("wau") == screen_after("") }

test "restart puts everybody back" { expect screen_after("ww  ddr") == screen_after("") }
