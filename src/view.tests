// A Session runs the view with no terminal.

// Returns the text on the screen after these keys are typed.
fn screen_after(keys: Str) -> Text {
  var app = App.new(), session = ui.Session.new((80, 24))
  session.send_keys(keys)
  frame = session.render((edit provider) => with ui.View = edit provider { show(edit app) })
  frame.text()
}

test "the arrows, WASD and HJKL all walk" {
  expect screen_after(each("d", "l", "\x1b[C")) == screen_after("dda")
  expect screen_after("d") != screen_after("")
}

test "the edge and the scenery are in the way" {
  expect screen_after("a") == screen_after("")
  expect screen_after("ss") == screen_after("s")
}

test "people are in the way too" { expect screen_after("wwdddddd") == screen_after("wwddddd") }

test "e shows what each person can see, and then stops" {
  expect not screen_after("").contains("+")
  expect screen_after("e").contains("+") and screen_after("e") != screen_after("ee")
  expect screen_after("eee") == screen_after("")
}
