// A Session runs the view with no terminal.

// Returns the text on the screen after these keys are typed.
fn screen_after(keys: Str) -> Text {
  var game = Game.new(), session = ui.Session.new((80, 24))
  session.send_keys(keys)
  frame = session.render((edit provider) => with ui.View = edit provider { show(edit game) })
  frame.text()
}

test "arrows and letters both swim" {
  expect screen_after("").contains("Depth 0 m")
  expect screen_after("ss\x1b[B").contains("Depth 3 m")
}

test "the view follows the diver down to the seabed" {
  expect not screen_after("").contains("▒▒▒")
  expect screen_after("a".repeat(17) + "s".repeat(26)).contains("▒▒▒")
}

test "the screen accounts for the air" {
  screen = screen_after("ss")
  expect screen.contains("Tank  997.7 L") and screen.contains("stored 5997.7  breathed 2.3")
}

test "the screen shows the air to swim back, and h takes that way" {
  expect screen_after("sss").contains("Swim back   2.3 L ↑")
  expect screen_after("sssh").contains("Swim back   1.1 L ↑")
}
