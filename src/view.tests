// A Session runs the view with no terminal.

// Returns the text on the screen after these keys are typed.
fn screen_after(keys: Str) -> Text {
  var app = App.new(), session = ui.Session.new((80, 24))
  session.send_keys(keys)
  frame = session.render((edit provider) => with ui.View = edit provider { show(edit app) })
  frame.text()
}

test "arrows and letters both swim" {
  expect screen_after("").contains("Depth 0 m")
  expect screen_after("ss\x1b[B").contains("Depth 3 m")
}

test "the view follows the diver down to the seabed" {
  expect not screen_after("").contains("▒▒▒")
  expect screen_after("a".repeat(17) + "s".repeat(26)).contains("▒▒▒")
}

test "the screen accounts for the air" {
  screen = screen_after("ss")
  expect screen.contains("Tank  997.7 L") and screen.contains("stored 7997.7  breathed 2.3")
}

test "the screen shows the air to swim back, and h takes that way" {
  expect screen_after("sss").contains("Swim back   2.3 L ↑")
  expect screen_after("sssh").contains("Swim back   1.1 L ↑")
}

const to_the_bell = "a" + "s".repeat(12)

test "the screen shows the load within reach, and its bag" {
  screen = screen_after(to_the_bell + "b  ")
  expect screen.contains("ship's bell") and screen.contains("weighs 30  lift 18.1")
  expect screen.contains("bagged 40.0") and screen.contains("▗▄▖")
}

test "the screen says why a key did nothing" {
  expect screen_after(to_the_bell + " ").contains("It has no bag.")
}

test "a find below deck is hidden until the lamp reaches it" {
  to_the_hatch = "d".repeat(8) + "s".repeat(15)
  expect not screen_after(to_the_hatch).contains("(o)")
  expect screen_after(to_the_hatch + "a".repeat(6)).contains("(o)")
}
