// Skipping ahead with z, as a player sees it.
import ./player { Player }

const to_the_bell = "a" + "s".repeat(12)
const riding_the_bell = to_the_bell + "bgl     "
const riding_the_cannon = "{"d".repeat(25)}{"s".repeat(27)}aaabbblg{" ".repeat(25)}ddd   "

fn paused_after(keys: Str) -> Player {
  var player = Player.new()
  player.press("p" + keys)
  player
}

fn shows(screen: Str, phrases: [Str]) -> Bool { phrases.all(words => screen.contains(words)) }

// Presses z, checks that it did just what this many presses of . do, and returns the screen.
fn Player.skip(edit self, beats: Int, key: Str = "z") -> ignorable Text {
  var waiter = copy @app
  for _ in 0..beats { waiter.play(:wait) }
  screen = @press(key)
  expect @app.to_save() == waiter.to_save() and @app.is_clock_on == waiter.is_clock_on
  expect (@app.refusal is not none) == (beats == 0)
  screen
}

test "z or Z rides the bell up, and the screen says that it's aboard" {
  var player = paused_after(riding_the_bell)
  screen = player.skip(26, each("z", "Z"))
  expect shows(screen, ["ship's bell aboard: 100 gold!", "Depth 0 m", "PAUSED"])
  expect screen.contains("stored 7820.9  breathed 79.1  bagged 0.0  vented 100.0")
}

test "z is refused while nothing drifts, and does nothing in port" {
  var player = paused_after("")
  expect player.skip(0).contains("Nothing is drifting")
  player.press(to_the_bell)
  expect shows(player.skip(0), ["Nothing is drifting", "Tank  980.2 L"])

  port = player.press("h".repeat(12) + "qr")
  before = copy player.app
  expect port.contains("In port") and player.press("z") == port and player.app == before
}

test "z stops when a line holds the load, and when it has sunk to the deck" {
  var player = paused_after(to_the_bell + "bgltyyy     ")
  expect shows(player.skip(8), ["+10.0 light", "g let go", "Tank  837.2 L"])
  expect player.game().loads[0].spot.depth == 9
  expect player.skip(0).contains("Nothing is drifting")

  player.press("vv")
  expect shows(player.skip(5), ["Depth 12 m", "Tank  823.1 L"])
  expect player.game().loads[0].spot.depth == 12
}

test "at the surface, z lands a load that's out of reach, and takes no air" {
  var player = paused_after(to_the_bell + "bl     " + "h".repeat(12))
  account = "stored 7847.2  breathed 52.8"
  expect player.screen().contains(account)
  expect shows(player.skip(14), [account, "ship's bell aboard", "Depth 0 m"])
}

test "a weightless load isn't adrift" {
  var player = paused_after(riding_the_bell + ".".repeat(10) + "l")
  expect shows(player.skip(0), ["Nothing is drifting", "+0.0 light", "Tank  840.5 L"])
  expect player.game().loads[0].spot.depth == 8

  player.press("k")
  expect shows(player.skip(15), ["ship's bell aboard", "stored 7819.1"])
}

test "z stops after 50 beats, and another carries on" {
  var player = paused_after(riding_the_cannon)
  expect shows(player.skip(50), ["+10.0 rising", "g let go", "Depth 4 m", "Tank  100.7 L"])
  expect shows(player.skip(6), ["Gold 500", "Depth 1 m", "Tank   93.2 L"])
}

test "with the clock running, z leaves it running" {
  var player = Player.new()
  player.press(riding_the_bell)
  expect shows(player.skip(26), ["Gold 100", "p pause"]) and player.app.is_clock_running()
}

test "z does nothing behind a dialog, after a blackout or on the account" {
  var player = paused_after(
    each(
      riding_the_bell + "?",
      riding_the_bell + "m",
      riding_the_bell + "q",
      to_the_bell + "bl" + ".".repeat(380) + "     " + ".".repeat(20),
      "qr\rqr\rqr",
    )
  )

  expect not player.app.is_playing()
  screen = player.screen()
  before = copy player.app
  expect player.press(each("z", "Z")) == screen and player.app == before
}
