// Skipping ahead with z, as a player sees it.
import ./app { App }
import ./messages
import ./openings {
  after_wasting, bell_spill, mid_lift, out_of_air, riding_the_bell, to_the_bell, two_rising,
  watching_the_bell,
}
import ./player { Player, shows }
import ./presses { Presses, playing_keys }

// The diver holds the cannon at 28 m, in open water, and three more puffs will lift it.
const cannon_rigged = "{"d".repeat(25)}{"s".repeat(27)}aaabbblg{" ".repeat(25)}ddd"
const riding_the_cannon = cannon_rigged + "   "
const watching_the_cannon = cannon_rigged + "g   "

// Presses z, checks that it did just what this many presses of . do, and returns the screen.
fn Player.skip(edit self, beats: Int, key: Str = "z") -> ignorable Text {
  var waiter = copy @app
  for _ in 0..beats { waiter.play(:wait) }
  screen = @press(key)
  expect @app.to_save() == waiter.to_save() and @app.is_clock_on == waiter.is_clock_on
  expect (@app.refusal is not none) == (beats == 0)
  screen
}

test "z or Z rides the bell up, and the screen says that it's aboard" {
  var player = Player.paused_after(riding_the_bell)
  screen = player.skip(26, each("z", "Z"))
  expect shows(screen, ["ship's bell aboard: 100 gold!", "Depth 0 m", "PAUSED"])
  expect screen.contains("stored 7820.9  breathed 79.1  bagged 0.0  vented 100.0")
}

test "z is refused while nothing drifts, and does nothing in port" {
  var player = Player.paused_after("")
  expect player.skip(0).contains("Nothing is drifting")
  player.press(to_the_bell)
  expect shows(player.skip(0), ["Nothing is drifting", "Tank  980.2 L"])

  port = player.press("h".repeat(12) + "qr")
  before = copy player.app
  expect port.contains("In port") and player.press("z") == port and player.app == before
}

test "z stops when a line holds the load, and when it has sunk to the deck" {
  var player = Player.paused_after(to_the_bell + "bgltyyy     ")
  expect shows(player.skip(8), ["+10.0 light", "g let go", "Tank  837.2 L"])
  expect player.game().loads[0].spot.depth == 9
  expect player.skip(0).contains("Nothing is drifting")

  player.press("vv")
  expect shows(player.skip(5), ["Depth 12 m", "Tank  823.1 L"])
  expect player.game().loads[0].spot.depth == 12
}

test "at the surface, z lands a load that's out of reach, and takes no air" {
  var player = Player.paused_after(watching_the_bell(0) + "h".repeat(12))
  account = "stored 7847.2  breathed 52.8"
  expect player.screen().contains(account)
  expect shows(player.skip(14), [account, "ship's bell aboard", "Depth 0 m"])
}

test "a weightless load isn't adrift" {
  var player = Player.paused_after(mid_lift + "l")
  expect shows(player.skip(0), ["Nothing is drifting", "+0.0 light", "Tank  840.5 L"])
  expect player.game().loads[0].spot.depth == 8

  player.press("k")
  expect shows(player.skip(15), ["ship's bell aboard", "stored 7819.1"])
}

test "z stops after 50 beats, and another carries on" {
  var player = Player.paused_after(riding_the_cannon)
  expect shows(player.skip(50), ["+10.0 rising", "g let go", "Depth 4 m", "Tank  100.7 L"])
  expect shows(player.skip(6), ["Gold 500", "Depth 1 m", "Tank   93.2 L"])
}

test "with the clock running, z leaves it running" {
  var player = Player.after(riding_the_bell)
  expect shows(player.skip(26), ["Gold 100", "p pause"]) and player.app.is_clock_running()
}

test "z does nothing behind a dialog, after a blackout or on the account" {
  var player = Player.paused_after(
    each(
      riding_the_bell + "?",
      riding_the_bell + "m",
      riding_the_bell + "q",
      watching_the_bell(380) + ".".repeat(20),
      "qr\rqr\rqr",
    )
  )

  expect not player.app.is_playing()
  screen = player.screen()
  before = copy player.app
  expect player.press(each("z", "Z")) == screen and player.app == before
}

test "z stops when the warning of low air comes on, in good time to head back" {
  var player = Player.paused_after(watching_the_cannon)
  expect not player.screen().contains("Low air!")
  expect shows(player.skip(21), ["Low air!", "Tank  146.7 L", "bronze cannon  at 18 m"])

  var bolder = copy player
  expect bolder.skip(20).contains("Tank   70.7 L")
  expect player.press("." + "h".repeat(29)).contains("Depth 0 m") and player.game().ending is none
}

test "after z has stopped at the warning, another lands the bell" {
  var player = Player.paused_after(watching_the_bell(340))
  expect shows(player.skip(9), ["Low air!", "Tank   97.0 L", "ship's bell  at 9 m"])
  expect shows(player.skip(17), ["ship's bell aboard", "Tank   59.6 L"])
}

// The bell takes 26 beats to land, and the warning comes on after 349 waits in all.
test "wherever in a z the warning falls, z stops in that beat" {
  set_time_limit(120s)
  waits = each(320..=352)
  var player = Player.paused_after(watching_the_bell(waits))
  until_warned = 349 - waits
  screen = player.skip(if 0 < until_warned < 26 { until_warned } else { 26 })
  expect screen.contains("Low air!") == (until_warned <= 26)
}

test "a warning that shows already doesn't stop z, or hide its landing" {
  var player = Player.paused_after(watching_the_bell(358))
  expect player.screen().contains("Low air!")
  expect shows(player.skip(26), ["Tank   20.0 L", "Low air!", "ship's bell aboard: 100 gold!"])
}

test "z stops short of the air to swim back, and is then refused" {
  var player = Player.paused_after(watching_the_bell(375))
  expect shows(player.skip(10), ["Swim back  17.6 L", "Tank   17.8 L", "Low air!", "rising"])
  expect shows(player.skip(0), ["You need it to swim back.", "Low air!"])
  expect player.press("h".repeat(12)).contains("Depth 0 m") and player.game().ending is none
}

test "z is refused once it's too late to swim back, though . still waits" {
  var player = Player.paused_after(watching_the_bell(375) + ".".repeat(11))
  expect shows(player.skip(0), ["You need it to swim back.", "Tank   15.6 L"])
  expect player.press(".").contains("Tank   13.4 L")
}

test "from the surface, z doesn't let a sinking load drown the diver" {
  var player = Player.paused_after(after_wasting(390) + "glll")
  expect shows(player.screen(), ["Depth 0 m", "Tank   20.4 L", "-10.0 sinking"])
  player.press("z")
  expect not player.game().is_surfaced() and player.game().loads[0].heading() == :down

  // The diver gets back conscious, with too little left to dive again.
  expect player.press("h".repeat(8)).contains("Depth 0 m") and player.game().ending == :air_spent
}

test "with an empty tank, z stops before a sinking load would pull the diver under" {
  var player = Player.paused_after(out_of_air + "gl")
  expect player.skip(1).contains("Depth 0 m")
  expect player.skip(0).contains("no air to dive on")
}

test "a slip and a spill in different beats are both told, and stay for 5 s" {
  var player = Player.paused_after(to_the_bell + "bg     ")
  news = [
    "You lose your grip on the ship's bell!",
    "The bags spill, and down goes the ship's bell.",
  ]
  expect shows(player.skip(23), news)
  player.session.advance(4900ms)
  expect shows(player.screen(), news)
  player.session.advance(100ms)
  expect not player.screen().contains("The bags spill")
}

test "a z that brings no news leaves the earlier news showing" {
  var player = Player.paused_after(bell_spill(0) + ".")
  expect shows(player.press("z"), ["Tank  816.4 L", "down goes the ship's bell"])
  expect player.game().loads[0].spot.depth == 12
}

test "finds that land in different beats are all named" {
  var player = Player.paused_after(two_rising(head_start: 52))
  expect player.screen().contains("Gold 0")
  screen = player.skip(26)
  expect shows(screen, ["captain's chest aboard: 200 gold!", "ship's bell aboard: 100 gold!"])
}

fn is_warned(app: App) -> Bool {
  messages.notices(app, app.season.expedition()).any(((words, _)) => words.starts_with("Low air!"))
}

// A slow model of z, which presses . and looks at what came of it. Returns how many beats z takes,
// and the words for each landing and spill in them.
fn by_waiting(take app: App) -> (Int, List<Text>) {
  var beats = 0, told = List<Text>()
  was_warned = is_warned(app)
  while beats < 50 {
    before = copy app.season.expedition()
    app.play(:wait)
    after = app.season.expedition()
    is_drifting = before.loads.any(tied => tied.heading() is not none)
    is_safe = after.ending != :blacked_out and after.air.tank >= after.air_to_swim_back()
    if app.refusal is not none or not is_drifting or not is_safe { break }

    beats += 1
    for at, tied in after.loads {
      if tied.air > 0 or before.loads[at].air == 0 { continue }
      title = tied.find.title
      told.push(if tied.is_aboard { "haul the {title} aboard" } else { "down goes the {title}" })
    }

    if is_warned(app) and not was_warned { break }
  }

  (beats, told)
}

const starts: List<Text> = [
  riding_the_bell,
  riding_the_cannon,
  two_rising(head_start: 52),
  to_the_bell + "bgltyyy     ",
  watching_the_cannon,
  watching_the_bell(340),
  watching_the_bell(370),
  after_wasting(390) + "glll",
]

test "whatever was pressed before, z is just so many waits, and tells all" (presses: Presses<5>) {
  set_time_limit(120s)
  var player = Player.paused_after(starts[each(0..starts.size)])
  for press in presses {
    player.press(press.key(among: playing_keys).repeat(press.times % 4))
    if not player.app.is_playing() { return }

    (beats, told) = by_waiting(player.app)
    screen = player.skip(beats)
    expect told.all(words => screen.contains(words)) and not screen.contains("…")
  }
}
