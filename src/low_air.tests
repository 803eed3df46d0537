// What a player is told, and may still do, as the air runs out.
import ./finds { Find }
import ./player { Player }

test "the diver is told that it's too late only once it is" {
  // At 10 m the way back takes 13.5 litres, and a beat takes 2. The strokes at 1 m even them out.
  var player = Player.new()
  screen = player.press("s" + ".".repeat(10) + "s".repeat(9) + ".".repeat(480))
  expect screen.contains("Swim back  13.5 L ↑  Tank   13.5 L") and screen.contains("Low air!")
  expect player.press(".").contains("There isn't enough air left to swim back.")
}

test "a dive on an empty tank is refused" {
  var player = Player.with_no_air()
  expect player.screen().contains("Air stored 0.0") and player.screen().contains("+2.1 light")
  before = player.app
  screen = player.press("s")
  expect screen.contains("no air to dive on") and screen.contains("Depth 0 m  Dive 1")
  expect player.game() == before.season.expedition() and player.app.beats == before.beats
}

test "a nudge from the surface on an empty tank is refused, and the find can still be landed" {
  var player = Player.with_no_air()
  player.press("g")
  before = copy player.game()
  expect player.press("d").contains("no air to dive on")
  expect player.game() == before and before.held == Int(Find.bell)

  screen = player.press("y" + ".".repeat(9))
  expect screen.contains("The last of the air is gone.") and screen.contains("100 of 5000 gold")
  expect screen.contains("ship's bell aboard: 100 gold!")
}

test "a sinking load can't pull a diver with an empty tank under, and can be let go" {
  var player = Player.with_no_air()
  expect player.press("gl").contains("-7.9 sinking")
  expect not player.press(".").contains("no air to dive on")
  expect player.press(".").contains("no air to dive on")
  expect player.press(each("g", "h", "w")).contains("Depth 0 m") and player.game().held is none
  expect player.game().loads[Int(Find.bell)].spot.depth == 2
}
