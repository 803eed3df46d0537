// How an expedition ends, and leaving a wreck, as a player sees them.
import ./finds
import ./load { Load }
import ./openings { bell_aboard, bell_landing, to_the_bell, to_the_plate }
import ./player { Player, shows }
import ./wreck

test "a blackout ends the expedition, and r goes to port" {
  var player = Player.new()
  expect player.press("s".repeat(500)).contains("Your tank ran dry.")
  expect player.press("r").contains("Purse 0  Air 7000.0 L")
}

test "a blackout in the beat that lands the last find still halves the pay" {
  var player = Player.paused_after("")
  player.raise(finds.in_wreck(:marigold).filter(find => find != :bell))

  // The last dive begins 10 m to the right of the bell, with a full tank.
  while not player.game().is_surfaced() { player.play_undrawn("h") }
  player.play_undrawn("a".repeat(wreck.width) + "d".repeat(26))
  player.play_undrawn("{"a".repeat(10)}{"s".repeat(11)}bl{".".repeat(388)}     {".".repeat(26)}")

  screen = player.screen()
  expect screen.contains("Your tank ran dry.") and not screen.contains("The wreck is bare")
  expect shows(screen, ["8 of 8 finds", "2500 gold goes into your purse."])
  expect player.press("r").contains("Purse 2500")
}

test "when the air is spent, the screen says so, and q quits" {
  set_time_limit(120s)
  var player = Player.after(bell_aboard)
  while player.game().ending is none {
    player.app.play(:move(if player.game().is_surfaced() { :down } else { :up }))
  }

  screen = player.screen()
  expect screen.contains("The last of the air is gone.") and screen.starts_with("Swim back   0.0 L")
  expect screen.contains("You raised 1 of 8 finds") and screen.contains("100 of 5000 gold")
  player.press("q")
  expect player.session.has_quit()
}

test "kit that's left on a find is named first, and then lost" {
  var player = Player.paused_after(to_the_bell + "bbbblt " + "h".repeat(12))
  expect player.press("q").contains("you'd leave 4 bags, 1 block of lead and 1 line behind.")
  expect player.press("r").contains("Purse 0  Air 7927.2 L  Kit 1 bag, 3 blocks of lead and 1 line")
  expect player.press("u").contains("There's nothing to undo.")
  screen = player.press("\r")
  expect screen.contains("bagged 0.0") and screen.contains("bag ×1")
}

test "under water, r is refused with the reason, and the question stays" {
  var player = Player.paused_after(bell_landing(350) + ".")
  before = copy player.app.season
  expect not player.press("q").contains("under water")
  screen = player.press("r")
  expect screen.contains("while under water") and screen.contains("Sail for home?")
  expect screen.contains("Tank   37.6 L") and screen.contains("Depth 12 m")
  expect not player.press("n").contains("under water") and player.app.season == before
}

test "the inside of each wreck is dark on arrival, whatever was seen of the last" {
  var player = Player.after(to_the_plate + "h".repeat(30) + "qr\r")
  expect player.app.sight == Player.over(:santa_lucia).app.sight
  expect not player.app.sight.has_seen(Load.new(:swivel_gun).spot)
}
