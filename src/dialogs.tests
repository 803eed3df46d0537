// The help, the list of finds and the questions about quitting. The question about a new season is
// in account.tests.
import ./messages
import ./openings { bell_landing }
import ./player { Player, screen_after, shows }

// ## The help

test "the help fits on the screen, and the game waits behind it" {
  var player = Player.new()
  screen = player.press("s?s")
  expect messages.help.lines().all(line => screen.contains(line))
  expect screen.contains("z skips up to 50 while a load drifts. A new air warning stops it.")
  expect player.look_away(3).contains("breathed 1.1")
  expect player.press("?s").contains("Depth 2 m")
}

test "the help explains the season in full, at sea and in port" {
  screen = screen_after(each("?", "qr?"))
  expect messages.help.lines().all(line => screen.contains(line)) and not screen.contains("…")
  expect shows(screen, [
    "m lists", "blackout", "u undoes", "2,000 L", "score", "gold.save", "--save FILE",
  ])
}

// ## The list of finds

test "m shows and hides the finds, and the game waits behind them" {
  var player = Player.new()
  screen = player.press("sms")
  expect screen.contains("ship's bell          30 kg            12 m     100")
  expect screen.count(" kg ") == 8 and not screen.contains("aboard") and not screen.contains("…")
  expect player.look_away(3).contains("breathed 1.1")
  expect not player.press("m").contains("gold bullion")
  expect player.look_away(1).contains("breathed 2.2")
}

test "the list of finds marks those aboard, even once the expedition is over" {
  screen = screen_after("p{bell_landing(each(0, 368))}.m")
  expect screen.contains("12 m     100  aboard") and screen.count("aboard") == 1
}

test "Enter leaves the list open, and q closes it without asking about quitting" {
  var player = Player.paused_after("")
  diving = player.screen()
  expect player.press("m\r").contains("The finds of the Marigold")
  expect player.press("q") == diving
}

test "after a blackout the list opens but the help doesn't, and a second q quits" {
  var player = Player.paused_after("s".repeat(500))
  ending = player.screen()
  expect ending.contains("Your tank ran dry.") and player.press("?") == ending
  expect player.press("m").contains("The finds of the Marigold")
  expect player.press("q") == ending and not player.session.has_quit()
  player.press("q")
  expect player.session.has_quit()
}

// ## Quitting

test "q asks before it quits" {
  var player = Player.new()
  expect player.press("q").contains("Sail for home?")
  expect not player.press("n").contains("Sail for home?") and not player.session.has_quit()
  player.press("qy")
  expect player.session.has_quit()
}

test "the game waits behind the question about quitting" {
  var player = Player.after("sqs")
  expect player.look_away(3).contains("breathed 1.1")
  player.press("n")
  expect player.look_away(1).contains("breathed 2.2")
}

test "in port, nothing is bought behind the help or the question about quitting" {
  var player = Player.in_port_with_5000()
  before = player.screen()
  expect player.press("?1").contains("Esc closes") and player.press("\r") == before
  expect player.press("q1\r").contains("Quit?") and player.press("n") == before
  player.press("qy")
  expect player.session.has_quit()
}

test "in port, m does nothing, r leaves the question open, and Esc closes it" {
  var player = Player.paused_after("qr")
  port = player.screen()
  expect port.contains("In port") and player.press("m") == port
  asking = player.press("q")
  expect asking.contains("Quit?") and player.press("r") == asking
  expect player.press("\x1b") == port
}
