// The reason for a refusal: when it shows, and when it goes.
import ./openings { bell_to_chest, riding_the_bell, to_the_bell, to_the_plate }
import ./player { Player, screen_after, shows }

test "the screen says why a key did nothing" {
  expect screen_after(to_the_bell + " ").contains("It has no bag.")
}

test "the reason for a refusal goes at the next key that plays a beat" {
  expect not screen_after(to_the_bell + " b").contains("It has no bag.")
}

const out_of_reach = "There's no load within reach."

test "the reason outlasts the pause and the dialogs, until a beat is played" {
  var player = Player.paused_after("b")
  expect player.screen().contains(out_of_reach)
  for keys in ["p", "p", "mm", "??", "qn"] { expect player.press(keys).contains(out_of_reach) }

  screen = player.press(".")
  expect screen.contains("Dive!") and not screen.contains(out_of_reach)
}

test "in port, the reason outlasts the dialogs, until another replaces it" {
  var player = Player.paused_after("b.qr")
  for keys in ["1", "??", "qn"] {
    expect player.press(keys).contains("You can't afford a bag.")
  }

  screen = player.press("u")
  expect screen.contains("There's nothing to undo.") and not screen.contains("afford")
}

test "a refusal to leave belongs to the question, and leaves an earlier reason alone" {
  var player = Player.paused_after("sbq")
  var screen = player.press("r")
  expect screen.contains("while under water") and not screen.contains(out_of_reach)
  expect player.press("n").contains(out_of_reach)

  screen = player.press("q")
  expect screen.contains("Sail for home?")
  expect not screen.contains("while under water") and not screen.contains(out_of_reach)
}

test "the reason outlasts beats that pass by themselves, until one brings low air" {
  var player = Player.after("s".repeat(12) + ".".repeat(340) + "b")
  while not player.game().is_low_on_air() {
    expect player.screen().contains(out_of_reach)
    player.look_away(1)
  }

  expect player.app.beats > 352 and not player.screen().contains(out_of_reach)
}

test "both lines are said to be in use only to a diver who owns two" {
  var player = Player.paused_after(to_the_bell + "t" + bell_to_chest + "t")
  player.press("{"d".repeat(11)}{"w".repeat(6)}{"d".repeat(9)}{"s".repeat(10)}{"a".repeat(8)}s")
  expect shows(player.press("t"), ["silver plate", "Both of your lines are in use."])

  player.press("h".repeat(30) + "qr\rd" + "s".repeat(17))
  expect shows(player.press("t"), ["ship's lantern", "You have no line to spare."])
}

test "an old refusal doesn't hide a landing, a spill or the warning of low air" {
  (keys, beats, words) = each(
    (riding_the_bell + "y", 26, "aboard: 100 gold!"),
    (to_the_bell + "b" + " ".repeat(8), 13, "The bags spill"),
    ("a".repeat(17) + "s".repeat(27) + "g", 300, "Low air!"),
  )

  var player = Player.after(keys)
  expect player.app.refusal is not none and player.look_away(beats).contains(words)
}

test "a refusal replaces the news, and the warning of low air stays" {
  var player = Player.paused_after(to_the_plate + ".".repeat(226) + "bbg" + " ".repeat(11) + "..")
  expect player.screen().contains("Thud!")
  screen = player.press("y")
  expect screen.contains("It has no line") and screen.contains("Low air!")
  expect not screen.contains("Thud!")
}
