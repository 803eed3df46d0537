// The reason for a refusal: when it shows, and when it goes.
import ./openings { riding_the_bell, to_the_bell, to_the_plate }
import ./player { Player, screen_after }

test "the screen says why a key did nothing" {
  expect screen_after(to_the_bell + " ").contains("It has no bag.")
}

test "the reason for a refusal goes at the next key" {
  expect not screen_after(to_the_bell + " b").contains("It has no bag.")
}

test "an old refusal doesn't hide a landing, a spill or the warning of low air" {
  (keys, beats, words) = each(
    (riding_the_bell + "y", 26, "aboard: 100 gold!"),
    (to_the_bell + "b" + " ".repeat(8), 13, "The bags spill"),
    ("a".repeat(17) + "s".repeat(27) + "g", 300, "Low air!"),
  )

  var player = Player.after(keys)
  expect player.app.refusal is not none and player.look_away(beats).contains(words)
}

test "a refusal replaces the news, and the warning of low air stays" {
  var player = Player.paused_after(to_the_plate + ".".repeat(226) + "bbg" + " ".repeat(11) + "..")
  expect player.screen().contains("Thud!")
  screen = player.press("y")
  expect screen.contains("It has no line") and screen.contains("Low air!")
  expect not screen.contains("Thud!")
}
