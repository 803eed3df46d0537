// Beats that pass by themselves, and the pause.
import ./player { Player }

test "beats pass by themselves, unless the game is paused" {
  var player = Player.after("s")
  expect player.look_away(3).contains("breathed 4.4")
  expect player.press("p").contains("PAUSED")
  expect player.look_away(3).contains("breathed 4.4")
  expect player.press(".").contains("breathed 5.5")
}

test "a diver who's left alone still has the air to get back" {
  var player = Player.after("a".repeat(17) + "s".repeat(27))
  expect player.look_away(300).contains("Low air!")
  expect player.press("h".repeat(27)).contains("Depth 0 m") and player.game().ending is none
}
