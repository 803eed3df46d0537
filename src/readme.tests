// The example in README.md, with the lines that it quotes from the screen.
import ./openings { to_the_bell }
import ./player { Player }

test "the first find is raised just as README.md shows" {
  var player = Player.paused_after("")
  var screen = player.press(to_the_bell)
  expect screen.contains("Swim back  17.6 L ↑  Tank  980.2 L ▒███████████████  Depth 12 m  Dive 1")
  expect screen.contains("ship's bell  weighs 30  lift 0.0/0 kg  -30.0 heavy")
  expect screen.contains("Press b to tie on a bag, and g to hold on.")

  var without_lead = copy player
  expect without_lead.press("bg     z").contains("The bags spill")

  screen = player.press("bgl     ")
  expect screen.contains("ship's bell  weighs 40  lift 45.4/50 kg  +5.4 rising")
  expect screen.contains("It floats! While you hold it, left and right nudge it along.")

  screen = player.press("z")
  expect screen.contains("Air stored 7820.9  breathed 79.1  bagged 0.0  vented 100.0  Gold 100")
  expect screen.contains("The crew haul the ship's bell aboard: 100 gold!")

  player.press("qy")
  expect player.session.has_quit()
}
