// Arriving in port, buying and sailing, as a player sees them.
import ./finds
import ./openings { bell_aboard, bell_landing }
import ./player { Player, rows_of }

const starting_kit = "Kit 4 bags, 4 blocks of lead and 2 lines"

test "after a blackout, the port pays half and the boat's air is kept" {
  var player = Player.paused_after(bell_landing(350) + ".")
  expect player.press(".".repeat(18)).contains("half, so 50 gold goes into your purse.")
  expect player.press("r").contains("Purse 50  Air 7000.0 L  {starting_kit}")
}

test "when the air is spent, the harbour makes it up to 2,000 L" {
  var player = Player.with_no_air()
  expect player.press("y" + ".".repeat(9)).contains("100 gold goes into your purse.")
  expect player.press("r").contains("Purse 100  Air 2000.0 L")
  screen = player.press("4")
  expect screen.contains("You can't afford 1,000 L of air.") and screen.contains("Air 2000.0 L")
}

test "the port sells up to the limits, and takes it all back" {
  var player = Player.in_port_with_5000()
  expect player.screen().contains("Purse 5000  Air 3097.6 L  {starting_kit}")
  expect player.press("11").contains("Purse 3400  Air 3097.6 L  Kit 6 bags")
  expect player.press("1").contains("The most you can own is 6 bags.")
  screen = player.press("4".repeat(12))
  expect screen.contains("Purse 1000  Air 15097.6 L") and not screen.contains("The most you can")
  expect player.press("4").contains("The most you can own is 16,000 L of air.")
  expect player.press("u".repeat(13)).contains("Purse 4200  Air 3097.6 L  Kit 5 bags")
}

test "the port shows the prices and the next wreck's finds, and no time passes there" {
  var player = Player.in_port_with_5000()
  screen = player.press("222")
  rows = rows_of(screen)
  expect rows.has("1 a bag 800 6 bags") and rows.has("2 a block of lead 100 6 blocks of lead")
  expect rows.has("3 a line 100 2 lines") and rows.has("4 1,000 L of air 200 16,000 L of air")
  expect screen.contains("Next wreck: the Santa Lucia")
  for find in finds.in_wreck(:santa_lucia) {
    expect rows.has("{find.title} {find.kilograms} kg {find.depth} m {find.gold}")
  }

  expect screen.contains("6 blocks of lead.")
    and screen.contains("q quit")
    and not screen.contains("…")
  expect player.look_away(20) == screen
}

test "q and r leave from the surface, and what's bought in port comes along" {
  var player = Player.paused_after(bell_aboard)
  expect player.press("m").count("aboard") == 1 and not player.press("m").contains("gold bullion")
  expect player.press("q").contains("you'd leave no kit behind.")
  expect player.press("r").contains("Purse 100  Air 7820.9 L  {starting_kit}")
  expect player.press("1").contains("You can't afford a bag. It costs 800 gold.")
  expect player.press("3").contains("The most you can own is 2 lines.")
  expect player.press("2").contains("Purse 0  Air 7820.9 L  Kit 4 bags, 5 blocks")
  expect player.press("u").contains("Purse 100  Air 7820.9 L  {starting_kit}")
  expect player.press("u").contains("There's nothing to undo.")

  screen = player.press("2\r")
  expect player.game().ship == :santa_lucia and screen.contains("Depth 0 m  Dive 0")
  expect screen.contains("Tank 1000.0 L")
    and screen.contains("lead ×5")
    and screen.contains("PAUSED")
  expect screen.contains("stored 7820.9  breathed 0.0  bagged 0.0  vented 0.0  Gold 0")
  expect not screen.contains("bell") and not screen.contains("undo")
}
