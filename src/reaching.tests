// Which load the keys work on when several are within reach, as a player sees it.
import ./app { App }
import ./player { Player }

const bell_shape = `Ω\`  // Its lead is drawn over its left side.
const chest_shape = "[≡]"

// From beside the captain's chest, this sets it down on the bell's tile with four bags, still in
// hand.
const carry = "sgbbbb    ddd  .v.dddddddvz"
const chest_on_bare_bell = "paaaa{"s".repeat(10)}{"a".repeat(8)}{carry}"
const chest_on_leaded_bell = "pa{"s".repeat(12)}lww{"a".repeat(11)}{carry}"

// True if the line of figures is about the chest, and the scene shows it and not the bell.
fn is_at_the_chest(screen: Str) -> Bool {
  screen.contains("captain's chest  weighs")
    and screen.contains(chest_shape)
    and not screen.contains(bell_shape)
}

fn is_at_the_bell(screen: Str) -> Bool {
  screen.contains("ship's bell  weighs")
    and screen.contains(bell_shape)
    and not screen.contains(chest_shape)
}

test "a load that's let go on a bare find can be gripped again, even after starting again" {
  var player = Player.new()
  player.press(chest_on_bare_bell + "g")
  if each(false, true) {
    player = Player { ..Player.new(), app: App.resume(player.app.to_save()) }
  }

  screen = player.press("g")
  expect is_at_the_chest(screen) and screen.contains("g let go")
  expect screen.contains("-8.7 light") and screen.contains("Tank  782.4 L")
}

test "the keys stay on a load until its kit is off, and then go to the lighter find" {
  var player = Player.new()
  var screen = player.press(chest_on_bare_bell + "gggnnn")
  expect is_at_the_chest(screen) and screen.contains("/50 kg")
  expect is_at_the_bell(player.press("n"))

  screen = player.press("b")
  expect is_at_the_bell(screen) and screen.contains("/50 kg")
  expect screen.contains("bag ×3") and screen.contains("Tank  769.2 L")
}

test "of two loads with kit on one tile, the lighter find comes first" {
  var player = Player.new()
  expect is_at_the_chest(player.press(chest_on_leaded_bell))

  var screen = player.press("gg")
  expect is_at_the_bell(screen) and screen.contains("g let go")
  screen = player.press("gkg")
  expect is_at_the_chest(screen) and screen.contains("g let go")
}

test "the bullion isn't stuck when it's let go on the silver plate" {
  down = "{"s".repeat(16)}ddd{"s".repeat(6)}aaaaasss{"a".repeat(10)}s{"a".repeat(7)}s"
  up = "ddddddw{"d".repeat(9)}wwdddwwwddddwwwwwwaaaa{"w".repeat(15)}"
  var player = Player.new()
  player.press("p{"d".repeat(10)}{down}bbbbg{" ".repeat(28)}g{up}d{down}")
  player.press("g  dddd  .........l........l...a.a.aaaa.....ddddddvv...kdddd....")
  expect player.game().loads[2].spot == player.game().loads[7].spot

  screen = player.press("gg")
  expect screen.contains("gold bullion  weighs") and screen.contains("g let go")
}
