// Which load the keys work on when several are within reach, as a player sees it.
import ./careful_diver
import ./game { Game }
import ./load { Load }
import ./openings { chest_on_bare_bell, chest_on_leaded_bell }
import ./player { Player }
import ./presses { Presses, playing_keys }

// These leave out a find's left side, where any lead is drawn.
const bell_shape = `Ω\`
const chest_shape = "≡]"

// True if the line of figures is about the chest, and the scene shows it and not the bell.
fn is_at_the_chest(screen: Str) -> Bool {
  screen.contains("captain's chest  weighs")
    and screen.contains(chest_shape)
    and not screen.contains(bell_shape)
}

fn is_at_the_bell(screen: Str) -> Bool {
  screen.contains("ship's bell  weighs")
    and screen.contains(bell_shape)
    and not screen.contains(chest_shape)
}

test "a load that's let go on a bare find can be gripped again, even after starting again" {
  var player = Player.paused_after(chest_on_bare_bell + "g")
  if each(false, true) { player = player.restarted() }

  screen = player.press("g")
  expect is_at_the_chest(screen) and screen.contains("g let go")
  expect screen.contains("-8.7 light") and screen.contains("Tank  782.4 L")
}

test "the keys stay on a load until its kit is off, and then go to the lighter find" {
  var player = Player.new()
  var screen = player.press("p" + chest_on_bare_bell + "gggnnn")
  expect is_at_the_chest(screen) and screen.contains("/50 kg")
  expect is_at_the_bell(player.press("n"))

  screen = player.press("b")
  expect is_at_the_bell(screen) and screen.contains("/50 kg")
  expect screen.contains("bag ×3") and screen.contains("Tank  769.2 L")
}

test "of two loads with kit on one tile, the lighter find comes first" {
  var player = Player.new()
  expect is_at_the_chest(player.press("p" + chest_on_leaded_bell))

  var screen = player.press("gg")
  expect is_at_the_bell(screen) and screen.contains("g let go")
  screen = player.press("gkg")
  expect is_at_the_chest(screen) and screen.contains("g let go")
}

test "the bullion isn't stuck when it's let go on the silver plate" {
  down = "{"s".repeat(16)}ddd{"s".repeat(6)}aaaaasss{"a".repeat(10)}s{"a".repeat(7)}s"
  up = "ddddddw{"d".repeat(9)}wwdddwwwddddwwwwwwaaaa{"w".repeat(15)}"
  var player = Player.after("p{"d".repeat(10)}{down}bbbbg{" ".repeat(28)}g{up}d{down}")
  player.press("g  dddd  .........l........l...a.a.aaaa.....ddddddvv...kdddd....")
  expect player.game().loads[2].spot == player.game().loads[7].spot

  screen = player.press("gg")
  expect screen.contains("gold bullion  weighs") and screen.contains("g let go")
}

fn has_kit(tied: Load) -> Bool { tied.bags > 0 or tied.leads > 0 or tied.tether is not none }

// None of these moves the chest or the bell off their tile.
const rigging_keys = "gbnlkt"

test "however two loads on a tile are rigged, the keys and the scene agree" (presses: Presses<8>) {
  set_time_limit(120s)
  var player = Player.paused_after(each(chest_on_bare_bell, chest_on_leaded_bell) + "g")
  for press in presses {
    screen = player.press(press.key(among: rigging_keys).repeat(1 + press.times % 4))
    game = player.game()
    wants_chest = if game.held is some(held) {
      game.loads[held].find == :sea_chest
    } else {
      has_kit(game.loads[1]) and not has_kit(game.loads[0])
    }

    expect if wants_chest { is_at_the_chest(screen) } else { is_at_the_bell(screen) }
  }
}

// Fills the tank, and then swims to each load that has kit and takes off whatever comes to hand.
fn fetch_all_kit(edit game: Game) {
  while not game.is_surfaced() or game.held is not none { game.play(:head_back) }
  while game.loads.first_where(tied => has_kit(tied))?.spot is some(goal) {
    if game.diver != goal {
      steps = careful_diver.distances([goal], spot => spot.is_open(game.ship))
      game.play(:move(careful_diver.downhill(steps, game.diver)))
      continue
    }

    target = game.loads[game.load_in_reach() else panic("no load is within reach")]
    expect has_kit(target)
    game.play(
      :work(
        if target.bags > 0 {
          :untie_bag
        } else if target.leads > 0 {
          :remove_lead
        } else {
          :tie_or_cast_off
        }
      )
    )
  }
}

test "wherever loads are let go, all of their kit can be fetched back" (presses: Presses<8>) {
  set_time_limit(120s)
  var player = Player.paused_after(each(chest_on_bare_bell, chest_on_leaded_bell))
  for press in presses {
    player.press(press.key(among: playing_keys + "z").repeat(1 + press.times % 4))
  }

  var game = copy player.game()
  fetch_all_kit(edit game)
  expect game.spare_kit() == game.kit
}
