// These tests read the figures back from the whole screen, as a player would.
import ./careful_diver
import ./game { Action }
import ./openings { to_the_bell, to_the_plate }
import ./player { Player, screen_after }
import ./wreck { Spot }

// Returns the words that follow a label, to the end of its line.
fn words_after(screen: Str, label: Str) -> List<Str> {
  (_, some(rest)) = screen.cut_text(label) else panic("{label} isn't on the screen:\n{screen}")
  rest.cut('\n').0.words().list()
}

// Reads a figure such as 142.1 as 1421.
fn tenths(figure: Str) -> Int {
  (whole, some(tenth)) = figure.cut('.') else panic("{figure} has no point")
  if tenth.size != 1 { panic("{figure} doesn't have one decimal") }
  "{whole}{tenth}".to_int() else panic("{figure} isn't a number")
}

fn tenths_after(screen: Str, label: Str) -> Int { tenths(words_after(screen, label)[0]) }

test "every amount of air reads back exactly" {
  for amount in 0..=air.max_supply { expect tenths(in_litres(amount)) == amount }
}

// Returns the screen at each spot that a diver can swim to.
fn screens_everywhere(ship: wreck.Ship) -> Map<Spot, Text> {
  var screens = Map<Spot, Text>(), apps = Deque<App>(), player = Player.over(ship)
  screens[player.game().diver] = player.screen()
  apps.push_back(player.app)
  while apps.pop_front() is some(app) {
    for direction in Direction.all {
      next = app.season.expedition().diver.open_neighbor(app.season.expedition().ship, direction)
        else continue
      if screens.has(next) { continue }
      player.app = app
      player.app.play(:move(direction))
      screens[next] = player.screen()
      apps.push_back(player.app)
    }
  }

  screens
}

// Only the cheapest ways meet both of the rules in the inner loop, so this needs no chart to
// compare.
test "everywhere, the screen shows the cheapest way back and just the air that it takes" {
  set_time_limit(120s)
  ship = each(wreck.Ship.all)
  screens = screens_everywhere(ship)
  expect screens.size == wreck.all_spots().count(spot => spot.is_open(ship))
  longest = screens.map((_, screen) => tenths_after(screen, "Swim back")).max() else 0
  expect if ship == :marigold { longest == 1421 } else { longest < air.tank_size / 3 }

  for spot, screen in screens {
    expect screen.contains("Depth {spot.depth} m")
    needed = tenths_after(screen, "Swim back")
    shown_arrow = words_after(screen, "Swim back")[2]
    if spot.depth == 0 {
      expect needed == 0 and shown_arrow == "Tank"
      continue
    }

    var is_arrow_right = false
    for (sign, columns, metres) in [("↑", 0, -1), ("↓", 0, 1), ("←", -1, 0), ("→", 1, 0)] {
      column = wreck.Column.of(spot.column + columns) else continue
      depth = spot.depth + metres
      next_screen = screens.get(Spot { column, depth }) else continue
      that_way = (if depth == 0 { 0 } else { 10 + depth }) + tenths_after(next_screen, "Swim back")
      expect needed <= that_way
      if sign == shown_arrow { is_arrow_right = needed == that_way }
    }

    expect is_arrow_right
  }
}

// Plays an action, and compares each figure on the screen with the game.
fn Player.play_and_check(edit self, action: Action, supply: Int = 80_000) {
  gold_before = @game().gold_aboard()
  @app.play(action)
  screen = @screen()
  game = @game()
  expect tenths_after(screen, "Swim back") == route.way_back(game.ship, game.diver).air
  expect tenths_after(screen, "Tank") == game.air.tank
  expect words_after(screen, "Depth")[..4] == ["{game.diver.depth}", "m", "Dive", "{game.dives}"]

  account = ["Air stored", "breathed", "bagged", "vented"].map(label => tenths_after(screen, label))
  in_bags = game.loads.sum(tied => tied.air)
  expect account == [game.air.tank + game.air.bank, game.air.breathed, in_bags, game.air.vented]
  expect account.sum() == supply

  gold = game.loads.filter(tied => tied.is_aboard).sum(tied => Int(tied.find.gold))
  expect words_after(screen, "Gold ") == ["{gold}"]
  if game.ending is not none { return }

  if gold > gold_before { expect screen.contains("aboard: {gold - gold_before} gold!") }
  expect words_after(screen, "bag ×")[0] == "{game.kit.bags - game.loads.sum(tied => tied.bags)}"
  expect words_after(screen, "lead ×")[0] == "{4 - game.loads.sum(tied => tied.leads)}"
  expect words_after(screen, "tether ×")[0] == "{game.loads.count(tied => tied.tether is none) - 6}"
  if game.load_in_reach() is some(at) { check_balance(screen, game.loads[at]) }
}

// The line reads like "ship's bell  weighs 30  lift 18.1/50 kg  -11.9 light  line 2 m".
fn check_balance(screen: Str, target: Load) {
  words = words_after(screen, "{target.find.title}  weighs")
  kilograms = Int(target.find.kilograms) + 10 * target.leads
  lift = target.air * 10 / (10 + target.spot.depth)
  (shown_lift, most_lift) = words[2].cut('/')
  expect words[0] == "{kilograms}"
  expect tenths(shown_lift) == lift and most_lift == "{50 * target.bags}"
  expect tenths(words[4]) == lift - 10 * kilograms
  expect words.has("line") == (target.tether is not none)
  if target.tether is some(line) { expect words.last_items(2) == ["{line.length}", "m"] }
}

test "every figure is right after every beat of a whole expedition" {
  set_time_limit(120s)
  var player = Player.new()
  for action in careful_diver.plan(player.game()) { player.play_and_check(action) }
  expect player.game().ending == :cleared
}

test "every figure is right on the later wrecks, with six bags and nearly the most air" {
  set_time_limit(120s)
  var player = Player.new()
  player.clear_wreck()
  player.press("r11" + "4".repeat(12) + "\r" + each("", "qr\r"))
  for action in careful_diver.plan(player.game()) { player.play_and_check(action, 150_976) }
  expect player.game().ending == :cleared
}

test "every figure is right while a diver bags and vents most of the supply" {
  set_time_limit(120s)
  var player = Player.after(to_the_bell + "bbbbllllt")
  for _ in 0..15 {
    for _ in 0..19 { player.play_and_check(:work(:inflate)) }
    for _ in 0..19 { player.play_and_check(:work(:deflate)) }
    player.press("h".repeat(12) + "s".repeat(12))
  }

  expect player.game().air.vented == 5700 * air.litre
}

// A cell is 62.5 litres, and a part of one counts as a whole.
test "the tank's bar shows what the swim back takes, what's spare and what's gone" {
  var player = Player.new()
  expect player.press("").contains("1000.0 L ████████████████  ")
  expect player.press("d".repeat(24) + "s".repeat(28))
    .contains("64.8 L ↑  Tank  931.4 L ▒▒█████████████·  ")
  expect player.press(".".repeat(120)).contains("475.4 L ▒▒██████········  ")
  expect player.press(".".repeat(115)).contains("38.4 L ▒···············  ")
}

// Returns the silver plate's pull and the words for it, after some puffs and then these keys.
fn plate_after(puffs: Int, keys: Str) -> Text {
  words_after(screen_after(to_the_plate + "bbg" + " ".repeat(puffs) + keys), " kg  ").join(" ")
}

test plate_after {
  7, ""           => "-13.2 heavy"
  8, ""           => "-5.8 light"
  9, ""           => "+1.6 rising"
  11, ""          => "+19.6 rising fast!"
  8, "t   "       => "+16.4 straining line 1 m"
  11, "....."     => "+23.0 pinned"
  11, ".....vv"   => "+7.0 light"
  11, ".....vvv"  => "-1.0 sinking"
  11, ".....vvll" => "-13.0 sinking fast!"
}

test "the tank turns red when air is low" {
  var player = Player.new()
  expect not tank_line(player.game()).any(run => run.style.color == :red)
  player.press("s".repeat(420))
  expect tank_line(player.game()).any(run => run.style.color == :red)
}

test "the screen accounts for the air" {
  screen = screen_after("ss")
  expect screen.contains("Tank  997.7 L") and screen.contains("stored 7997.7  breathed 2.3")
}

test "the screen shows the air to swim back, and h takes that way" {
  expect screen_after("sss").contains("Swim back   2.3 L ↑")
  expect screen_after("sssh").contains("Swim back   1.1 L ↑")
}

test "the air to swim back is on the screen at any size, and behind any dialog" {
  var player = Player.new((each(20, 40, 80, 200), each(1, 5, 12, 24, 60)))
  expect player.press("sss" + each("", "?", "q", "m")).contains("Swim back   2.3 L")
}

test "the screen shows the load within reach, and its bag" {
  screen = screen_after(to_the_bell + "b  ")
  expect screen.contains("ship's bell") and screen.contains("weighs 30  lift 18.1")
  expect screen.contains("bagged 40.0") and screen.contains("▗▄▖")
}

test "a load that has drifted out of reach is still reported" {
  expect screen_after(to_the_bell + "b    " + ".".repeat(12))
    .contains("ship's bell  at 6 m  rising fast!")
}

test "every key is named in full, in the longest that the line gets" {
  expect screen_after("p{to_the_bell}g").contains("p PAUSED  m finds  ? help  q quit")
  expect screen_after("p{to_the_bell}g")
    .contains("b/n bag ×4  space puff  v vent  l/k lead ×4  t tether ×2  y pay out  z skip")
  expect not screen_after("p{to_the_bell}g").contains("…")
}
