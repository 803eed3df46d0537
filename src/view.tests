import ./air
import ./careful_diver
import ./openings {
  bell_aboard, bell_landing, riding_the_bell, to_the_bell, to_the_hatch, to_the_plate,
}
import ./player { Player, rows_of, screen_after, shows }
import ./presses { Press, playing_keys }

pub fn actions_for(keys: Str) -> List<Action> {
  keys.char_list().map(key => action_for(:char(key)) else panic("{key} does nothing"))
}

test "arrows and letters both swim" {
  expect screen_after("").contains("Depth 0 m")
  expect screen_after("ss\x1b[B").contains("Depth 3 m")
}

test "the view follows the diver down to the seabed" {
  expect not screen_after("").contains("▒▒▒")
  expect screen_after("a".repeat(17) + "s".repeat(26)).contains("▒▒▒")
}

test "the screen accounts for the air" {
  screen = screen_after("ss")
  expect screen.contains("Tank  997.7 L") and screen.contains("stored 7997.7  breathed 2.3")
}

test "the screen shows the air to swim back, and h takes that way" {
  expect screen_after("sss").contains("Swim back   2.3 L ↑")
  expect screen_after("sssh").contains("Swim back   1.1 L ↑")
}

test "the screen shows the load within reach, and its bag" {
  screen = screen_after(to_the_bell + "b  ")
  expect screen.contains("ship's bell") and screen.contains("weighs 30  lift 18.1")
  expect screen.contains("bagged 40.0") and screen.contains("▗▄▖")
}

test "a find below deck is hidden until the lamp reaches it" {
  expect not screen_after(to_the_hatch).contains("(o)")
  expect screen_after(to_the_hatch + "a".repeat(6)).contains("(o)")
}

test "the help fits on the screen, and the game waits behind it" {
  var player = Player.new()
  screen = player.press("s?s")
  expect messages.help.lines().all(line => screen.contains(line))
  expect screen.contains("z skips up to 50 while a load drifts. A new air warning stops it.")
  expect player.look_away(3).contains("breathed 1.1")
  expect player.press("?s").contains("Depth 2 m")
}

test "q asks before it quits" {
  var player = Player.new()
  expect player.press("q").contains("Sail for home?")
  expect not player.press("n").contains("Sail for home?") and not player.session.has_quit()
  player.press("qy")
  expect player.session.has_quit()
}

test "a blackout ends the expedition, and r goes to port" {
  var player = Player.new()
  expect player.press("s".repeat(500)).contains("Your tank ran dry.")
  expect player.press("r").contains("Purse 0  Air 7000.0 L")
}

test "the air to swim back is on the screen at any size, and behind any dialog" {
  var player = Player.new((each(20, 40, 80, 200), each(1, 5, 12, 24, 60)))
  expect player.press("sss" + each("", "?", "q", "m")).contains("Swim back   2.3 L")
}

test "the diver turns, and vented air bubbles up" {
  expect screen_after("d").contains("■☻") and screen_after("a").contains("☻■")
  expect not screen_after(to_the_bell + "b ").contains("oO°")
  expect screen_after(to_the_bell + "b v").contains("oO°")
}

test "a load that has drifted out of reach is still reported" {
  expect screen_after(to_the_bell + "b    " + ".".repeat(12))
    .contains("ship's bell  at 6 m  rising fast!")
}

fn key_for(action: Action) -> Char {
  playing_keys.chars.first_where(key => action_for(:char(key)) == action) else panic("no key")
}

test "a whole expedition can be played from the keyboard" {
  set_time_limit(120s)
  var keys = ""
  for action in careful_diver.plan(Game.new()) { keys.push_char(key_for(action)) }
  screen = screen_after(keys)
  expect screen.contains("The wreck is bare") and screen.contains("5000 of 5000 gold")
}

test "a tether is drawn from its knot to the load" {
  screen = screen_after(to_the_bell + "gbt     yyy..")
  expect screen.contains("straining  line 4 m")
    and screen.contains("▓§▓")
    and screen.count("┊") == 3
}

type Step = press(Press) | type_byte(u8) | look_away(u8) | resize(u8, u8)
type Steps = List<Step> where it.size <= 24

const keys_of_every_screen = playing_keys + "zpm?qr1234u\r\x1b"

// The proof that nothing panics stops at term_ui, so this goes through it.
test "no keys, waits or resizes crash the game or hide the air to swim back" (steps: Steps) {
  set_time_limit(120s)
  var player = Player.new(), size = (80, 24)
  player.press(each(to_the_bell + "bg", "qr", "qr\rqr\r" + "s".repeat(15) + "bg"))
  for step in steps {
    match step {
      :press(press) =>
        player.press(press.key(among: keys_of_every_screen).repeat(1 + press.times % 8))
      :type_byte(byte) => player.press("{Char(byte)}")
      :look_away(beats) => player.look_away(beats % 4)
      :resize(columns, rows) => {
        size = (columns % 140, rows % 45)
        player.session.resize(size)
      }
    }

    if player.session.has_quit() { return }
    screen = player.screen()
    if player.app.season.stage is not :at_sea(_) { continue }
    figure = air.in_litres(player.game().air_to_swim_back()).pad_start(5)
    if size.0 >= 20 and size.1 >= 1 { expect screen.starts_with("Swim back {figure} L") }
  }
}

test "an arrow or Enter does what its letter does" {
  (keys, action) = each(
    ([Key.up, :char('w')], Action.move(:up)),
    ([Key.down, :char('s')], Action.move(:down)),
    ([Key.left, :char('a')], Action.move(:left)),
    ([Key.right, :char('d')], Action.move(:right)),
    ([Key.enter, :char('g')], Action.grip),
  )

  for key in keys { expect action_for(key) == action }
}

test action_for {
  :char('b') => :work(:tie_bag)
  :char('n') => :work(:untie_bag)
  :char(' ') => :work(:inflate)
  :char('v') => :work(:deflate)
  :char('l') => :work(:add_lead)
  :char('k') => :work(:remove_lead)
  :char('t') => :work(:tie_or_cast_off)
  :char('y') => :work(:pay_out)
  :char('h') => :head_back
  :char('.') => :wait
  :char('r') => none
}

test "the game waits behind the question about quitting" {
  var player = Player.after("sqs")
  expect player.look_away(3).contains("breathed 1.1")
  player.press("n")
  expect player.look_away(1).contains("breathed 2.2")
}

test "when the air is spent, the screen says so, and q quits" {
  set_time_limit(120s)
  var player = Player.after(bell_aboard)
  while player.game().ending is none {
    player.app.play(:move(if player.game().is_surfaced() { :down } else { :up }))
  }

  screen = player.screen()
  expect screen.contains("The last of the air is gone.") and screen.starts_with("Swim back   0.0 L")
  expect screen.contains("You raised 1 of 8 finds") and screen.contains("100 of 5000 gold")
  player.press("q")
  expect player.session.has_quit()
}

test "with Caps Lock on, the letters still swim, rig, pause and quit" {
  var player = Player.new()
  screen = player.press("p{riding_the_bell}".upper_ascii())
  expect screen.contains("Depth 12 m") and screen.contains("Tank  862.6 L")
  expect screen.contains("+5.4 rising") and screen.contains("PAUSED")
  expect player.press("Q").contains("Sail for home?")
  expect not player.press("N").contains("Sail for home?") and not player.session.has_quit()
  player.press("QY")
  expect player.session.has_quit()
}

// The terminal is short, so that the help has to scroll.
test "on every screen, each capital does just what its small letter does" {
  set_time_limit(120s)
  var player = Player.new((80, 12))
  (actions, keys) = each(
    (to_the_bell + "bbgl t", ""),
    ("s", "?"),
    ("s", "?\x1b[B\x1b[B"),
    ("s", "q"),
    ("s", "m"),
    ("s".repeat(500), ""),
    ("", "q"),
    (bell_landing(0) + ".hhhhhhhhhhhh", "qr2"),
    ("", "qrq"),
    ("", "qr\rqr\rqr"),
    ("", "qr\rqr\rqrr"),
  )

  player.play_undrawn(actions)
  player.press(keys)
  for letter in "abcdefghijklmnopqrstuvwxyz".chars {
    var small = copy player, capital = copy player
    expect capital.press("{letter}".upper_ascii()) == small.press("{letter}")
    expect capital.app == small.app and capital.session.has_quit() == small.session.has_quit()
  }
}

test "m shows and hides the finds, and the game waits behind them" {
  var player = Player.new()
  screen = player.press("sms")
  expect screen.contains("ship's bell          30 kg            12 m     100")
  expect screen.count(" kg ") == 8 and not screen.contains("aboard") and not screen.contains("…")
  expect player.look_away(3).contains("breathed 1.1")
  expect not player.press("m").contains("gold bullion")
  expect player.look_away(1).contains("breathed 2.2")
}

test "the list of finds marks those aboard, even once the expedition is over" {
  screen = screen_after("p{bell_landing(each(0, 368))}.m")
  expect screen.contains("12 m     100  aboard") and screen.count("aboard") == 1
}

test "every key is named in full, in the longest that the line gets" {
  expect screen_after("p{to_the_bell}g").contains("p PAUSED  m finds  ? help  q quit")
  expect screen_after("p{to_the_bell}g")
    .contains("b/n bag ×4  space puff  v vent  l/k lead ×4  t tether ×2  y pay out  z skip")
  expect not screen_after("p{to_the_bell}g").contains("…")
}

const starting_kit = "Kit 4 bags, 4 blocks of lead and 2 lines"

test "after a blackout, the port pays half and the boat's air is kept" {
  var player = Player.paused_after(bell_landing(350) + ".")
  expect player.press(".".repeat(18)).contains("half, so 50 gold goes into your purse.")
  expect player.press("r").contains("Purse 50  Air 7000.0 L  {starting_kit}")
}

test "when the air is spent, the harbour makes it up to 2,000 L" {
  var player = Player.with_no_air()
  expect player.press("y" + ".".repeat(9)).contains("100 gold goes into your purse.")
  expect player.press("r").contains("Purse 100  Air 2000.0 L")
  screen = player.press("4")
  expect screen.contains("You can't afford 1,000 L of air.") and screen.contains("Air 2000.0 L")
}

fn Player.in_port_with_5000() -> Player {
  var player = Player.new()
  player.clear_wreck()
  player.press("r")
  player
}

test "the port sells up to the limits, and takes it all back" {
  var player = Player.in_port_with_5000()
  expect player.screen().contains("Purse 5000  Air 3097.6 L  {starting_kit}")
  expect player.press("11").contains("Purse 3400  Air 3097.6 L  Kit 6 bags")
  expect player.press("1").contains("The most you can own is 6 bags.")
  screen = player.press("4".repeat(12))
  expect screen.contains("Purse 1000  Air 15097.6 L") and not screen.contains("The most you can")
  expect player.press("4").contains("The most you can own is 16,000 L of air.")
  expect player.press("u".repeat(13)).contains("Purse 4200  Air 3097.6 L  Kit 5 bags")
}

test "the port shows the prices and the next wreck's finds, and no time passes there" {
  var player = Player.in_port_with_5000()
  screen = player.press("222")
  rows = rows_of(screen)
  expect rows.has("1 a bag 800 6 bags") and rows.has("2 a block of lead 100 6 blocks of lead")
  expect rows.has("3 a line 100 2 lines") and rows.has("4 1,000 L of air 200 16,000 L of air")
  expect screen.contains("Next wreck: the Santa Lucia")
  for find in finds.in_wreck(:santa_lucia) {
    expect rows.has("{find.title} {find.kilograms} kg {find.depth} m {find.gold}")
  }

  expect screen.contains("6 blocks of lead.")
    and screen.contains("q quit")
    and not screen.contains("…")
  expect player.look_away(20) == screen
}

test "in port, nothing is bought behind the help or the question about quitting" {
  var player = Player.in_port_with_5000()
  before = player.screen()
  expect player.press("?1").contains("Esc closes") and player.press("\r") == before
  expect player.press("q1\r").contains("Quit?") and player.press("n") == before
  player.press("qy")
  expect player.session.has_quit()
}

test "a whole season ends in its account, and r and y start another" {
  set_time_limit(120s)
  var player = Player.in_port_with_5000()
  for _ in 0..2 {
    player.press("1" + "4".repeat(7) + "\r")
    player.clear_wreck()
    player.press("r")
  }

  rows = rows_of(player.screen())
  expect rows[1..6] == [
    "Takings from the Marigold 5000 gold",
    "Takings from the Santa Lucia 7500 gold",
    "Takings from the Iron Duchess 10000 gold",
    "Spent in port 4400 gold",
    "Purse, which is your score 18100 gold",
  ]

  expect player.press("ry") == screen_after("") and player.app == App.new()
}

test "q and r leave from the surface, and what's bought in port comes along" {
  var player = Player.paused_after(bell_aboard)
  expect player.press("m").count("aboard") == 1 and not player.press("m").contains("gold bullion")
  expect player.press("q").contains("you'd leave no kit behind.")
  expect player.press("r").contains("Purse 100  Air 7820.9 L  {starting_kit}")
  expect player.press("1").contains("You can't afford a bag. It costs 800 gold.")
  expect player.press("3").contains("The most you can own is 2 lines.")
  expect player.press("2").contains("Purse 0  Air 7820.9 L  Kit 4 bags, 5 blocks")
  expect player.press("u").contains("Purse 100  Air 7820.9 L  {starting_kit}")
  expect player.press("u").contains("There's nothing to undo.")

  screen = player.press("2\r")
  expect player.game().ship == :santa_lucia and screen.contains("Depth 0 m  Dive 0")
  expect screen.contains("Tank 1000.0 L")
    and screen.contains("lead ×5")
    and screen.contains("PAUSED")
  expect screen.contains("stored 7820.9  breathed 0.0  bagged 0.0  vented 0.0  Gold 0")
  expect not screen.contains("bell") and not screen.contains("undo")
}

test "kit that's left on a find is named first, and then lost" {
  var player = Player.paused_after(to_the_bell + "bbbblt " + "h".repeat(12))
  expect player.press("q").contains("you'd leave 4 bags, 1 block of lead and 1 line behind.")
  expect player.press("r").contains("Purse 0  Air 7927.2 L  Kit 1 bag, 3 blocks of lead and 1 line")
  expect player.press("u").contains("There's nothing to undo.")
  screen = player.press("\r")
  expect screen.contains("bagged 0.0") and screen.contains("bag ×1")
}

test "under water, r is refused with the reason, and the question stays" {
  var player = Player.paused_after(bell_landing(350) + ".")
  before = copy player.app.season
  expect not player.press("q").contains("under water")
  screen = player.press("r")
  expect screen.contains("while under water") and screen.contains("Sail for home?")
  expect screen.contains("Tank   37.6 L") and screen.contains("Depth 12 m")
  expect not player.press("n").contains("under water") and player.app.season == before
}

test "leaving the third wreck shows the account, with wrecks that paid nothing" {
  var player = Player.paused_after(bell_aboard + "qr2\rqr\r")
  expect player.press("q").contains("r end the season")
  figures = player.press("r").words().filter_map(word => word.to_int())
  expect figures == [100, 0, 0, 100, 0]
  player.press("q")
  expect player.session.has_quit()
}

test "the inside of each wreck is dark on arrival, whatever was seen of the last" {
  var player = Player.after(to_the_plate + "h".repeat(30) + "qr\r")
  expect player.app.sight == Player.over(:santa_lucia).app.sight
  expect not player.app.sight.has_seen(Load.new(:swivel_gun).spot)
}

test "the help explains the season in full, at sea and in port" {
  screen = screen_after(each("?", "qr?"))
  expect messages.help.lines().all(line => screen.contains(line)) and not screen.contains("…")
  expect shows(screen, [
    "m lists", "blackout", "u undoes", "2,000 L", "score", "gold.save", "--save FILE",
  ])
}
