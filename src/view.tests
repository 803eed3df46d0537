// The keys, on any screen. What each screen shows is tested in a file that's named for it.
import ./air
import ./careful_diver
import ./openings { bell_landing, riding_the_bell, to_the_bell }
import ./player { Player, screen_after }
import ./presses { Press, playing_keys }

pub fn actions_for(keys: Str) -> List<Action> {
  keys.char_list().map(key => action_for(:char(key)) else panic("{key} does nothing"))
}

// ## Which key does what

test "arrows and letters both swim" {
  expect screen_after("").contains("Depth 0 m")
  expect screen_after("ss\x1b[B").contains("Depth 3 m")
}

test "an arrow or Enter does what its letter does" {
  (keys, action) = each(
    ([Key.up, :char('w')], Action.move(:up)),
    ([Key.down, :char('s')], Action.move(:down)),
    ([Key.left, :char('a')], Action.move(:left)),
    ([Key.right, :char('d')], Action.move(:right)),
    ([Key.enter, :char('g')], Action.grip),
  )

  for key in keys { expect action_for(key) == action }
}

test action_for {
  :char('b') => :work(:tie_bag)
  :char('n') => :work(:untie_bag)
  :char(' ') => :work(:inflate)
  :char('v') => :work(:deflate)
  :char('l') => :work(:add_lead)
  :char('k') => :work(:remove_lead)
  :char('t') => :work(:tie_or_cast_off)
  :char('y') => :work(:pay_out)
  :char('h') => :head_back
  :char('.') => :wait
  :char('r') => none
}

test "with Caps Lock on, the letters still swim, rig, pause and quit" {
  var player = Player.new()
  screen = player.press("p{riding_the_bell}".upper_ascii())
  expect screen.contains("Depth 12 m") and screen.contains("Tank  862.6 L")
  expect screen.contains("+5.4 rising") and screen.contains("PAUSED")
  expect player.press("Q").contains("Sail for home?")
  expect not player.press("N").contains("Sail for home?") and not player.session.has_quit()
  player.press("QY")
  expect player.session.has_quit()
}

// The terminal is short, so that the help has to scroll.
test "on every screen, each capital does just what its small letter does" {
  set_time_limit(120s)
  var player = Player.new((80, 12))
  (actions, keys) = each(
    (to_the_bell + "bbgl t", ""),
    ("s", "?"),
    ("s", "?\x1b[B\x1b[B"),
    ("s", "q"),
    ("s", "m"),
    ("s".repeat(500), ""),
    ("", "q"),
    (bell_landing(0) + ".hhhhhhhhhhhh", "qr2"),
    ("", "qrq"),
    ("", "qr\rqr\rqr"),
    ("", "qr\rqr\rqrr"),
  )

  player.play_undrawn(actions)
  player.press(keys)
  for letter in "abcdefghijklmnopqrstuvwxyz".chars {
    var small = copy player, capital = copy player
    expect capital.press("{letter}".upper_ascii()) == small.press("{letter}")
    expect capital.app == small.app and capital.session.has_quit() == small.session.has_quit()
  }
}

// ## Long games

fn key_for(action: Action) -> Char {
  playing_keys.chars.first_where(key => action_for(:char(key)) == action) else panic("no key")
}

test "a whole expedition can be played from the keyboard" {
  set_time_limit(120s)
  var keys = ""
  for action in careful_diver.plan(Game.new()) { keys.push_char(key_for(action)) }
  screen = screen_after(keys)
  expect screen.contains("The wreck is bare") and screen.contains("5000 of 5000 gold")
}

type Step = press(Press) | type_byte(u8) | look_away(u8) | resize(u8, u8)
type Steps = List<Step> where it.size <= 24

const keys_of_every_screen = playing_keys + "zpm?qr1234u\r\x1b"

// The proof that nothing panics stops at term_ui, so this goes through it.
test "no keys, waits or resizes crash the game or hide the air to swim back" (steps: Steps) {
  set_time_limit(120s)
  var player = Player.new(), size = (80, 24)
  player.press(each(to_the_bell + "bg", "qr", "qr\rqr\r" + "s".repeat(15) + "bg"))
  for step in steps {
    match step {
      :press(press) =>
        player.press(press.key(among: keys_of_every_screen).repeat(1 + press.times % 8))
      :type_byte(byte) => player.press("{Char(byte)}")
      :look_away(beats) => player.look_away(beats % 4)
      :resize(columns, rows) => {
        size = (columns % 140, rows % 45)
        player.session.resize(size)
      }
    }

    if player.session.has_quit() { return }
    screen = player.screen()
    if player.app.season.stage is not :at_sea(_) { continue }
    figure = air.in_litres(player.game().air_to_swim_back()).pad_start(5)
    if size.0 >= 20 and size.1 >= 1 { expect screen.starts_with("Swim back {figure} L") }
  }
}
