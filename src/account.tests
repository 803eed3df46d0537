// The season's account, and starting a new season from it.
import ./app { App }
import ./openings { bell_aboard, riding_the_bell }
import ./player { Player, rows_of, screen_after }

// The bell is aboard, and the player has been asked about leaving the third wreck.
const about_to_finish = "p{riding_the_bell}zqr\rqr\rq"

const score = "Purse, which is your score         100 gold"
const question = "Start a new season?"

test "a second r asks about a new season, with the score still in view" {
  var player = Player.new()
  screen = player.press(about_to_finish + "rr")
  expect screen.contains(score) and screen.contains(question) and not screen.contains("…")
  expect player.press(each("r", "\r")) == screen
}

test "n or Esc closes the question, and without it y does nothing" {
  var player = Player.new()
  account = player.press(about_to_finish + "r")
  expect account.contains(score) and not account.contains(question)
  expect player.press("y") == account
  expect player.press("r" + each("n", "N", "\x1b")) == account
  expect player.press("y") == account
}

test "r and y start over the Marigold, with the clock running" {
  var player = Player.new()
  screen = player.press(about_to_finish + "r" + each("ry", "RY"))
  expect screen.contains("stored 8000.0") and player.app.is_clock_running()
  expect player.app == App.new()
}

// Every character of ASCII, and some keys that arrive as several.
fn all_keys() -> List<Text> {
  List.filled_by(128, code => "{Char(u8(code))}") + ["\x1b[A", "\x1b[B", "\x1b[3~", "\x1bOP", "é"]
}

test "no key that's held down loses the score, but y when the screen has asked" {
  set_time_limit(120s)
  var finished = Player.after(about_to_finish + "r")
  season = copy finished.app.season
  is_asked = finished.press(each("", "r")).contains(question)
  for key in all_keys() {
    var player = copy finished
    screen = player.press(key.repeat(3))
    if is_asked and key.lower_ascii() == "y" {
      expect player.app.season == App.new().season
    } else {
      expect player.app.season == season and screen.contains(score)
    }
  }
}

test "at the question, every key but y, n, Esc and Ctrl-C does nothing" {
  set_time_limit(120s)
  var player = Player.new()
  asking = player.press(about_to_finish + "rr")
  expect asking.contains(question)
  for key in all_keys().filter(key => not "yYnN\x1b\x03".contains(key)) {
    expect player.press(key) == asking and not player.session.has_quit()
  }
}

test "leaving the third wreck shows the account, with wrecks that paid nothing" {
  var player = Player.paused_after(bell_aboard + "qr2\rqr\r")
  expect player.press("q").contains("r end the season")
  figures = player.press("r").words().filter_map(word => word.to_int())
  expect figures == [100, 0, 0, 100, 0]
  player.press("q")
  expect player.session.has_quit()
}

test "a whole season ends in its account, and r and y start another" {
  set_time_limit(120s)
  var player = Player.in_port_with_5000()
  for _ in 0..2 {
    player.press("1" + "4".repeat(7) + "\r")
    player.clear_wreck()
    player.press("r")
  }

  rows = rows_of(player.screen())
  expect rows[1..6] == [
    "Takings from the Marigold 5000 gold",
    "Takings from the Santa Lucia 7500 gold",
    "Takings from the Iron Duchess 10000 gold",
    "Spent in port 4400 gold",
    "Purse, which is your score 18100 gold",
  ]

  expect player.press("ry") == screen_after("") and player.app == App.new()
}
