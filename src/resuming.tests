// A season that's resumed from its save plays on as if nobody had quit. No file is involved.
import ./openings { bell_aboard, mid_lift, to_the_bell }
import ./player { Player }
import ./presses { Presses, playing_keys }

// In mid-lift, on a line, blacked out, in port with a purchase, on the last wreck and at the
// account.
const starts: List<Text> = [
  "p" + mid_lift,
  "p{to_the_bell}bbgtl      yy",
  "p" + "s".repeat(500),
  "p{bell_aboard}qr2",
  "pqr\rqr\r" + "s".repeat(15) + "bg     ",
  "pqr\rqr\rqr",
]

// No dialog is saved, so this leaves out the keys that open one.
const keys_at_sea_and_in_port = playing_keys + "z1234u\r"

test "starting again after every key plays just as if nobody had quit" (presses: Presses<16>) {
  set_time_limit(120s)
  var stayer = Player.after(starts[each(0..starts.size)])
  var quitter = stayer.restarted()
  for press in presses {
    key = press.key(among: keys_at_sea_and_in_port)
    stayer.press(key)
    quitter.press(key)
    quitter = quitter.restarted()
    expect quitter.app.season == stayer.app.season and quitter.app.sight == stayer.app.sight
    expect not quitter.app.is_clock_running()
  }
}

test "a lift that's resumed looks just as it did, down to the waves and the bubbles" {
  var player = Player.new()
  before = player.press("p{mid_lift}.")
  var resumed = player.restarted()
  expect resumed.screen() == before
}

test "a visit's purchases can all be undone after starting again" {
  var player = Player.new()
  player.clear_wreck()
  before = player.press("r11" + "4".repeat(12))
  var resumed = player.restarted()
  expect resumed.screen() == before and before.contains("Purse 1000  Air 15097.6 L")
  expect resumed.press("u".repeat(13)).contains("Purse 4200  Air 3097.6 L  Kit 5 bags")
}
