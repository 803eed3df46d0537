// Decoding a save whose bytes have been damaged.
import bytes
import ./app { App }
import ./openings { bell_aboard, mid_lift }
import ./player { Player }
import ./save { Saved, decode, encode }

test "a save that's cut short, made longer or changed in any byte is damaged" {
  contents = encode(Player.paused_after(mid_lift).app.to_save())
  expect decode(contents + [0]) is none
  for at in 0..contents.size {
    expect decode(contents[..at]) is none
    var changed = copy contents
    changed[at] ^= 1
    expect decode(changed) is none
  }
}

// Only an edit by hand could do this, since the checksum is right.
test "no record that decodes can crash the game" (at: u16, byte: u8) {
  set_time_limit(120s)
  honest = Player.paused_after(each(mid_lift, bell_aboard + "qr2")).app.to_save()
  var record = bytes.encode(honest)
  record[at % record.size] = byte
  saved = bytes.try_decode<Saved>(record) else return
  var player = Player { ..Player.new(), app: App.resume(saved) }
  player.press(" .vnhqru\rs")
}
