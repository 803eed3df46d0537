// Writing the save's file on leaving, and reading it at the next start. These tests run the real
// main on a simulated machine, and start it again to see what it saved.
import extra/tui
import server/scenarios {
  HostProcess, becomes_true, main_host, read_file_bytes, start_command, write_file,
}
import ./main
import ./openings { bell_aboard, mid_lift }
import ./player { shows }

fn screen(run: HostProcess) -> Text {
  var pane = tui.Pane.new(80, 24, 0)
  _ = pane.push(run.terminal_output().bytes)
  pane.frame(0).text()
}

// Types the keys, and returns the screen once it shows the text.
fn press(run: HostProcess, keys: Str, expected: Str) -> ignorable Text {
  run.type_text(keys)
  expect becomes_true(500ms, () => screen(run).contains(expected))
  screen(run)
}

fn start(arguments: Str = "") -> HostProcess { start_command(arguments, has_terminal: true) }

type Exit = quit | ctrl_c | sigterm | hangup | end_of_input

fn leave(run: HostProcess, how: Exit) -> Int? {
  match how {
    :quit => run.type_text("qy")
    :ctrl_c => run.type_text("\x03")
    :sigterm => run.signal(:term)
    :hangup => run.signal(:hup)
    :end_of_input => run.close_input()
  }

  run.wait_for_exit(10s)
}

// Plays into the middle of a lift, quits, and returns the saved file.
fn save_mid_lift() -> List<u8> {
  run = start()
  press(run, "p" + mid_lift, "Depth 8 m")
  expect leave(run, :quit) == 0
  read_file_bytes("gold.save") else panic("nothing was saved")
}

test "however the player leaves in mid-lift, a new start carries on just there" with scenarios {
  set_time_limit(120s)
  how = each(Exit.all)
  arguments = each("", "--save other.save")
  scenarios.run(main.main, autostart: false, () => {
    first = start(arguments)
    press(first, "p" + mid_lift, "breathed 57.7")
    expect leave(first, how) is some(code) and code != 1
    expect (read_file_bytes("gold.save") is none) == (arguments != "")

    second = start(arguments)
    shown = press(second, "", "PAUSED")
    expect shows(shown, ["Depth 8 m  Dive 1", "+10.0 rising", "g let go", "Tank  842.3 L"])
    expect shown.contains("stored 7842.3  breathed 57.7  bagged 90.0  vented 10.0")
    expect press(second, ".".repeat(16), "Gold 100").contains("stored 7820.9")
    expect leave(second, :quit) == 0
  })
}

test "a new start shows the same port, where purchases can still be undone" with scenarios {
  scenarios.run(main.main, autostart: false, () => {
    first = start()
    before = press(first, "p{bell_aboard}qr2", "Purse 0")
    expect leave(first, :quit) == 0

    second = start()
    expect press(second, "", "q quit") == before
    press(second, "u", "Purse 100  Air 7820.9 L  Kit 4 bags, 4 blocks")
    expect leave(second, :quit) == 0
  })
}

test "a new start shows the same account, and r and y begin a new season" with scenarios {
  scenarios.run(main.main, autostart: false, () => {
    first = start()
    before = press(first, "p{bell_aboard}qr2\rqr\rqr", "r new season")
    first.type_text("q")
    expect first.wait_for_exit(1s) == 0

    second = start()
    expect press(second, "", "r new season") == before
    shown = press(second, "ry", "The ship's bell lies")
    expect shows(shown, ["stored 8000.0", "bag ×4", "lead ×4", "tether ×2"])
    expect leave(second, :quit) == 0
  })
}

test "a damaged file is named and left as it was" with scenarios {
  kind = each(0..4)
  scenarios.run(main.main, autostart: false, () => {
    whole = save_mid_lift()
    damaged =
      [copy "hello".bytes, [], copy whole[..whole.size / 2], List.filled(2 << 20, u8(0))][kind]
    write_file("gold.save", damaged)
    run = start()
    expect run.wait_for_exit(1s) == 1 and run.terminal_output().contains("gold.save")
    expect read_file_bytes("gold.save") == damaged
  })
}

test "an unreadable file is named and left as it was" with scenarios {
  scenarios.run(main.main, autostart: false, () => {
    whole = save_mid_lift()
    main_host().edit_disk(disk => { disk.denied = ["gold.save"] })
    run = start()
    expect run.wait_for_exit(1s) == 1 and run.terminal_output().contains("gold.save")
    main_host().edit_disk(disk => { disk.denied = [] })
    expect read_file_bytes("gold.save") == whole
  })
}

test "if saving fails, it says so, keeps the earlier save and exits with 1" with scenarios {
  how = each(Exit.all)
  scenarios.run(main.main, autostart: false, () => {
    earlier = save_mid_lift()
    run = start()
    press(run, ".".repeat(16), "Gold 100")
    main_host().edit_disk(disk => { disk.free_bytes = 0 })
    expect leave(run, how) == 1 and run.terminal_output().contains("can't save the season")
    expect read_file_bytes("gold.save") == earlier
  })
}

test "two copies that leave at once save one whole season or the other" with scenarios {
  scenarios.run(main.main, autostart: false, () => {
    (one, other) = (start(), start())
    press(one, "ps", "Depth 1 m")
    press(other, "pss", "Depth 2 m")
    one.type_text("qy")
    other.type_text("qy")
    expect one.wait_for_exit(1s) == 0 and other.wait_for_exit(1s) == 0

    next = start()
    shown = press(next, "", "PAUSED")
    expect shown.contains("Tank  998.9 L") or shown.contains("Tank  997.7 L")
    expect leave(next, :quit) == 0
  })
}

test "a missing folder is reported before any play, and will do once it's made" with scenarios {
  scenarios.run(main.main, autostart: false, () => {
    refused = start("--save nodir/x.save")
    expect refused.wait_for_exit(1s) == 1 and not refused.terminal_output().contains("Depth")
    expect refused.terminal_output().contains("can't save to nodir/x.save")
    main_host().edit_disk(disk => {
      expect not disk.is_folder("nodir")
      disk.folders["nodir"] = true
    })

    first = start("--save nodir/x.save")
    press(first, "pss", "Depth 2 m")
    expect leave(first, :quit) == 0

    second = start("--save nodir/x.save")
    expect press(second, "", "PAUSED").contains("Depth 2 m")
    expect leave(second, :quit) == 0
  })
}

test "leaving at the question about a new season saves the finished one" with scenarios {
  how = each(Exit.ctrl_c, :sigterm, :hangup)
  scenarios.run(main.main, autostart: false, () => {
    first = start()
    account = press(first, "p{mid_lift}zqr\rqr\rqr", "r new season")
    press(first, "r", "Start a new season?")
    expect leave(first, how) is some(code) and code != 1

    second = start()
    expect press(second, "", "r new season") == account
    second.type_text("q")
    expect second.wait_for_exit(1s) == 0
  })
}
