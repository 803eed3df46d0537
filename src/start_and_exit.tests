// What the program checks before any play, and how it exits. These tests run the real main once, on
// a fake terminal. Time is simulated, so waiting takes no time.
import file_details
import io
import sockets { FakeSignals }
import system { FakeDisk, FakeEnv, FakeLog, FakeStdin, FakeStdout }
import unix { FakeTerminal }
import ./app { App }
import ./main
import ./save

with Env = FakeEnv.new(),
  Fs, Disk, FileInfo, FileControl = FakeDisk.new(),
  Log = FakeLog.new(),
  Signals = FakeSignals.new(),
  Stdin = FakeStdin { input: [], stays_open: true },
  Stdout, Console = FakeStdout.new(),
  Terminal = FakeTerminal.new()

// ## The terminal and the exit code

test "q quits, and the terminal is put back" {
  // If the q were lost, the program would rightly keep running.
  run_as_written()
  Stdin.after(1s, "s")
  Stdin.after(2s, "qy")
  expect main.main() == 0 and Terminal.mode is :normal
  expect Stdout.out.contains("Depth")
  expect Stdout.out.contains("You raised 0 of 8 finds in 1 dive: 0 of 5000 gold.")
}

test "quitting after a blackout is a success" {
  run_as_written()
  Stdin.after(1s, "p" + "s".repeat(500) + "?mqq")
  expect main.main() == 0
}

test "Ctrl-C isn't a success" {
  run_as_written()
  Stdin.after(1s, "\x03")
  expect main.main() == 130
}

test "the terminal is put back after SIGTERM" {
  run_as_written()  // If the signal were lost, the program would rightly keep running.
  Signals.after(1s, :term)
  _ = main.main()
  expect Terminal.mode is :normal and Signals.exit_signal == :term
}

test "it says so if there's no terminal" {
  Terminal.attached = false
  expect main.main() == 1 and Log.lines.any(line => line.contains("can't use the terminal"))
  expect Fs.files.is_empty()
}

// ## Where the season is to be saved

table Place        | can_be_saved_to: Bool {
  usual            | true
  missing_folder   | false
  read_only_folder | false
  read_only_file   | false
}

// Sets up real/x.save, with or without a season in it, and here.save as a link to it.
fn prepare(place: Place, has_season: Bool) {
  file_details.make_symlink("real/x.save", "here.save")
  if place == :missing_folder { return }

  io.make_folders("real")
  if has_season or place == :read_only_file {
    io.save("real/x.save", save.encode(App.new().to_save()))
  }

  if place == :read_only_folder { file_details.chmod("real", 0o555) }
  if place == :read_only_file { file_details.chmod("real/x.save", 0o444) }
}

test "wherever the season is to go, it's either saved or never played" {
  run_as_written()
  place = each(Place.all)
  name = each("real/x.save", "here.save")
  prepare(place, has_season: each(false, true))
  (files, folders) = (copy Fs.files, copy Fs.folders)
  Env.arguments = ["--save", name]
  Stdin.after(1s, "pssqy")
  code = main.main()
  if place.can_be_saved_to {
    expect code == 0
    expect save.decode(io.read("real/x.save")) is some(saved)
      and saved.season.expedition().diver.depth == 2
  } else {
    expect code == 1 and Stdout.out.is_empty()
    expect Log.lines.any(line => line.contains("can't save to {name}"))
    expect Fs.files == files and Fs.folders == folders
  }
}

test "a start that ends before any play leaves the disk as it was" {
  run_as_written()
  prepare(:usual, has_season: each(false, true))
  files = copy Fs.files
  Env.arguments = ["--save", "real/x.save"]
  Terminal.attached = false
  expect main.main() == 1 and Fs.files == files
}
