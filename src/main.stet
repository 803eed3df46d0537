// gold
//
// Gold on a Bag of Air: a salvage diver floats heavy finds out of three wrecks.
must only panic explicitly

import cli
import io
import screen_io { ScreenIo }
import terminal
import extra/term_ui as ui
import ./app { App }
import ./messages
import ./save
import ./view

// Dive on three wrecks, and float their gold to the surface on bags of air.
data Options {
  save: cli.File?,  // keep the season in FILE, and not in gold.save
}

Options is cli.Cli { save as "--save FILE" }

type Damaged {}

// How long the program has to finish after a signal such as SIGTERM.
const time_to_stop = 5s

// A season takes about 4 KB, so a file that's larger than this is something else, and isn't read
// in.
const max_save_bytes = 1 << 20

fn load_or_begin(path: Path) -> App {
  contents = io.read(path, max_save_bytes) catch io.Error { reason: :missing, .. } {
    return App.new()
  }

  App.resume(save.decode(contents) else fail Damaged {})
}

type Abandoned {}

// Fails if a save couldn't be made there. It begins one and abandons it, so it meets the same
// refusals as a real save would, and changes nothing.
fn rehearse_saving(path: Path) {
  io.save_with(path, fill: _ => fail Abandoned {}) catch Abandoned(_) {}
}

// Returns the error, if there is one. This works even once a signal has canceled the game.
fn try_saving(app: App, path: Path) -> io.Error? {
  as_cleanup(() => io.save(path, save.encode(app.to_save()))) catch e { return e }
  none
}

fn run_view(edit app: App) -> ui.Ending {
  ui.run(
    edit app,
    ui.Options { uses_mouse: false, uses_alt: false },
    (edit draft, edit provider) => with ui.View = edit provider { view.show(edit draft) },
  )
}

// Takes over the terminal, runs the view until it ends, saves the season, and then puts the
// terminal back. Saving comes first so that a terminal that's gone or stuck can't prevent it.
fn play(edit app: App, path: Path) -> u8 {
  var save_error: io.Error? = none
  (ending, received) = terminal.full_screen(time_to_stop, screen => {
    ending = with ScreenIo = screen.io() { run_view(edit app) }
    save_error = try_saving(app, path)
    ending
  }) catch e {
    return io.report(1, "gold: can't use the terminal: {e}")
  }

  if save_error is some(e) { return io.report(1, "gold: can't save the season: {e}") }

  // If a signal stopped the program, it exits by that signal once main has returned.
  if received is some(signal) { Signals.exit_with_signal(signal) }
  if ending is :quit { Console.print(messages.farewell(app.season)) }
  match ending {
    :quit => 0
    :interrupted => 130  // as a shell reports Ctrl-C
  }
}

fn main() -> u8 {
  // A file that couldn't be loaded is never written to.
  claim before io.save(written, _) { load_or_begin(written) returned _ }
  claim before io.save_with(written) { load_or_begin(written) returned _ }
  claim never uses files except [files.read, io.save, io.save_with]

  // Nothing is played until a save to its file has been rehearsed.
  claim before play(_, kept_in) { rehearse_saving(kept_in) returned _ }

  options = cli.read<Options>("gold") catch e { return cli.report(e) }
  path: Path = if options.save is some(file) { file.path() } else { "gold.save" }
  var app = load_or_begin(path) catch e {
    return match e {
      Damaged(_) => io.report(1, "gold: can't read the saved season: {path}: it's damaged")
      io.Error(reason) => io.report(1, "gold: can't read the saved season: {reason}")
    }
  }

  rehearse_saving(path) catch e {
    return io.report(1, "gold: can't save to {path}: {e.reason}")
  }

  play(edit app, path)
}
