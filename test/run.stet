// Types into the built program, PROGRAM, on a terminal of its own, and checks what it draws.
import exec
import net
import settings
import tasks
import extra/tui

// Plays the program's output on `screen`, which is a terminal emulator, until that shows `text`.
fn wait_for(terminal: net.Conn, edit screen: tui.Pane, text: Str) {
  // The sea keeps moving, so there's output even if the text never comes.
  deadline = Clock.monotonic() + 90s
  while not screen.frame(0).text().contains(text) {
    if Clock.monotonic() > deadline { panic("it didn't show {text} in time") }
    output = tasks.limit_waits(10s, () => terminal.next()) catch _ { none }
    _ = screen.push(output else panic("it didn't show {text}, but {screen.frame(0).text()}"))
  }
}

fn start() -> exec.Child {
  program = settings.program("PROGRAM") else panic("PROGRAM isn't set")
  options = exec.Start {
    input: :terminal,
    output: :terminal,
    rows: 24,
    columns: 80,
    input_permit: exec.any_input(),
  }

  :started(child) = exec.start(program, options) else panic("it didn't start")
  child
}

// Swims down to the bell, rigs it and fills its bag. Then it closes the terminal.
fn begin_the_lift(child: exec.Child) {
  terminal = Exec.stream(child, :input) else panic("it has no terminal")
  var screen = tui.Pane.new(80, 24, 0)
  wait_for(terminal, edit screen, "Depth 0 m")
  terminal.add("pa{"s".repeat(12)}bgl     ".bytes)
  wait_for(terminal, edit screen, "bagged 100.0")
  Net.close(terminal)
}

// Carries on from the save. The rest of the lift is in real time.
fn finish_the_lift(child: exec.Child) {
  terminal = Exec.stream(child, :input) else panic("it has no terminal")
  var screen = tui.Pane.new(80, 24, 0)
  wait_for(terminal, edit screen, "bagged 100.0")
  wait_for(terminal, edit screen, "PAUSED")
  terminal.add("p".bytes)
  wait_for(terminal, edit screen, "Gold 100")
  terminal.add("qr".bytes)
  wait_for(terminal, edit screen, "Purse 100  Air 7820.9 L")
  terminal.add("qy".bytes)

  // Read to the end, since it can't end while the terminal's buffer is full.
  while tasks.limit_waits(10s, () => terminal.next()) is not none {}
}

fn main() {
  first = start()
  begin_the_lift(first)
  _ = exec.wait_for_end(first)

  second = start()
  finish_the_lift(second)
  if not exec.wait_for_end(second) is :exited(0) { panic("it didn't end cleanly") }
}
