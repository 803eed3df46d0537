// A player for tests, who sees only the screen. A Session runs the view with no terminal.
import extra/term_ui as ui
import ./app { App }
import ./careful_diver
import ./finds { Find }
import ./game { Game }
import ./openings
import ./save
import ./view
import ./wreck { Ship }

pub data Player { app: App, session: ui.Session }

pub fn Player.new(size: (Int, Int) = (80, 24)) -> Player {
  Player { app: App.new(), session: ui.Session.new(size) }
}

pub fn Player.after(keys: Str) -> Player {
  var player = Player.new()
  player.press(keys)
  player
}

// The game is paused first, so that a beat passes only at a key.
pub fn Player.paused_after(keys: Str) -> Player { Player.after("p" + keys) }

// A player who has left the earlier wrecks untouched.
pub fn Player.over(ship: Ship) -> Player { Player.after("qr\r".repeat(Int(ship))) }

// At the surface with an empty tank, and paused. The bell is just below, on a line.
pub fn Player.with_no_air() -> Player {
  var player = Player.paused_after("")
  player.play_undrawn(openings.out_of_air)
  player
}

// In the first port, with all of the Marigold's gold.
pub fn Player.in_port_with_5000() -> Player {
  var player = Player.new()
  player.clear_wreck()
  player.press("r")
  player
}

// The player who quits now, and starts again from the save.
pub fn Player.restarted(self) -> Player {
  saved = save.decode(save.encode(@app.to_save())) else panic("the save doesn't read back")
  Player { ..Player.new(), app: App.resume(saved) }
}

pub fn Player.game(self) -> read Game { @app.season.expedition() }

pub fn Player.screen(edit self) -> Text {
  @session.render((edit provider) => with ui.View = edit provider { view.show(edit @app) }).text()
}

// Returns the text on the screen after these keys.
pub fn Player.press(edit self, keys: Str) -> ignorable Text {
  @session.send_keys(keys)
  @screen()
}

// Returns the text on the screen after this many beats' time with no key.
pub fn Player.look_away(edit self, beats: Int) -> ignorable Text {
  for _ in 0..beats {
    @session.advance(700ms)
    _ = @screen()
  }

  @screen()
}

// Plays keys that each take a beat, without drawing the screen for each, which is much quicker.
pub fn Player.play_undrawn(edit self, keys: Str) {
  for action in view.actions_for(keys) { @app.play(action) }
}

// Has the careful diver raise these finds, without drawing each beat.
pub fn Player.raise(edit self, wanted: [Find]) {
  for action in careful_diver.plan(@game(), wanted) { @app.play(action) }
}

pub fn Player.clear_wreck(edit self) { @raise(Find.all) }

pub fn screen_after(keys: Str) -> Text {
  var player = Player.new()
  player.press(keys)
}

pub fn shows(screen: Str, phrases: [Str]) -> Bool { phrases.all(words => screen.contains(words)) }

// Returns the screen's lines with no side borders, and with one space between their words.
pub fn rows_of(screen: Str) -> List<Text> {
  screen.lines().map(line => line.replace("│", " ").words().list().join(" "))
}
