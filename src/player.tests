// A player for tests, who sees only the screen. A Session runs the view with no terminal.
import extra/term_ui as ui
import ./app { App }
import ./careful_diver
import ./game { Game }
import ./view
import ./wreck { Ship }

pub data Player { app: App, session: ui.Session }

pub fn Player.new(size: (Int, Int) = (80, 24)) -> Player {
  Player { app: App.new(), session: ui.Session.new(size) }
}

pub fn Player.game(self) -> read Game { @app.season.expedition() }

pub fn Player.screen(edit self) -> Text {
  @session.render((edit provider) => with ui.View = edit provider { view.show(edit @app) }).text()
}

// Returns the text on the screen after these keys.
pub fn Player.press(edit self, keys: Str) -> ignorable Text {
  @session.send_keys(keys)
  @screen()
}

// Has the careful diver raise every find, without drawing each beat.
pub fn Player.clear_wreck(edit self) {
  for action in careful_diver.plan(@game()) { @app.play(action) }
}

// A player who has left the earlier wrecks untouched.
pub fn Player.over(ship: Ship) -> Player {
  var player = Player.new()
  player.press("qr\r".repeat(Int(ship)))
  player
}
