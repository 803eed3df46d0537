// How the screen is laid out, and what each key does.
import extra/term_ui as ui
import extra/tui { Key, Style }
import ./app { App }
import ./game { Action }
import ./gauges
import ./messages
import ./scene

// How long after the last beat the next one passes by itself.
const idle_beat = 700ms
const news_time = 5s

table action_for(key: Key) -> Action? {
  :up or :char('w')    => :move(:up)
  :down or :char('s')  => :move(:down)
  :left or :char('a')  => :move(:left)
  :right or :char('d') => :move(:right)
  :char('b')           => :work(:tie_bag)
  :char('n')           => :work(:untie_bag)
  :char(' ')           => :work(:inflate)
  :char('v')           => :work(:deflate)
  :char('l')           => :work(:add_lead)
  :char('k')           => :work(:remove_lead)
  :char('t')           => :work(:tie_or_cast_off)
  :char('y')           => :work(:pay_out)
  :char('g') or :enter => :grip
  :char('h')           => :head_back
  :char('.')           => :wait
  else                 => none
}

// This runs again after every key or timer, so it changes the state only inside a handler.
pub fn show(edit app: App) {
  (notice, color) = messages.notice(app)
  ui.styled_text(gauges.tank_line(app.game), wraps: false)
  ui.styled_text(gauges.account_line(app.game), wraps: false)
  ui.canvas((edit frame) => scene.draw(edit frame, app))
  ui.styled_text(gauges.load_line(app.game), wraps: false)
  ui.label(notice, style: Style { color })
  for line in gauges.key_lines(app) { ui.styled_text(line, wraps: false) }

  handle_keys(edit app)
  handle_timers(edit app)
}

fn handle_keys(edit app: App) {
  ui.intercept_keys(event => {
    :key(key, :plain) = event else return false
    app.play(action_for(key) else return false)
    true
  })

  if ui.is_pressed(:char('p')) { app.toggle_clock() }
  if ui.is_pressed(:char('q')) { ui.quit() }
}

// A timer with a new name starts again, so each beat and each piece of news gets its full time.
fn handle_timers(edit app: App) {
  if app.is_clock_running() and ui.after("beat {app.beats}", idle_beat) { app.idle() }
  if app.news is some(event) and ui.after("{event}", news_time) { app.news = none }
}
