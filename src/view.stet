// How the screen is laid out, and what each key does.
import extra/term_ui as ui
import extra/tui { Key }
import ./game { Action, Game }
import ./gauges
import ./scene

table action_for(key: Key) -> Action? {
  :up or :char('w')    => :move(:up)
  :down or :char('s')  => :move(:down)
  :left or :char('a')  => :move(:left)
  :right or :char('d') => :move(:right)
  :char('h')           => :head_back
  :char('.')           => :wait
  else                 => none
}

// This runs again after every key or timer, so it changes the state only inside a handler.
pub fn show(edit game: Game) {
  ui.styled_text(gauges.tank_line(game), wraps: false)
  ui.styled_text(gauges.account_line(game), wraps: false)
  ui.canvas((edit frame) => scene.draw(edit frame, game))
  ui.label("arrows swim  h head back  q quit")

  ui.intercept_keys(event => {
    :key(key, :plain) = event else return false
    game.play(action_for(key) else return false)
    true
  })

  if ui.is_pressed(:char('q')) { ui.quit() }
}
