// How the screen is laid out, and what each key does.
import extra/term_ui as ui
import extra/tui { Key, Run, Style }
import ./app { App }
import ./finds
import ./game { Action, Ending, Game, Refusal }
import ./gauges
import ./harbour { Visit, Ware }
import ./lists
import ./load { Load }
import ./messages { Notice }
import ./scene
import ./wreck { Ship }

// How long after the last beat the next one passes by itself.
const idle_beat = 700ms
const news_time = 5s

table action_for(key: Key) -> Action? {
  :up or :char('w')    => :move(:up)
  :down or :char('s')  => :move(:down)
  :left or :char('a')  => :move(:left)
  :right or :char('d') => :move(:right)
  :char('b')           => :work(:tie_bag)
  :char('n')           => :work(:untie_bag)
  :char(' ')           => :work(:inflate)
  :char('v')           => :work(:deflate)
  :char('l')           => :work(:add_lead)
  :char('k')           => :work(:remove_lead)
  :char('t')           => :work(:tie_or_cast_off)
  :char('y')           => :work(:pay_out)
  :char('g') or :enter => :grip
  :char('h')           => :head_back
  :char('.')           => :wait
  else                 => none
}

// With Caps Lock on, each letter arrives as its capital.
fn without_caps(key: Key) -> Key {
  if key is :char(letter) { :char(letter.lower_ascii()) } else { key }
}

// True when this small letter is pressed, or its capital.
fn is_letter_pressed(letter: Char, help: Str = "") -> Bool {
  ui.is_pressed(:char(letter), help: help) or ui.is_pressed(:char(letter.upper_ascii()))
}

// True when a question is answered with n or Esc.
fn is_declined(help: Str) -> Bool { is_letter_pressed('n', help) or ui.is_pressed(:escape) }

// This runs again after every key or timer, so it changes the state only inside a handler. Dialogs
// are panels, since one that floats could cover the air to swim back.
pub fn show(edit app: App) {
  match app.season.stage {
    :at_sea(game) => show_wreck(edit app, game)
    :in_port(visit) => show_port(edit app, visit)
    :over => show_account(edit app)
  }

  handle_timers(edit app)
}

fn show_wreck(edit app: App, game: Game) {
  ui.styled_text(gauges.tank_line(game), wraps: false)
  ui.column(height: :fill, () => {
    ui.styled_text(gauges.account_line(game), wraps: false)
    if app.sea_dialog != :help { ui.canvas((edit frame) => scene.draw(edit frame, app, game)) }
    match (game.ending, app.sea_dialog) {
      (_, some(:finds)) => show_finds(edit app, game)
      (some(ending), _) => show_ending(edit app, game, ending)
      (none, some(:help)) => show_help(close: () => { app.sea_dialog = none })
      (none, some(:sail_for_home(refusal))) => show_sea_question(edit app, game, refusal)
      (none, none) => show_controls(edit app, game)
    }
  })
}

fn show_notices(notices: [Notice]) {
  for (words, color) in notices { ui.label(words, style: Style { color }) }
}

fn show_rows(rows: [List<Run>]) {
  for row in rows { ui.styled_text(row, wraps: false) }
}

fn show_controls(edit app: App, game: Game) {
  ui.styled_text(gauges.load_line(game), wraps: false)
  show_notices(messages.notices(app, game))
  show_rows(gauges.key_lines(app, game))

  ui.intercept_keys(event => {
    :key(key, :plain) = event else return false
    app.play(action_for(without_caps(key)) else return false)
    true
  })

  if is_letter_pressed('z') { app.skip_ahead() }
  if is_letter_pressed('p') { app.toggle_clock() }
  if is_letter_pressed('m') { app.sea_dialog = :finds }
  if ui.is_pressed(:char('?')) { app.sea_dialog = :help }
  if is_letter_pressed('q') { app.sea_dialog = :sail_for_home(refusal: none) }
}

fn show_help(close: fn()) {
  ui.panel("Gold on a Bag of Air (Esc closes)", height: :fill, () => {
    ui.scroll("text", () => for line in messages.help.lines() { ui.label(line) })
    if [Key.escape, :enter, :char('?')].any(key => ui.is_pressed(key)) or is_letter_pressed('q') {
      close()
    }
  })
}

fn show_finds(edit app: App, game: Game) {
  ui.panel("The finds of the {game.ship.title} (m closes)", () => {
    show_rows(lists.of_finds(game.loads))
    if is_letter_pressed('m') or is_letter_pressed('q') or ui.is_pressed(:escape) {
      app.sea_dialog = none
    }
  })
}

fn show_sea_question(edit app: App, game: Game, refusal: Refusal?) {
  ui.panel("Sail for home?", () => {
    ui.text("{messages.summary(game)}\n{messages.quitting_saves}\n{messages.kit_left_behind(game)}")
    if refusal is some(reason) { ui.label(reason.message, style: Style { color: :yellow }) }
    if is_letter_pressed('y', help: "quit") { ui.quit() }
    if is_letter_pressed('r', help: messages.way_out(game)) { app.leave_wreck() }
    if is_declined(help: "keep diving") { app.sea_dialog = none }
    ui.key_help()
  })
}

// This appears by itself, so it takes no key that the player may still be holding down.
fn show_ending(edit app: App, game: Game, ending: Ending) {
  show_notices(messages.news(app))
  ui.panel("The expedition is over", () => {
    ui.text("{messages.epilogue(ending)}\n{messages.summary(game)}\n{messages.payment(game)}")
    if is_letter_pressed('r', help: messages.way_out(game)) { app.leave_wreck() }
    if is_letter_pressed('m', help: "finds") { app.sea_dialog = :finds }
    if is_letter_pressed('q', help: "quit") { ui.quit() }
    ui.key_help()
  })
}

fn show_port(edit app: App, visit: Visit) {
  match app.port_dialog {
    some(:help) => show_help(close: () => { app.port_dialog = none })
    some(:confirm_quit) => {
      show_wares(app, visit)
      show_port_question(edit app)
    }
    none => {
      show_wares(app, visit)
      show_port_controls(edit app)
    }
  }
}

fn show_wares(app: App, visit: Visit) {
  ui.panel("In port", () => {
    show_rows([gauges.stores_line(app.season.purse(), visit.stores()), []])
    show_rows(lists.of_wares())
  })
}

fn show_port_controls(edit app: App) {
  if app.season.ship() is some(ship) { show_next_wreck(ship) }
  ui.label(app.refusal else "", style: Style { color: :yellow })
  show_rows([gauges.port_key_line()])

  for ware in Ware.all {
    if ui.is_pressed(:char(ware.key)) { app.buy(ware) }
  }

  if is_letter_pressed('u') { app.undo() }
  if ui.is_pressed(:enter) { app.sail() }
  if ui.is_pressed(:char('?')) { app.port_dialog = :help }
  if is_letter_pressed('q') { app.port_dialog = :confirm_quit }
}

fn show_next_wreck(ship: Ship) {
  loads = finds.in_wreck(ship).map(find => Load.new(find))
  ui.panel("Next wreck: the {ship.title}", () => show_rows(lists.of_finds(loads)))
}

fn show_port_question(edit app: App) {
  ui.panel("Quit?", () => {
    ui.text(messages.quitting_saves)
    if is_letter_pressed('y', help: "quit") { ui.quit() }
    if is_declined(help: "stay in port") { app.port_dialog = none }
    ui.key_help()
  })
}

fn show_account(edit app: App) {
  is_asking = app.account_dialog == :confirm_new_season
  ui.panel("The season's account", () => {
    show_rows(lists.of_takings(app.season))
    if is_asking { return }

    if is_letter_pressed('r', help: "new season") { app.account_dialog = :confirm_new_season }
    if is_letter_pressed('q', help: "quit") { ui.quit() }
    ui.key_help()
  })

  if is_asking { show_new_season_question(edit app) }
}

fn show_new_season_question(edit app: App) {
  ui.panel("Start a new season?", () => {
    ui.text("This season's score won't be kept.")
    if is_letter_pressed('y', help: "new season") { app = App.new() }
    if is_declined(help: "keep this one") { app.account_dialog = none }
    ui.key_help()
  })
}

// A timer with a new name starts again, so each beat and each piece of news gets its full time.
fn handle_timers(edit app: App) {
  if app.is_clock_running() and ui.after("beat {app.beats}", idle_beat) { app.idle() }
  if app.news is some(news) and ui.after("news {news.beat}", news_time) { app.news = none }
}
