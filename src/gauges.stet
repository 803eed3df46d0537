// The lines of figures above and below the scene.
must not panic

import extra/tui { Color, Run, Style }
import ./air { in_litres }
import ./app { App }
import ./game { Game }
import ./harbour { Stores }
import ./load { Load, in_kilograms }
import ./route
import ./wreck { Direction }

const tank_bar_cells = 16

fn dim(text: Str) -> Run { Run { text, style: Style { dim: true } } }

fn plain(text: Str) -> Run { Run { text } }

fn bold(text: Str, color: Color = :usual) -> Run {
  Run { text, style: Style { color, bold: true } }
}

table arrow(direction: Direction) -> Str {
  :up    => "↑"
  :down  => "↓"
  :left  => "←"
  :right => "→"
}

// The air to swim back comes first, so that it's the last thing that a narrow terminal loses.
pub fn tank_line(game: Game) -> List<Run> {
  color: Color = if game.is_low_on_air() { :red } else { :cyan }
  heading = if game.is_surfaced() {
    " "
  } else {
    arrow(route.way_back(game.ship, game.diver).direction)
  }

  full = (game.air.tank * tank_bar_cells).ceil_div(air.tank_size)
  needed = min((game.air_to_swim_back() * tank_bar_cells).ceil_div(air.tank_size), full)
  [
    dim("Swim back "),
    bold("{in_litres(game.air_to_swim_back()).pad_start(5)} L {heading}", :yellow),
    dim("  Tank "),
    bold("{in_litres(game.air.tank).pad_start(6)} L ", color),
    bold("▒".repeat(needed), :yellow),
    bold("█".repeat(full - needed), color),
    dim("·".repeat(tank_bar_cells - full)),
    dim("  Depth "),
    bold("{game.diver.depth} m"),
    dim("  Dive "),
    bold("{game.dives}"),
  ]
}

pub fn account_line(game: Game) -> List<Run> {
  [
    dim("Air stored "),
    plain(in_litres(game.air.stored())),
    dim("  breathed "),
    plain(in_litres(game.air.breathed)),
    dim("  bagged "),
    plain(in_litres(game.air.bagged)),
    dim("  vented "),
    plain(in_litres(game.air.vented)),
    dim("  Gold "),
    bold("{game.gold_aboard()}", :yellow),
  ]
}

// Describes the load within reach, or else one that's adrift, which may be off the screen.
pub fn load_line(game: Game) -> List<Run> {
  if game.load_in_reach() is some(at) { return balance(game.loads[at]) }
  adrift = game.loads.first_where(tied => tied.heading() is not none) else return [plain(" ")]
  (state, color) = describe(adrift)
  [
    bold(adrift.find.title, :yellow),
    dim("  at "),
    plain("{adrift.spot.depth} m  "),
    bold(state, color),
  ]
}

fn balance(target: Load) -> List<Run> {
  sign = if target.pull() < 0 { "-" } else { "+" }
  (state, color) = describe(target)
  [
    bold(target.find.title, :yellow),
    dim("  weighs "),
    plain("{target.weight() / load.kilogram}"),
    dim("  lift "),
    plain(in_kilograms(target.lift())),
    dim("/{target.bags * load.kilograms_per_bag} kg  "),
    bold("{sign}{in_kilograms(target.pull().abs())} {state}", color),
    dim(if target.tether is some(line) { "  line {line.length} m" } else { "" }),
  ]
}

fn describe(target: Load) -> (Str, Color) {
  match target.heading() {
    some(:up) if target.is_gentle() => ("rising", :green)
    some(:up) => ("rising fast!", :red)
    some(_) if target.is_gentle() => ("sinking", :green)
    some(_) => ("sinking fast!", :red)
    none if target.is_gentle() => ("light", :green)
    none if target.is_pinned() => ("pinned", :red)
    none if target.pull() > 0 => ("straining", :yellow)
    none => ("heavy", :usual)
  }
}

// The keys, with how much of each kind of kit is spare.
pub fn key_lines(app: App, game: Game) -> [List<Run>; 2] {
  [
    key_line([
      ("b/n", "bag ×{game.spare_bags()}"),
      ("space", "puff"),
      ("v", "vent"),
      ("l/k", "lead ×{game.spare_leads()}"),
      ("t", "tether ×{game.spare_lines()}"),
      ("y", "pay out"),
      ("z", "skip"),
    ]),
    key_line([
      ("arrows", if game.held is none { "swim" } else { "nudge" }),
      ("g", if game.held is none { "grip" } else { "let go" }),
      ("h", "head back"),
      (".", "wait"),
      ("p", if app.is_clock_on { "pause" } else { "PAUSED" }),
      ("m", "finds"),
      ("?", "help"),
      ("q", "quit"),
    ]),
  ]
}

pub fn stores_line(purse: Int, stores: Stores) -> List<Run> {
  [
    dim("Purse "),
    bold("{purse}", :yellow),
    dim("  Air "),
    bold("{in_litres(stores.air)} L", :cyan),
    dim("  Kit "),
    plain(stores.kit.in_words()),
  ]
}

pub fn port_key_line() -> List<Run> {
  key_line([("1-4", "buy"), ("u", "undo"), ("enter", "sail"), ("?", "help"), ("q", "quit")])
}

fn key_line(keys: [(Str, Text)]) -> List<Run> {
  keys.flat_map(((key, job)) => [bold(key), dim(" {job}  ")])
}
