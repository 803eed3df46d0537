// The lines of figures above and below the scene.
import extra/tui { Color, Run, Style }
import ./air { in_litres }
import ./game { Game }
import ./route
import ./wreck { Direction }

const tank_bar_cells = 16

fn dim(text: Str) -> Run { Run { text, style: Style { dim: true } } }

fn bold(text: Str, color: Color = :usual) -> Run {
  Run { text, style: Style { color, bold: true } }
}

table arrow(direction: Direction) -> Str {
  :up    => "↑"
  :down  => "↓"
  :left  => "←"
  :right => "→"
}

// The air to swim back comes first, so that it's the last thing that a narrow terminal loses.
pub fn tank_line(game: Game) -> List<Run> {
  color: Color = if game.is_low_on_air() { :red } else { :cyan }
  heading = if game.is_surfaced() { " " } else { arrow(route.way_back(game.diver).direction) }
  full = (game.air.tank * tank_bar_cells).ceil_div(air.tank_size)
  needed = min((game.air_to_swim_back() * tank_bar_cells).ceil_div(air.tank_size), full)
  [
    dim("Swim back "),
    bold("{in_litres(game.air_to_swim_back()).pad_start(5)} L {heading}", :yellow),
    dim("  Tank "),
    bold("{in_litres(game.air.tank).pad_start(6)} L ", color),
    bold("▒".repeat(needed), :yellow),
    bold("█".repeat(full - needed), color),
    dim("·".repeat(tank_bar_cells - full)),
    dim("  Depth "),
    bold("{game.diver.depth} m"),
    dim("  Dive "),
    bold("{game.dives}"),
  ]
}

pub fn account_line(game: Game) -> List<Run> {
  [dim("Litres stored {in_litres(game.air.stored())}  breathed {in_litres(game.air.breathed)}")]
}
