// The lines of figures above and below the scene.
import extra/tui { Color, Run, Style }
import ./air { in_litres }
import ./game { Game }

const tank_bar_cells = 20

fn dim(text: Str) -> Run { Run { text, style: Style { dim: true } } }

fn bold(text: Str, color: Color = :usual) -> Run {
  Run { text, style: Style { color, bold: true } }
}

pub fn tank_line(game: Game) -> List<Run> {
  full = (game.air.tank * tank_bar_cells).ceil_div(air.tank_size)
  [
    dim("Tank "),
    bold("{in_litres(game.air.tank).pad_start(6)} L "),
    bold("█".repeat(full), :cyan),
    dim("·".repeat(tank_bar_cells - full)),
    dim("  Depth "),
    bold("{game.diver.depth} m"),
    dim("  Dive "),
    bold("{game.dives}"),
  ]
}

pub fn account_line(game: Game) -> List<Run> {
  [dim("Litres stored {in_litres(game.air.stored())}  breathed {in_litres(game.air.breathed)}")]
}
