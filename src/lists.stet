// Figures that are set out in columns, a row to a line.
must not panic

import extra/tui { Run, Style }
import ./load { Load }

fn heading(text: Str) -> List<Run> { [Run { text, style: Style { dim: true } }] }

fn find_row(title: Str, weight: Str, depth: Str, gold: Str) -> Text {
  "{title.pad_end(18)}{weight.pad_start(8)}{depth.pad_start(16)}{gold.pad_start(8)}"
}

// A wreck's finds as they were at the start, with a mark on those that are aboard.
pub fn of_finds(loads: [Load]) -> List<List<Run>> {
  var rows: List<List<Run>> = [heading(find_row("Find", "Weight", "Starting depth", "Gold"))]
  for tied in loads {
    find = tied.find
    text = find_row(find.title, "{find.kilograms} kg", "{find.depth} m", "{find.gold}")
    mark = if tied.is_aboard { "  aboard" } else { "" }
    rows.push([Run { text }, Run { text: mark, style: Style { color: :green, bold: true } }])
  }

  rows
}
