// Figures that are set out in columns, a row to a line.
must not panic

import extra/tui { Run, Style }
import ./harbour { Ware }
import ./load { Load }
import ./season { Season }
import ./wreck { Ship }

fn heading(text: Str) -> List<Run> { [Run { text, style: Style { dim: true } }] }

fn find_row(title: Str, weight: Str, depth: Str, gold: Str) -> Text {
  "{title.pad_end(18)}{weight.pad_start(8)}{depth.pad_start(16)}{gold.pad_start(8)}"
}

// A wreck's finds as they were at the start, with a mark on those that are aboard.
pub fn of_finds(loads: [Load]) -> List<List<Run>> {
  var rows: List<List<Run>> = [heading(find_row("Find", "Weight", "Starting depth", "Gold"))]
  for tied in loads {
    find = tied.find
    text = find_row(find.title, "{find.kilograms} kg", "{find.depth} m", "{find.gold}")
    mark = if tied.is_aboard { "  aboard" } else { "" }
    rows.push([Run { text }, Run { text: mark, style: Style { color: :green, bold: true } }])
  }

  rows
}

fn ware_row(key: Str, title: Str, price: Str, limit: Str) -> Text {
  "{key.pad_end(5)}{title.pad_end(17)}{price.pad_start(4)}    {limit}"
}

pub fn of_wares() -> List<List<Run>> {
  var rows: List<List<Run>> = [heading(ware_row("Key", "Buys", "Gold", "Most you can own"))]
  for ware in Ware.all {
    rows.push([Run { text: ware_row("{ware.key}", ware.title, "{ware.price}", ware.limit) }])
  }

  rows
}

fn account_row(label: Str, gold: Int, style: Style = Style {}) -> List<Run> {
  [Run { text: "{label.pad_end(32)}{"{gold}".pad_start(6)} gold", style }]
}

pub fn of_takings(season: Season) -> List<List<Run>> {
  var rows = List<List<Run>>()
  for at, gold in season.takings {
    rows.push(account_row("Takings from the {Ship.all[at].title}", gold))
  }

  rows.push(account_row("Spent in port", season.spent()))
  rows.push(account_row("Purse, which is your score", season.purse(), Style {
    color: :yellow,
    bold: true,
  }))

  rows
}
