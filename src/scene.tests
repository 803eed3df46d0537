import ./openings { bell_landing, chest_on_leaded_bell, to_the_bell, to_the_hatch }
import ./player { Player, screen_after }

// Returns what's drawn for a tile, in a frame that just holds the whole world.
fn drawn_at(app: App, column: Int, depth: Int) -> Text {
  var frame = Frame.new((132, 35))
  draw(edit frame, app, app.season.expedition())
  cells = frame.text().lines()[3 + depth].pad_end(132).char_list()
  cells[3 * column..3 * column + 3].map(cell => "{cell}").join("")
}

test "the diver and a find are drawn where they are" {
  app = Player.after(to_the_bell).app
  expect drawn_at(app, 17, 12).starts_with("☻■")
  expect drawn_at(app, 16, 12) == `/Ω\`
}

test "whatever is solid looks it" {
  tile = each(Tile.all.filter(kind => kind.is_solid))
  expect not look(tile).0.contains(" ")
}

test "a bag is drawn larger as it rises, and a landed find isn't drawn" {
  var app = Player.after(to_the_bell + "b    ").app
  expect drawn_at(app, 16, 11) == "▗▆▖"  // 80 litres fill 36 at 12 m, and 47 at 7 m.
  while app.season.expedition().loads[0].spot.depth > 7 { app.play(:wait) }
  expect drawn_at(app, 16, 6) == "▗█▖"

  app = Player.after(bell_landing(0) + ".").app
  expect app.season.expedition().gold_aboard() == 100 and not drawn_at(app, 16, 0).contains("Ω")
}

test "a line runs up from its knot, and then along to the load" {
  app = Player.after(to_the_bell + "bg   tyyyddd").app
  expect drawn_at(app, 16, 13) == "▓§▓" and drawn_at(app, 16, 12) == " · "
  expect drawn_at(app, 17, 12) == "┄┄┄" and drawn_at(app, 19, 12) == `/Ω\`
}

test "each find has a shape of its own, a tile wide" {
  shapes = Find.all.map(find => copy find_look(find).0)
  expect Set.of(shapes).size == Find.all.size and shapes.all(shape => shape.char_count() == 3)
}

test "of two loads on a tile, only the one that would be worked on is drawn" {
  app = Player.after(chest_on_leaded_bell + "g").app
  expect drawn_at(app, 16, 12) == `▂Ω\` and drawn_at(app, 16, 11) != "▗▆▖"

  bare_bell = Player.after(chest_on_leaded_bell + "gk").app
  expect drawn_at(bare_bell, 16, 12) == "[≡]" and drawn_at(bare_bell, 16, 11) == "▗▆▖"
}

test "a load's bags don't cover a find that's just above it" {
  // One of the chest's bags goes to the bell, which then rises.
  var app = Player.after(chest_on_leaded_bell + "ngb     ").app
  while app.season.expedition().loads[0].spot.depth > 11 { app.play(:wait) }
  expect drawn_at(app, 16, 12) == "[≡]" and drawn_at(app, 16, 11) == `▂Ω\`
}

test "the view follows the diver down to the seabed" {
  expect not screen_after("").contains("▒▒▒")
  expect screen_after("a".repeat(17) + "s".repeat(26)).contains("▒▒▒")
}

test "a find below deck is hidden until the lamp reaches it" {
  expect not screen_after(to_the_hatch).contains("(o)")
  expect screen_after(to_the_hatch + "a".repeat(6)).contains("(o)")
}

test "the diver turns, and vented air bubbles up" {
  expect screen_after("d").contains("■☻") and screen_after("a").contains("☻■")
  expect not screen_after(to_the_bell + "b ").contains("oO°")
  expect screen_after(to_the_bell + "b v").contains("oO°")
}

test "a tether is drawn from its knot to the load" {
  screen = screen_after(to_the_bell + "gbt     yyy..")
  expect screen.contains("straining  line 4 m")
    and screen.contains("▓§▓")
    and screen.count("┊") == 3
}
