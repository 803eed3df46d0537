// Draws the sea, the wreck and all that's in them. Everything can be told by its shape alone, for
// terminals without color.
must not panic

import extra/tui { Color, Frame, Style }
import ./air
import ./app { App }
import ./bubbles { Bubble }
import ./game { Game }
import ./lamp { Sight }
import ./finds { Find }
import ./load { Load }
import ./wreck { Column, Depth, Ship, Spot, Tile }

// A tile is this many cells wide, and one tall.
const tile_cells = 3
const sky_rows = 3

// The pile of lead at the side of a load, from one block up. Four fill the cell.
const lead_shapes = ["▂", "▄", "▆", "█", "█", "█"]

const waves = ["~  ", " ~~", "   ", "~ ~", " ~ "]

const sky = Color.rgb(150, 200, 232)
const gold = Color.rgb(255, 210, 70)
const darkness = Style { color: :rgb(24, 26, 34), background: :rgb(8, 10, 16) }
const rope = Color.rgb(255, 240, 190)
const silver = Color.rgb(215, 225, 235)

// A column or a row of the frame, or one that's off its edge.
type Cell = Int where -Size.largest() <= it <= Size.largest()

// `left` and `top` give the cell of the frame at which the surface's leftmost tile is drawn.
data Camera { left: Cell, top: Cell, ship: Ship, sight: read Sight }

// Returns the column and row of the spot's leftmost cell.
fn Camera.cell_of(self, spot: Spot) -> (Int, Int) {
  (@left + spot.column * tile_cells, @top + spot.depth)
}

pub fn draw(edit frame: Frame, app: App, game: Game) {
  camera = Camera {
    left: offset(frame.columns, wreck.width * tile_cells, game.diver.column * tile_cells + 1),
    top: offset(frame.rows, sky_rows + game.ship.plan.size, sky_rows + game.diver.depth) + sky_rows,
    ship: game.ship,
    sight: app.sight,
  }

  draw_sky(edit frame, camera)
  draw_wreck(edit frame, camera, app.beats)
  draw_fish(edit frame, camera, app.beats)
  draw_bubbles(edit frame, camera, app.bubbles)
  draw_boat(edit frame, camera, game.diver.column)
  for afloat in game.loads {
    if afloat.tether is some(line) { draw_line(edit frame, camera, afloat.spot, line.anchor) }
  }

  var shown = List<Load>()
  for at, afloat in game.loads {
    if game.is_foremost(at) and app.sight.has_seen(afloat.spot) { shown.push(afloat) }
  }

  // Bags come first, so that they never cover another find.
  for afloat in shown { draw_bags(edit frame, camera, afloat) }
  for afloat in shown { draw_find(edit frame, camera, afloat) }

  draw_sprite(
    edit frame,
    camera,
    game.diver,
    diver_shape(app.faces_left, app.beats % 2 == 0),
    :rgb(255, 150, 70),
  )
}

// Returns where the world begins, along one side of a window that follows `focus`. A world that
// fits is centered.
fn offset(window: Size, world: Size, focus: Size) -> Int {
  if window >= world { (window - world) / 2 } else { (window / 2 - focus).clamp(window - world, 0) }
}

fn draw_sky(edit frame: Frame, camera: Camera) {
  for row in 1..=sky_rows {
    blank = " ".repeat(wreck.width * tile_cells)
    frame.put(camera.left, camera.top - row, blank, Style { background: sky })
  }
}

fn draw_boat(edit frame: Frame, camera: Camera, column: Column) {
  // It stops short of the edges, so that all of it stays in the sky.
  left = camera.left + column.clamp(2, wreck.width - 3) * tile_cells - 4
  frame.put(left, camera.top - 2, "  ▟█▙ /┐", Style { color: :rgb(250, 250, 240), background: sky })
  frame.put(left, camera.top - 1, "▀▜███████▛▀", Style {
    color: :rgb(170, 50, 40),
    background: sky,
  })
}

fn draw_wreck(edit frame: Frame, camera: Camera, beats: Size) {
  for depth in 0..camera.ship.plan.size {
    for column in 0..wreck.width {
      spot = Spot { column, depth }
      if not camera.sight.has_seen(spot) {
        (left, row) = camera.cell_of(spot)
        frame.put(left, row, "░░░", darkness)
        continue
      }

      (shape, color) = if depth == 0 {
        (waves[(column + beats / 2) % waves.size], Color.rgb(210, 240, 250))
      } else {
        look(spot.tile(camera.ship))
      }

      draw_sprite(edit frame, camera, spot, shape, color)
    }
  }
}

table look(tile: Tile) -> (Str, Color) {
  :sea      => ("   ", :usual)
  :weed     => (")(/", :rgb(50, 150, 100))
  :cabin    => ("   ", :usual)
  :porthole => (" ◦ ", :rgb(90, 150, 170))
  :hull     => ("▓▓▓", :rgb(120, 84, 56))
  :deck     => ("▓▓▓", :rgb(150, 112, 70))
  :mast     => ("▐█▌", :rgb(120, 84, 56))
  :crate    => ("▐╳▌", :rgb(150, 112, 70))
  :sand     => ("▒▒▒", :rgb(150, 135, 95))
}

table diver_shape(faces_left: Bool, is_kicking: Bool) -> Str {
  false | false => ">■☻"
  false | true  => "»■☻"
  true  | false => "☻■<"
  true  | true  => "☻■«"
}

// A few fish cross the open water above the mast, each at its own pace.
fn draw_fish(edit frame: Frame, camera: Camera, beats: Size) {
  for (depth, start, pace, swims_left) in [(2, 30, 2, true), (4, 5, 3, false), (5, 8, 3, false)] {
    swum = (start + beats / pace) % wreck.width
    spot = Spot { column: if swims_left { wreck.width - 1 - swum } else { swum }, depth }
    draw_sprite(
      edit frame,
      camera,
      spot,
      if swims_left { "<><" } else { "><>" },
      :rgb(110, 190, 215),
    )
  }
}

fn draw_bubbles(edit frame: Frame, camera: Camera, rising: [Bubble]) {
  for bubble in rising {
    if not camera.sight.has_seen(bubble.spot) { continue }
    shape = bubble_shape(bubble.source, bubble.spot.depth % 2 == 0)
    draw_sprite(edit frame, camera, bubble.spot, shape, :rgb(200, 235, 250))
  }
}

table bubble_shape(source: bubbles.Source, leans_left: Bool) -> Str {
  :diver | true  => "°  "
  :diver | false => " ° "
  :bag   | true  => "oO°"
  :bag   | false => "°Oo"
}

// Draws a knot on the anchor, and a line that runs up or down from it and then along to the load.
fn draw_line(edit frame: Frame, camera: Camera, to: Spot, anchor: Spot) {
  for depth in min(anchor.depth, to.depth)..=max(anchor.depth, to.depth) {
    for column in min(anchor.column, to.column)..=max(anchor.column, to.column) {
      spot = Spot { column, depth }
      if column != anchor.column and depth != to.depth or not spot.is_open(camera.ship) { continue }
      shape = if depth != to.depth {
        " ┊ "
      } else if column == anchor.column {
        " · "
      } else {
        "┄┄┄"
      }

      draw_sprite(edit frame, camera, spot, shape, rope)
    }
  }

  (left, row) = camera.cell_of(anchor)
  frame.put(left + 1, row, "§", Style { color: rope, background: look(anchor.tile(camera.ship)).1 })
}

fn draw_find(edit frame: Frame, camera: Camera, afloat: Load) {
  (shape, color) = find_look(afloat.find)
  draw_sprite(edit frame, camera, afloat.spot, shape, color)
  if afloat.leads > 0 {
    style = Style { color: :rgb(150, 155, 170), background: camera.water(afloat.spot) }
    (left, row) = camera.cell_of(afloat.spot)
    frame.put(left, row, lead_shapes[afloat.leads - 1], style)
  }
}

fn draw_bags(edit frame: Frame, camera: Camera, afloat: Load) {
  if afloat.bags > 0 and afloat.spot.neighbor(:up) is some(above) {
    is_straining = afloat.pull() > load.gentle
    cloth: Color = if is_straining { :rgb(255, 95, 85) } else { :rgb(245, 240, 215) }
    draw_sprite(edit frame, camera, above, bag_shape(afloat.lift() / air.litre), cloth)
  }
}

table find_look(find: Find) -> (Str, Color) {
  :bell        => ("/Ω\\", gold)
  :sea_chest   => ("[≡]", gold)
  :plate       => ("(o)", silver)
  :strongbox   => ("[£]", silver)
  :cannon      => ("o══", :rgb(215, 160, 90))
  :idol        => ("<¥>", :rgb(110, 235, 160))
  :ingots      => ("≡≡≡", silver)
  :bullion     => ("$$$", gold)
  :lantern     => ("[☼]", gold)
  :pewter      => ("(u)", silver)
  :swivel_gun  => ("╤══", :rgb(215, 160, 90))
  :chart_chest => ("[×]", :rgb(215, 160, 90))
  :cross       => ("─┼─", gold)
  :pearls      => ("(∞)", :rgb(250, 235, 240))
  :reales      => ("[¢]", silver)
  :madonna     => ("(♀)", gold)
  :binnacle    => ("/Θ\\", gold)
  :samovar     => ("(Ü)", silver)
  :mail_chest  => ("[@]", :rgb(215, 160, 90))
  :bust        => ("_&_", :rgb(250, 235, 240))
  :propeller   => (">o<", :rgb(215, 160, 90))
  :safe        => ("[¤]", silver)
  :diamonds    => ("<♦>", :rgb(190, 240, 255))
  :sovereigns  => ("£££", gold)
}

table bag_shape(litres: Int) -> Str {
  0         => " ╷ "
  1..=9     => " ▂ "
  10..=17   => " ▄ "
  18..=31   => "▗▄▖"
  32..=44   => "▗▆▖"
  45..=69   => "▗█▖"
  70..=99   => "▄█▄"
  100..=149 => "▟█▙"
  else      => "███"
}

// The color of the water behind whatever is at this spot.
fn Camera.water(self, spot: Spot) -> Color {
  depth = spot.depth
  if spot.tile(@ship) is :sand | :hull | :deck {
    :rgb(70, 52, 38)
  } else if spot.tile(@ship).is_outside {
    :rgb(u8(24 - depth / 2), u8(112 - depth * 5 / 2), u8(165 - depth * 3))
  } else if @sight.is_lit(spot) {
    :rgb(44, 82, 92)
  } else {
    :rgb(22, 42, 54)
  }
}

fn draw_sprite(edit frame: Frame, camera: Camera, spot: Spot, shape: Str, color: Color) {
  style = Style { color, background: camera.water(spot) }
  (left, row) = camera.cell_of(spot)
  frame.put(left, row, shape, style)
}

test offset {
  80, 60, 5    => 10
  80, 132, 5   => 0
  80, 132, 66  => -26
  80, 132, 130 => -52
}
