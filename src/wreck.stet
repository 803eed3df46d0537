// The sunken ships and the water around them, seen from the side, as grids of one-metre tiles.
import ./plans

pub const width = 44
pub const height = 42

pub type Column = Int where 0 <= it < width

// Metres below the surface, which is at 0.
pub type Depth = Int where 0 <= it < height

pub data Spot { column: Column, depth: Depth }

// In the order of a season.
pub table Ship | title: Str     | plan: [Text] {
  marigold     | "Marigold"     | plans.marigold
  santa_lucia  | "Santa Lucia"  | plans.santa_lucia
  iron_duchess | "Iron Duchess" | plans.iron_duchess
}

pub table Direction | columns: Int | metres: Int {
  up                | 0            | -1
  down              | 0            | 1
  left              | -1           | 0
  right             | 1            | 0
}

pub table Tile | is_solid: Bool | is_outside: Bool {
  sea          | false          | true
  weed         | false          | true
  cabin        | false          | false
  porthole     | false          | false
  hull         | true           | false
  deck         | true           | false
  mast         | true           | true
  crate        | true           | false
  sand         | true           | true
}

table tile_for(mark: u8) -> Tile? {
  ' '  => :sea
  '"'  => :weed
  '.'  => :cabin
  'o'  => :porthole
  '#'  => :hull
  '='  => :deck
  '|'  => :mast
  'x'  => :crate
  '%'  => :sand
  else => none
}

const tiles: List<Tile> = Ship.all.flat_map(ship => all_spots().map(spot => {
  // Below the last row of a plan, it's all sand.
  row = ship.plan.get(spot.depth) else return Tile.sand
  tile_for(row[spot.column]) else panic("a plan has an unknown mark")
}))

// The spot's position in a list that has an item for each tile.
pub fn Spot.index(self) -> Size { @depth * width + @column }

// Its position in a list that has an item for each tile of each ship in turn.
pub fn Spot.index_in(self, ship: Ship) -> Size { Int(ship) * width * height + @index() }

// Every spot, in the order of `index`.
pub fn all_spots() -> List<Spot> {
  List.filled_by(width * height, at => Spot { column: at % width, depth: at / width })
}

pub fn Spot.tile(self, ship: Ship) -> Tile { tiles[@index_in(ship)] }

pub fn Spot.is_open(self, ship: Ship) -> Bool { not @tile(ship).is_solid }

// In metres, going along and then up or down.
pub fn Spot.distance(self, other: Spot) -> Int {
  (@column - other.column).abs() + (@depth - other.depth).abs()
}

// True for the same tile, and for the eight around it.
pub fn Spot.touches(self, other: Spot) -> Bool {
  (@column - other.column).abs() <= 1 and (@depth - other.depth).abs() <= 1
}

// Returns none beyond the edge of the world, which includes the air above the surface.
pub fn Spot.neighbor(self, direction: Direction) -> Spot? {
  Spot {
    column: try Column.of(@column + direction.columns),
    depth: try Depth.of(@depth + direction.metres),
  }
}

// Returns where a swimmer gets to, or none if the way is blocked.
pub fn Spot.open_neighbor(self, ship: Ship, direction: Direction) -> Spot? {
  next = try @neighbor(direction)
  if next.is_open(ship) { next } else { none }
}

expect Ship.all.all(ship => ship.plan.size <= height and ship.plan.all(row => row.size == width))
expect Spot { column: 0, depth: 0 }.neighbor(:up) is none
expect Spot { column: 20, depth: 12 }.open_neighbor(:marigold, :down) is none

expect Spot { column: 27, depth: 12 }.open_neighbor(:marigold, :down)
  == Spot { column: 27, depth: 13 }

test "hull, deck, mast, crates and sand are solid, and nothing else is" {
  ship = each(Ship.all)
  for spot in all_spots() {
    mark = if ship.plan.get(spot.depth) is some(row) { row[spot.column] } else { '%' }
    expect spot.is_open(ship) == not "#=|x%".has(mark)
  }
}

// A diver reaches across corners, so a gap like that would lead through a wall.
test "no two solid tiles meet only at a corner" {
  ship = each(Ship.all)
  for spot in all_spots() {
    below = spot.neighbor(:down) else continue
    right = spot.neighbor(:right) else continue
    across = Spot { column: right.column, depth: below.depth }
    expect spot.is_open(ship) != across.is_open(ship)
      or below.is_open(ship) != right.is_open(ship)
      or spot.is_open(ship) == below.is_open(ship)
  }
}
