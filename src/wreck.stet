// The sunken ship and the water around it, seen from the side, as a grid of one-metre tiles.

pub const width = 44
pub const height = 32

pub type Column = Int where 0 <= it < width

// Metres below the surface, which is at 0.
pub type Depth = Int where 0 <= it < height

pub data Spot { column: Column, depth: Depth }

pub table Direction | columns: Int | metres: Int {
  up                | 0            | -1
  down              | 0            | 1
  left              | -1           | 0
  right             | 1            | 0
}

pub table Tile | is_solid: Bool | is_outside: Bool {
  sea          | false          | true
  weed         | false          | true
  cabin        | false          | false
  porthole     | false          | false
  hull         | true           | false
  deck         | true           | false
  mast         | true           | true
  crate        | true           | false
  sand         | true           | true
}

// One row for each metre of depth. A load and its bags are two tiles tall, so a passage that it
// has to take must be too.
const plan: List<Text> = [
  `                                            `,
  `                                            `,
  `                                            `,
  `                                            `,
  `                                            `,
  `                                            `,
  `                     |                      `,
  `                     |                      `,
  `    ##########       |                      `,
  `    #.o..o..o#       |                      `,
  `    #.........       |                      `,
  `    #.........       |                 ===  `,
  `    #.....x...       |              ####    `,
  `   #======================...==========###  `,
  `   #..........#..............#.........##   `,
  `   #.o..o..o.....o...o...o......o..o...#    `,
  `   #...................................#    `,
  `   #.......x..#......xx......#........##    `,
  `   ##=..=======================..=====#     `,
  `    #.......#.......#.......#.........#     `,
  `    #...............#.......#........##     `,
  `    #.....x.........#................#      `,
  `    ##...xxx........#....x...........#      `,
  `     #=======..===========..=========#      `,
  `     #.........#....#........#......##      `,
  `"    ##........#...................         `,
  `" "   #..................x.........       " `,
  `%"" " ##........x.......xx...#...### "    ""`,
  `%%%%%%%############################%%"    "%`,
  `%%%%%%%%%%%%%%%%%%%%%%%%%%%%%%%%%%%%%%%%%%%%`,
  `%%%%%%%%%%%%%%%%%%%%%%%%%%%%%%%%%%%%%%%%%%%%`,
  `%%%%%%%%%%%%%%%%%%%%%%%%%%%%%%%%%%%%%%%%%%%%`,
]

table tile_for(mark: u8) -> Tile? {
  ' '  => :sea
  '"'  => :weed
  '.'  => :cabin
  'o'  => :porthole
  '#'  => :hull
  '='  => :deck
  '|'  => :mast
  'x'  => :crate
  '%'  => :sand
  else => none
}

const tiles: List<Tile> = plan.flat_map(
  row => row.bytes.map(mark => tile_for(mark) else panic("the plan has an unknown mark"))
)

// The spot's position in a list that has an item for each tile.
pub fn Spot.index(self) -> Size { @depth * width + @column }

// Every spot, in the order of `index`.
pub fn all_spots() -> List<Spot> {
  List.filled_by(width * height, at => Spot { column: at % width, depth: at / width })
}

pub fn Spot.tile(self) -> Tile { tiles[@index()] }

pub fn Spot.is_open(self) -> Bool { not @tile().is_solid }

// In metres, going along and then up or down.
pub fn Spot.distance(self, other: Spot) -> Int {
  (@column - other.column).abs() + (@depth - other.depth).abs()
}

// True for the same tile, and for the eight around it.
pub fn Spot.touches(self, other: Spot) -> Bool {
  (@column - other.column).abs() <= 1 and (@depth - other.depth).abs() <= 1
}

// Returns none beyond the edge of the world, which includes the air above the surface.
pub fn Spot.neighbor(self, direction: Direction) -> Spot? {
  Spot {
    column: try Column.of(@column + direction.columns),
    depth: try Depth.of(@depth + direction.metres),
  }
}

// Returns where a swimmer gets to, or none if the way is blocked.
pub fn Spot.open_neighbor(self, direction: Direction) -> Spot? {
  next = try @neighbor(direction)
  if next.is_open() { next } else { none }
}

expect plan.size == height and plan.all(row => row.size == width)
expect Spot { column: 0, depth: 0 }.neighbor(:up) is none
expect Spot { column: 20, depth: 12 }.open_neighbor(:down) is none
expect Spot { column: 27, depth: 12 }.open_neighbor(:down) == Spot { column: 27, depth: 13 }

test "hull, deck, mast, crates and sand are solid, and nothing else is" {
  for spot in all_spots() {
    expect spot.is_open() == not "#=|x%".has(plan[spot.depth][spot.column])
  }
}

// A diver reaches across corners, so a gap like that would lead through a wall.
test "no two solid tiles meet only at a corner" {
  for spot in all_spots() {
    below = spot.neighbor(:down) else continue
    right = spot.neighbor(:right) else continue
    across = Spot { column: right.column, depth: below.depth }
    expect spot.is_open() != across.is_open()
      or below.is_open() != right.is_open()
      or spot.is_open() == below.is_open()
  }
}
