// What the diver has seen. The inside of the wreck is dark until the lamp has shone on it.
import bytes { Bytes }
import ./wreck { Direction, Ship, Spot }

// How many metres the light spreads through open water.
const reach = 6

pub type Sight { lit: List<Bool>, seen: List<Bool> }
  // Each list has an item for every tile.
  claim @lit.size == wreck.width * wreck.height and @seen.size == @lit.size

pub Sight is Bytes

fn is_in_daylight(ship: Ship, spot: Spot) -> Bool {
  spot.tile(ship).is_outside
    or not spot.is_open(ship) and around(spot).any(next => next.tile(ship).is_outside)
}

pub fn Sight.new(ship: Ship, diver: Spot) -> Sight {
  seen = wreck.all_spots().map(spot => is_in_daylight(ship, spot))
  var sight = Sight { lit: List.filled(seen.size, false), seen }
  sight.shine_from(ship, diver)
  sight
}

pub fn Sight.is_lit(self, spot: Spot) -> Bool { @lit[spot.index()] }

pub fn Sight.has_seen(self, spot: Spot) -> Bool { @seen[spot.index()] }

// Light spreads around corners, and shows the walls that stop it.
pub fn Sight.shine_from(edit self, ship: Ship, diver: Spot) {
  @lit = List.filled(@seen.size, false)
  @lit[diver.index()] = true
  var edge: List<Spot> = [diver]
  for _ in 0..reach {
    for spot in replace(edit edge, []) {
      for direction in Direction.all {
        next = spot.open_neighbor(ship, direction) else continue
        if not replace(edit @lit[next.index()], true) { edge.push(next) }
        @seen[next.index()] = true
      }

      for near in around(spot) { @seen[near.index()] = true }
    }
  }
}

// The spot itself, and those that touch it.
fn around(spot: Spot) -> List<Spot> {
  var spots = List<Spot>()
  for depth in max(spot.depth - 1, 0)..min(spot.depth + 2, wreck.height) {
    for column in max(spot.column - 1, 0)..min(spot.column + 2, wreck.width) {
      spots.push(Spot { column, depth })
    }
  }

  spots
}

test "the lamp shines through a hatch, and not through the deck" {
  below_deck = Spot { column: 24, depth: 14 }
  var sight = Sight.new(:marigold, Spot { column: 22, depth: 12 })
  expect sight.has_seen(Spot { column: 22, depth: 13 }) and not sight.has_seen(below_deck)

  sight.shine_from(:marigold, Spot { column: 26, depth: 12 })
  expect sight.is_lit(below_deck)

  sight.shine_from(:marigold, Spot { column: 26, depth: 0 })
  expect sight.has_seen(below_deck) and not sight.is_lit(below_deck)
}
