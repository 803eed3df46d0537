// The cheapest way back to the surface from anywhere. Loads never block a swimmer, so the ways are
// worked out once, when the program is built.
import ./air { Amount, breath }
import ./rules
import ./wreck { Direction, Ship, Spot }

// The first stroke of a way back, and the air that the whole way takes.
pub data Way { direction: Direction, air: Amount }

// The chart is too large for a proof to search, so the build tests this rule on it.
type Chart { ways: List<Way> }
  where ways.size == Ship.all.size * wreck.width * wreck.height and every ship in Ship.all {
    every spot in wreck.all_spots() { is_smooth_at(ways, ship, spot) }
  }

const chart = Chart { ways: Ship.all.flat_map(ship => chart_ways(ship)) }

// True if a stroke up or to the left changes the air to swim back by 5 litres at most.
fn is_smooth_at(ways: [Way], ship: Ship, spot: Spot) -> Bool {
  require ways.size == Ship.all.size * wreck.width * wreck.height

  not spot.is_open(ship) or [Direction.up, :left].all(direction => {
    next = spot.open_neighbor(ship, direction) else return true
    (ways[next.index_in(ship)].air - ways[spot.index_in(ship)].air).abs() <= 50
  })
}

// Improves each spot's way from its neighbors' until none gets any cheaper.
fn chart_ways(ship: Ship) -> List<Way> {
  spots = wreck.all_spots()
  var found =
    spots.map(spot => Way { direction: :up, air: if spot.depth == 0 { 0 } else { air.max_supply } })

  var is_settled = false
  while not is_settled {
    is_settled = true
    for spot in spots {
      for direction in Direction.all {
        next = spot.open_neighbor(ship, direction) else continue
        cost = breath(next.depth) + found[next.index()].air
        if cost < found[spot.index()].air {
          found[spot.index()] = Way { direction, air: cost }
          is_settled = false
        }
      }
    }
  }

  found
}

pub fn way_back(ship: Ship, from: Spot) -> Way {
  claim if from.depth == 0 { result.air == 0 }

  chart.ways[from.index_in(ship)]
}

// Returns where the first stroke of the way back leads.
pub fn next_spot(ship: Ship, from: Spot) -> Spot {
  require from.is_open(ship) and from.depth > 0

  claim result.is_open(ship) and from.neighbor(way_back(ship, from).direction) == result

  // The figure is exact: what's needed falls by just the breath that the stroke takes.
  claim way_back(ship, from).air == breath(result.depth) + way_back(ship, result).air

  from.neighbor(way_back(ship, from).direction) else panic("a way back leaves the world")
}

// A diver who's carried a tile never needs much more air to swim back.
pub proof fn a_hop_costs_little(ship: Ship, from: Spot, to: Spot) {
  require rules.is_clear_hop(ship, from, to)

  claim way_back(ship, to).air <= way_back(ship, from).air + 100

  spec corner = Spot { column: from.column, depth: to.depth }
  spec via = if corner.is_open(ship) {
    corner
  } else {
    Spot { column: to.column, depth: from.depth }
  }

  chart_is_smooth(ship, from)
  chart_is_smooth(ship, via)
  chart_is_smooth(ship, to)
}

proof fn chart_is_smooth(ship: Ship, spot: Spot) {
  claim is_smooth_at(chart.ways, ship, spot)

  prove Ship.all[Int(ship)] == ship and wreck.all_spots()[spot.index()] == spot
}

test "in open water, the way back is straight up" {
  expect way_back(:marigold, Spot { column: 0, depth: 0 }).air == 0
  expect way_back(:marigold, Spot { column: 0, depth: 4 })
    == Way { direction: :up, air: 13 + 12 + 11 }
}

test "under a deck, the way back leads to the hatch" {
  expect way_back(:marigold, Spot { column: 22, depth: 14 }).direction == :right

  // Four breaths at 14 metres, and then one at each depth from 13 metres to 1.
  expect way_back(:marigold, Spot { column: 22, depth: 14 }).air == 4 * 24 + 13 * (23 + 11) / 2
}

test "no other stroke leads to a cheaper way back" {
  ship = each(Ship.all)
  for spot in wreck.all_spots() {
    for direction in Direction.all {
      next = spot.open_neighbor(ship, direction) else continue
      expect way_back(ship, spot).air <= breath(next.depth) + way_back(ship, next).air
    }
  }
}
