// A line from a load to a solid part of the wreck.
import ./rules
import ./wreck { Ship, Spot }

// The longest that a line can be paid out, in metres. So it lets a load up to the surface only if
// it's tied to one of a wreck's highest points.
pub const max_length = 8

// How far from a load the diver can find something to tie it to.
const tying_reach = 2

pub type Length = Int where 1 <= it <= max_length

pub data Tether { anchor: Spot, length: Length }

pub fn Tether.reaches(self, spot: Spot) -> Bool { spot.distance(@anchor) <= @length }

// Returns a taut line to the nearest solid tile, or none if they're all too far. Of two that are as
// near, it takes the deeper, since a line is mostly there to hold a load down.
pub fn tie_off(ship: Ship, from: Spot) -> Tether? {
  claim never panics
  claim terminates
  claim if result is some(line) { line.reaches(from) and not line.anchor.is_open(ship) }
  claim if result is some(line) {
    line.length == rules.metres_between(from, line.anchor) and line.length <= 2
  }

  claim every solid: Spot {
    if not solid.is_open(ship) and 1 <= rules.metres_between(from, solid) <= 2 {
      result is some(line) and line.length <= rules.metres_between(from, solid)
    }
  }

  prove every solid: Spot { wreck.all_spots()[solid.index()] == solid }
  for length in 1..=tying_reach {
    anchor =
      wreck.all_spots().last_where(spot => spot.distance(from) == length and not spot.is_open(ship))
    if anchor is some(found) { return Tether { anchor: found, length } }
  }

  none
}

test "a line is tied to the nearest solid tile" {
  deck = Spot { column: 16, depth: 13 }
  expect tie_off(:marigold, Spot { column: 16, depth: 12 }) == Tether { anchor: deck, length: 1 }
  expect tie_off(:marigold, Spot { column: 16, depth: 11 }) == Tether { anchor: deck, length: 2 }
  expect tie_off(:marigold, Spot { column: 16, depth: 10 }) is none
}

test "in a corner, it's tied to the floor and not the wall" {
  expect tie_off(:marigold, Spot { column: 5, depth: 12 })?.anchor == Spot { column: 5, depth: 13 }
}
