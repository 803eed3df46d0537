// The rules of the game, for claims to use. They spell out their own numbers and arithmetic, and
// mustn't share either with the code that they judge, or one slip would change both. Air is in
// tenths of a litre, and weight in tenths of a kilogram.
import ./air { Air }
import ./game { Action, Game }
import ./load { Load }

// A litre at that depth's pressure, and nothing at the surface.
pub spec fn breath_at(depth: Int) -> Int {
  if depth == 0 { 0 } else { 10 + depth }
}

// Each bag holds 50 litres, at that depth's pressure.
pub spec fn room_in(bags: Int, depth: Int) -> Int { bags * 50 * (10 + depth) }

// A puff is 20 litres, or as much of that as there is air and room for.
spec fn puff_for(load: Load, tank: Int) -> Int {
  min(min(200, tank), room_in(load.bags, load.spot.depth) - load.air)
}

// The air that an action moves from the tank to a bag.
pub spec fn puffed(game: Game, action: Action) -> Int {
  if action is :work(:inflate) and game.load_in_reach() is some(at) {
    puff_for(game.loads[at], game.air.tank)
  } else {
    0
  }
}

// A beat that ends at this depth takes just its breath from what the puff left in the tank. The
// diver blacks out if that's too little, and the boat tops it up only at the surface.
pub spec fn breathes(before: Air, puff: Int, depth: Int, after: Air, blacks_out: Bool) -> Bool {
  left = before.tank - puff
  drawn = min(breath_at(depth), left)
  topped_up = if depth == 0 { min(10_000 - left, before.bank) } else { 0 }
  after.breathed == before.breathed + drawn
    and after.tank == left - drawn + topped_up
    and after.bank == before.bank - topped_up
    and blacks_out == (left < breath_at(depth))
}
