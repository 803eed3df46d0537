// What the wrecks and their finds have to be like.
import ./air
import ./careful_diver
import ./game { Game }
import ./kit { Kit }
import ./load { Load }
import ./wreck { Spot }

// It takes more lift than its weight to raise a find, and a bag lifts 50 kg.
fn bags_needed(find: Find) -> Int { find.kilograms / 50 + 1 }

// True if the find has a way out that goes no deeper than this.
fn can_get_out(find: Find, deepest: Int) -> Bool {
  steps = careful_diver.distances(
    [Load.new(find).spot],
    spot => spot.depth <= deepest and load.has_room(find.ship(), spot),
  )

  steps.any((spot, _) => spot.depth == 0)
}

const later_wrecks: List<(Ship, Int, Int, Int)> = [
  (:santa_lucia, 7500, 32, 5),
  (:iron_duchess, 10_000, 38, 6),
]

test "each later wreck has its gold, a deep find, a light one and a rich one that's heavy" {
  (ship, gold, depth, bags) = later_wrecks[each(0..later_wrecks.size)]
  all = in_wreck(ship)
  expect all.size == 8 and total_gold(ship) == gold
  expect all.any(find => find.depth >= depth) and all.any(find => bags_needed(find) == 1)
  expect all.max_by(find => find.gold) is some(richest) and bags_needed(richest) == bags
}

// Ducking under a beam takes less than the height of a deck.
test "each later wreck has a find that must be sunk to a lower deck" {
  ship = each(Ship.all[1..])
  expect in_wreck(ship).any(find => not can_get_out(find, find.depth + 3))
}

test "the harbour's air and one bag are enough to raise a find from any wreck" {
  ship = each(Ship.all)
  var game = Game.new(ship, Kit { bags: 1, leads: 0, lines: 0 }, 2000 * air.litre)
  expect in_wreck(ship).any(find => {
    if not 38 <= find.kilograms < 50 or not can_get_out(find, find.depth) { return false }
    careful_diver.raise(edit game, [find])
    game.loads[find.place()].is_aboard
  })
}

// The expedition ends on less than a puff, because that much floats nothing by itself.
test "no find is as light as a puff" { expect each(Find.all).kilograms > 20 }

test "a careful diver clears each later wreck, with just the bags that its richest find needs" {
  (ship, gold, _, bags) = later_wrecks[each(0..later_wrecks.size)]
  var game = Game.new(ship, Kit { ..kit.starting, bags }, air.max_supply)
  careful_diver.raise(edit game)
  expect game.ending == :cleared and game.gold_aboard() == gold
}
