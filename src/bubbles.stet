// Bubbles, which show where air is leaving. They're only for looks: their air is already counted as
// breathed or vented.
import ./game { Game }
import ./wreck { Spot }

const beats_between_breaths = 3

pub type Source = diver | bag

pub data Bubble { spot: Spot, source: Source }

// Returns the bubbles after a beat that took the game from `before` to `after`.
pub fn after_beat(bubbles: [Bubble], before: Game, after: Game, beat: Size) -> List<Bubble> {
  var all = copy bubbles
  if beat % beats_between_breaths == 0 { all.push(Bubble { spot: after.diver, source: :diver }) }
  for at, tied in after.loads {
    if tied.air < before.loads[at].air and tied.spot.neighbor(:up) is some(bag) {
      all.push(Bubble { spot: bag, source: :bag })
    }
  }

  // They burst at a ceiling, or at the surface.
  all.filter_map(bubble => Bubble {
    ..bubble,
    spot: try bubble.spot.open_neighbor(after.ship, :up),
  })
}

test "a bubble rises until it meets the deck" {
  game = Game.new()
  risen = after_beat([Bubble { spot: Spot { column: 20, depth: 15 }, source: :bag }], game, game, 1)
  expect risen == [Bubble { spot: Spot { column: 20, depth: 14 }, source: :bag }]
  expect after_beat(risen, game, game, 2).is_empty()
}
