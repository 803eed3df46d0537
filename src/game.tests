fn Game.repeat(edit self, action: Action, times: Int) {
  for _ in 0..times { @play(action) }
}

test "the diver swims down until the deck is in the way" {
  var game = Game.new()
  game.repeat(:move(:down), 20)
  expect game.diver == Spot { column: 18, depth: 12 }
}

test "the diver can't leave the water" {
  var game = Game.new()
  game.play(:move(:up))
  game.repeat(:move(:left), 50)
  expect game.diver == Spot { column: 0, depth: 0 }
}
