fn Game.repeat(edit self, action: Action, times: Int) {
  for _ in 0..times { @play(action) }
}

test "the diver swims down until the deck is in the way" {
  var game = Game.new()
  game.repeat(:move(:down), 20)
  expect game.diver == Spot { column: 18, depth: 12 }
}

test "the diver can't leave the water" {
  var game = Game.new()
  game.play(:move(:up))
  game.repeat(:move(:left), 50)
  expect game.diver == Spot { column: 0, depth: 0 }
}

test "breathing costs more at depth, and surfacing tops the tank up from the boat" {
  var game = Game.new()
  game.repeat(:wait, 5)
  expect game.air.breathed == 0 and game.dives == 0

  game.repeat(:move(:down), 2)
  expect game.air.tank == air.tank_size - 11 - 12

  game.repeat(:move(:up), 2)
  expect game.air.tank == air.tank_size and game.air.breathed == 34
  expect game.air.stored() == air.supply - 34

  game.play(:move(:down))
  expect game.dives == 2
}

test "a diver who runs out of air blacks out, and then nothing moves" {
  var game = Game.new()
  game.repeat(:move(:down), 500)
  expect game.ending == :blacked_out and game.air.tank == 0

  before = game
  game.play(:move(:up))
  expect game == before
}

test "from every spot, heading back takes exactly the air that was shown" {
  for spot in wreck.all_spots().filter(each_spot => each_spot.is_open()) {
    var game = Game { ..Game.new(), diver: spot }
    shown = game.air_to_swim_back()
    while not game.is_surfaced() and game.ending is none { game.play(:head_back) }
    expect game.is_surfaced() and game.air.breathed == shown
  }
}

test "the last breath in the tank is enough, and a tenth of a litre less isn't" {
  shortfall = each(0, 1)
  var game = Game.new()
  game.repeat(:move(:down), 12)
  while game.spare_air() > 250 { game.play(:wait) }

  // Breaths of 1.1 and 1.2 litres can use up any amount of this size.
  while (game.spare_air() + shortfall) % 11 != 0 { _ = game.air.breathe(2) }
  while game.spare_air() > -shortfall { _ = game.air.breathe(1) }
  game.repeat(:head_back, 12)
  expect (game.ending == :blacked_out) == (shortfall == 1)
}
