// A load that's tried by itself, with no diver or game, and the air that it draws on.
data Trial { load: Load, supply: Air }

fn trial(find: Find, column: wreck.Column, depth: Depth, bags: Bags, puffs: Int) -> Trial {
  require depth > 0 and has_room(find.ship(), Spot { column, depth })

  var load = Load { find, spot: Spot { column, depth }, bags }, supply = Air.new()
  for _ in 0..puffs { load.inflate(edit supply) }
  Trial { load, supply }
}

// Lets the load drift until it comes to rest, or something comes of it.
fn Trial.settle(edit self) -> Outcome? {
  while @load.heading() is not none {
    if @load.float(edit @supply) is some(outcome) { return outcome }
  }

  none
}

test in_kilograms {
  0   => "0.0"
  181 => "18.1"
}

test volume {
  1200, 0  => 1200
  1200, 10 => 600
  1200, 20 => 400
  1200, 30 => 300
}

test "every find starts on a floor, with room for its bags" {
  fresh = Load.new(each(Find.all))
  expect has_room(fresh.find.ship(), fresh.spot) and fresh.destination(:down) is none
}

test "the same air lifts a load from one depth, and lets it sink from a metre lower" {
  var higher = trial(:plate, 1, 11, bags: 2, puffs: 7)
  var lower = trial(:plate, 1, 12, bags: 2, puffs: 7)
  expect higher.settle() == :spilled
  expect lower.settle() is none and lower.load.spot.depth == 27
}

test "a rising load gathers speed" {
  var rising = trial(:plate, 1, 20, bags: 2, puffs: 10), beats_at = List.filled(21, 0)
  while rising.load.air > 0 {
    beats_at[rising.load.spot.depth] += 1
    _ = rising.load.float(edit rising.supply)
  }

  expect beats_at[20] == 13 and beats_at[17] == 2 and beats_at[5] == 1
}

test "a careless lift ends against the ceiling" {
  var lifted = trial(:plate, 17, 17, bags: 2, puffs: 12)
  expect lifted.settle() == :pinned and lifted.load.spot.depth == 15
}

test "a load that surfaces too fast loses its air, and sinks again" {
  var bell = trial(:bell, 16, 12, bags: 1, puffs: 4)
  expect bell.settle() == :spilled
  expect bell.supply.vented == 4 * puff and bell.supply.bagged == 0
  expect bell.settle() is none and bell.load.spot.depth == 12 and bell.load.bags == 1
}

test "a bag that's barely large enough overflows on the way, and comes up gently" {
  var chest = trial(:sea_chest, 16, 12, bags: 1, puffs: 5)
  expect chest.settle() == :landed
  expect chest.load.is_aboard and chest.supply.vented == 5 * puff
}

test "a full bag takes no more, and untying a bag loses what the rest can't hold" {
  var full = trial(:bullion, 1, 10, bags: 2, puffs: 30)
  expect full.load.is_full() and full.supply.bagged == 200 * air.litre
  full.load.untie_bag(edit full.supply)
  expect full.load.air == 100 * air.litre and full.supply.vented == 100 * air.litre
}

// Returns what comes of the bell, if it's a metre down with no line and this much pull.
fn surfacing_with(pull: Int) -> Outcome? {
  amount = ((30 * kilogram + pull) * 11).ceil_div(10)
  var bell = trial(:bell, 16, 1, bags: 1, puffs: 0)
  bell.supply.bag(amount)
  bell.load.air = amount
  expect bell.load.pull() == pull
  bell.settle()
}

test surfacing_with {
  1   => :landed
  120 => :landed
  121 => :spilled
  150 => :spilled
}
