import ./careful_diver

fn Game.repeat(edit self, action: Action, times: Int) {
  for _ in 0..times { @play(action) }
}

// A new game, with the diver on the same tile as this find.
fn beside(find: Find) -> Game { Game { ..Game.new(find.ship()), diver: Load.new(find).spot } }

fn Game.load_of(self, find: Find) -> Load { @loads[find.place()] }

fn Game.wait_for_event(edit self) -> Event {
  loop {
    if @play(:wait).first() is some(event) { return event }
  }
}

fn Game.spend_air_down_to(edit self, stored: Int) {
  while @air.stored() > stored {
    @air.top_up()
    _ = @air.breathe(1)
  }
}

test "the diver swims down until the deck is in the way" {
  var game = Game.new()
  game.repeat(:move(:down), 20)
  expect game.diver == Spot { column: 18, depth: 12 }
}

test "the diver can't leave the water" {
  var game = Game.new()
  game.play(:move(:up))
  game.repeat(:move(:left), 50)
  expect game.diver == Spot { column: 0, depth: 0 }
}

test "breathing costs more at depth, and surfacing tops the tank up from the boat" {
  var game = Game.new()
  game.repeat(:wait, 5)
  expect game.air.breathed == 0 and game.dives == 0

  game.repeat(:move(:down), 2)
  expect game.air.tank == air.tank_size - 11 - 12

  game.repeat(:move(:up), 2)
  expect game.air.tank == air.tank_size and game.air.breathed == 34
  expect game.air.stored() == air.starting_supply - 34

  game.play(:move(:down))
  expect game.dives == 2
}

test "a diver who runs out of air blacks out, and then nothing moves" {
  var game = Game.new()
  while game.ending is none { game.play(:move(:down)) }
  expect game.ending == :blacked_out and game.air.tank == 0

  expect game.play(:move(:up)) fails :game_over
}

test "from every spot, heading back takes exactly the air that was shown" {
  ship = each(Ship.all)
  for spot in wreck.all_spots().filter(each_spot => each_spot.is_open(ship)) {
    var game = Game { ..Game.new(ship), diver: spot }
    shown = game.air_to_swim_back()
    while not game.is_surfaced() and game.ending is none { game.play(:head_back) }
    expect game.is_surfaced() and game.air.breathed == shown
  }
}

test "the last breath in the tank is enough, and a tenth of a litre less isn't" {
  shortfall = each(0, 1)
  var game = Game.new()
  game.repeat(:move(:down), 12)
  while game.spare_air() > 250 { game.play(:wait) }

  // Breaths of 1.1 and 1.2 litres can use up any amount of this size.
  while (game.spare_air() + shortfall) % 11 != 0 { _ = game.air.breathe(2) }
  while game.spare_air() > -shortfall { _ = game.air.breathe(1) }
  while not game.is_surfaced() and game.ending is none { game.play(:head_back) }
  expect (game.ending == :blacked_out) == (shortfall == 1)
}

test "a puff moves air from the tank to a bag, and venting loses it" {
  var game = beside(:plate)
  game.play(:work(:tie_bag))
  game.repeat(:work(:inflate), 3)
  game.play(:work(:deflate))
  expect game.air.bagged == 40 * air.litre and game.air.vented == 20 * air.litre
  expect game.air.tank == air.tank_size - 60 * air.litre - 5 * air.breath(17)
  expect game.spare_bags() == 3
}

test "work that can't be done is refused" {
  var game = Game.new()
  expect game.play(:work(:tie_bag)) fails :out_of_reach

  game = beside(:bullion)
  expect game.play(:work(:inflate)) fails :no_bag_tied
  expect game.play(:work(:untie_bag)) fails :no_bag_tied
  game.play(:work(:tie_bag))
  expect game.play(:work(:deflate)) fails :bags_empty
  game.repeat(:work(:inflate), 10)
  expect game.play(:work(:inflate)) fails :bags_full
  game.repeat(:work(:tie_bag), 3)
  expect game.play(:work(:tie_bag)) fails :no_spare_bag
}

test "a load that's vented on the way up is landed, counts once and gives its bag back" {
  var game = beside(:bell)
  game.play(:work(:tie_bag))
  game.repeat(:work(:inflate), 4)
  while game.load_of(:bell).spot.depth > 0 {
    bell = game.load_of(:bell)
    is_too_fast = bell.pull() > 13 * load.kilogram and game.load_in_reach() is not none
    is_behind = bell.spot.depth <= game.diver.depth
    game.play(if is_too_fast { :work(:deflate) } else if is_behind { :move(:up) } else { :wait })
  }

  game.repeat(:wait, 20)
  expect game.gold_aboard() == 100 and game.spare_bags() == 4
}

test "a load that's left to run away spills" {
  var game = beside(:bell)
  game.play(:work(:tie_bag))
  game.repeat(:work(:inflate), 4)
  expect game.wait_for_event() == :moved(:bell, :spilled)
  expect game.gold_aboard() == 0 and game.air.vented == 4 * load.puff
}

// A game in which the diver holds this find, with two bags and this many puffs in them.
fn holding(find: Find, puffs: Int) -> Game {
  var game = beside(find)
  game.repeat(:work(:tie_bag), 2)
  game.play(:grip)
  game.repeat(:work(:inflate), puffs)
  game
}

test "only a nearly weightless load can be nudged, and not through a crate" {
  var game = holding(:plate, puffs: 7)
  expect game.play(:move(:right)) fails :too_heavy

  game.play(:work(:inflate))
  game.repeat(:move(:right), 3)
  expect game.load_of(:plate).spot == Spot { column: 20, depth: 17 }
  expect game.diver == Spot { column: 19, depth: 17 }
  expect game.play(:move(:right)) fails :blocked
}

test "a stroke with a load in hand takes a breath, and a refused one takes none" {
  var game = holding(:plate, puffs: 8)
  before = game.air
  game.repeat(:move(:right), 3)
  expect game.play(:move(:right)) fails :blocked
  expect game.air.tank == before.tank - 3 * 27 and game.air.breathed == before.breathed + 3 * 27
}

test "a pinned load can't be nudged until it's vented" {
  var game = holding(:plate, puffs: 10)
  expect game.wait_for_event() == :moved(:plate, :pinned)
  expect game.diver.depth == 15 and game.play(:move(:right)) fails :too_buoyant

  game.play(:work(:deflate))
  game.repeat(:move(:right), 5)
  expect game.load_of(:plate).spot == Spot { column: 22, depth: 15 }
}

test "a load that runs away tears out of the diver's hands" {
  var game = holding(:bell, puffs: 4)
  expect game.wait_for_event() == :slipped(:bell)
  expect game.held is none and game.diver.depth > game.load_of(:bell).spot.depth
}

test "swimming up, heading back and gripping again all let go" {
  var game = holding(:plate, puffs: 8)
  game.play(each(Action.move(:up), :head_back, :grip))
  expect game.held is none and game.load_of(:plate).spot == Load.new(:plate).spot
}

test "a block of lead tames the lift that would have spilled the bell, and comes back with it" {
  var game = beside(:bell)
  game.play(:work(:tie_bag))
  game.play(:work(:add_lead))
  game.repeat(:work(:inflate), 5)
  expect game.spare_leads() == 3
  expect game.wait_for_event() == :moved(:bell, :landed) and game.spare_leads() == 4
}

test "lead sinks a load and floats it again, without using any air" {
  var game = holding(:plate, puffs: 9)
  while game.load_of(:plate).heading() is not none { game.play(:wait) }
  game.play(:work(:add_lead))
  while game.load_of(:plate).heading() is not none { game.play(:wait) }
  expect game.load_of(:plate).spot.depth == 17

  game.play(:work(:remove_lead))
  expect game.load_of(:plate).heading() == :up
  expect game.air.vented == 0 and game.air.bagged == 9 * load.puff
}

test "there's only so much lead" {
  var game = beside(:bell)
  expect game.play(:work(:remove_lead)) fails :no_lead_tied
  game.repeat(:work(:add_lead), 4)
  expect game.play(:work(:add_lead)) fails :no_spare_lead
}

test "a line holds a load down however hard it pulls, and lets it up a metre at a time" {
  var game = holding(:bell, puffs: 0)
  game.play(:work(:tie_or_cast_off))
  game.repeat(:work(:inflate), 10)
  expect game.load_of(:bell).spot.depth == 12 and game.spare_lines() == 1

  game.repeat(:work(:pay_out), 7)
  expect game.load_of(:bell).spot.depth == 5 and game.held is not none
  expect game.play(:work(:pay_out)) fails :line_all_out

  game.play(:work(:tie_or_cast_off))
  expect game.spare_lines() == 2 and game.wait_for_event() == :moved(:bell, :spilled)
}

// A game in which the diver holds the bell at 7 m, where it strains at a line from the mast.
fn tied_to_the_mast() -> Game {
  var game = holding(:bell, puffs: 3)
  game.repeat(:move(:right), 4)
  game.play(:work(:inflate))
  while game.load_of(:bell).spot.depth > 7 { game.play(:wait) }
  game.play(:work(:tie_or_cast_off))
  game.repeat(:work(:inflate), 3)
  game
}

test "a line from the mast lands a load that would have spilled" {
  var game = tied_to_the_mast()
  game.repeat(:work(:pay_out), 6)
  expect game.play(:work(:pay_out)) == [:moved(:bell, :landed)] and game.spare_lines() == 2
}

test "a taut line stops a nudge" {
  var game = holding(:plate, puffs: 8)
  expect game.play(:work(:pay_out)) fails :no_line_tied
  game.play(:work(:tie_or_cast_off))
  expect game.play(:move(:right)) fails :line_taut
  game.play(:work(:pay_out))
  expect game.play(:move(:right)) succeeds
}

test "there are only two lines" {
  var game = Game.new()
  for find in [Find.bell, :plate] {
    game.diver = game.load_of(find).spot
    game.play(:work(:tie_or_cast_off))
  }

  game.diver = game.load_of(:idol).spot
  expect game.play(:work(:tie_or_cast_off)) fails :both_lines_in_use
}

test "a careful diver raises every find, first to last or last to first, with air to spare" {
  var game = Game.new()
  all = finds.in_wreck(:marigold)
  order = if each(true, false) { all } else { all.reversed() }
  careful_diver.raise(edit game, order)
  expect game.ending == :cleared and game.gold_aboard() == 5000
  expect game.air.stored() >= air.starting_supply / 4
}

type Steps = List<(Action, u8)> where it.size <= 40

// True if a swimmer can get there through water, in this many strokes.
fn can_swim(ship: Ship, from: Spot, to: Spot, strokes: Int) -> Bool {
  from == to
    or strokes > 0
      and Direction.all.any(
        way => from.open_neighbor(ship, way) is some(next) and can_swim(ship, next, to, strokes - 1)
      )
}

// Random actions would seldom find a load, so these start with one in hand, and repeat.
test "nothing jumps, and the air adds up, whatever the diver does" (find: Find, steps: Steps) {
  var game = holding(find, puffs: 3)
  for (action, times) in steps {
    for _ in 0..=times % 8 {
      before = game
      _ = game.play(action) catch _ { continue }
      expect game.diver.distance(before.diver) <= 3
      expect can_swim(
        game.ship,
        before.diver,
        game.diver,
        if game.held is none and before.held is none { 1 } else { 3 },
      )
      expect game.air.stored()
          + game.air.breathed
          + game.loads.sum(tied => tied.air)
          + game.air.vented
        == air.starting_supply
      expect game.air.stored() <= before.air.stored() and game.air.vented >= before.air.vented
      expect game.loads.all(now => now.spot.touches(before.load_of(now.find).spot))
      if game.held is some(at) { expect game.loads[at].spot.touches(game.diver) }
    }
  }
}

test "the expedition ends at the surface, once less than a puff is left" {
  var game = Game.new()
  while game.ending is none {
    game.play(:move(if game.is_surfaced() { :down } else { :up }))
  }

  expect game.ending == :air_spent and load.puff - 11 <= game.air.stored() < load.puff
}

test "a spilled load that's caught and filled again can still be landed" {
  var game = beside(:bell)
  game.play(:work(:tie_bag))
  game.repeat(:work(:inflate), 4)
  expect game.wait_for_event() == :moved(:bell, :spilled)

  game.diver = game.load_of(:bell).spot
  game.repeat(:work(:inflate), 2)
  game.repeat(:wait, 20)
  expect game.gold_aboard() == 100
}

test "a load can't be tethered in open water" {
  var game = holding(:bell, puffs: 4)
  while game.load_of(:bell).spot.depth > 10 { game.play(:wait) }
  expect game.play(:work(:tie_or_cast_off)) fails :no_anchor
}

// A game in which the diver holds the bell, just high enough to clear the crate before the chest.
fn bell_bound_for_the_chest() -> Game {
  var game = holding(:bell, puffs: 3)
  game.repeat(:move(:left), 5)
  game.play(:work(:inflate))
  while game.load_of(:bell).spot.depth > 11 { game.play(:wait) }
  game.play(:work(:deflate))
  game
}

test "of two loads within reach, the diver works on the one in hand, or else the nearer" {
  var game = bell_bound_for_the_chest()
  game.repeat(:move(:left), 4)
  while game.load_of(:bell).heading() is not none { game.play(:wait) }
  expect game.load_of(:bell).spot == Spot { column: 7, depth: 12 }

  game.diver = game.load_of(:sea_chest).spot
  expect game.load_in_reach() == Int(Find.bell)
  game.play(:grip)
  expect game.load_in_reach() == Int(Find.sea_chest)
}

test "a pull of 1.6 kg lifts a load a metre in 13 beats, whatever the diver is doing" {
  var game = holding(:plate, puffs: 9)  // The last puff's beat is the first of them.
  action = each(Action.wait, :grip, :head_back, :move(:down))
  game.repeat(action, 11)
  expect game.load_of(:plate).pull() == 16 and game.load_of(:plate).spot.depth == 17
  game.play(action)
  expect game.load_of(:plate).spot.depth == 16
}

// A game in which the diver is at the surface, holding the bell just below, with this much air
// left.
fn handing_up_the_bell(stored: Int) -> Game {
  var game = beside(:bell)
  game.play(:move(:up))
  for task in [Task.tie_bag, :add_lead] { game.play(:work(task)) }
  game.play(:grip)
  game.repeat(:work(:inflate), 5)
  while not game.is_surfaced() { game.play(:wait) }
  game.spend_air_down_to(stored)
  game
}

test "a diver who's at the surface stays there as the load in hand is landed" {
  var game = handing_up_the_bell(stored: each(air.starting_supply, 0))
  expect game.wait_for_event() == :moved(:bell, :landed)
  expect game.is_surfaced() and game.dives == 0 and game.ending != :blacked_out
}

test "air is low from the first beat with less than 80 litres to spare" {
  var game = Game.new()
  game.repeat(:move(:down), 10)
  while game.spare_air() % 20 != 0 { _ = game.air.breathe(1) }
  while game.spare_air() > 800 { game.play(:wait) }
  expect game.spare_air() == 800 and not game.is_low_on_air()
  game.play(:wait)
  expect game.is_low_on_air()
}

test "air is low at the surface only if a load in hand is about to pull the diver under" {
  var game = handing_up_the_bell(stored: 0)
  expect not game.is_low_on_air()
  game.play(:work(:deflate))
  expect game.load_of(:bell).heading() == :down and game.is_low_on_air()

  var stubborn = copy game
  expect stubborn.repeat(:wait, 100) fails :no_air_to_dive
  expect stubborn.is_surfaced() and stubborn.ending is none

  game.play(:head_back)
  expect game.is_surfaced() and not game.is_low_on_air()
}

test "a diver who surfaces on the last air can still pay out the last metre" {
  var game = tied_to_the_mast()
  game.repeat(:work(:pay_out), 6)
  game.spend_air_down_to(each(0, 19 * air.litre))
  game.play(:head_back)
  expect game.is_surfaced() and game.ending is none

  game.play(:work(:pay_out))
  expect game.gold_aboard() == 100 and game.ending == :air_spent
}

// True if a diver at the surface can land the bell by diving to it, doing one task a few times and
// heading back. It plays on whether or not the expedition has ended.
fn can_rescue_the_bell(game: Game) -> Bool {
  bell = game.load_of(:bell).spot
  var beside_it = Game { ..game, diver: Spot { ..bell, depth: 0 }, held: none }
  for _ in 1..bell.depth { beside_it.play_on(:move(:down)) }
  Task.all.any(task => {
    var working = copy beside_it
    for _ in 0..tether.max_length {
      working.play_on(:work(task))
      var leaving = copy working
      for _ in 0..40 { leaving.play_on(:head_back) }
      if leaving.load_of(:bell).is_aboard { return true }
    }

    false
  })
}

// Plays an action unless it's refused, as if only a blackout could end the expedition.
fn Game.play_on(edit self, action: Action) {
  if @ending == :air_spent { @ending = none }
  _ = @play(action) catch _ { return }
}

type Rigging = List<Task> where it.size <= 8
type LastAir = Int where 0 <= it < load.puff

test "the air isn't called spent while a find can be landed" (rigging: Rigging, left: LastAir) {
  var game = tied_to_the_mast()
  game.repeat(:work(:pay_out), each(0, 3, 6))
  for task in rigging { game.play_on(:work(task)) }
  while not game.is_surfaced() or game.load_of(:bell).heading() is not none {
    game.play(:head_back)
  }

  game.spend_air_down_to(left)
  game.play(:wait)
  if game.ending == :air_spent and game.gold_aboard() == 0 { expect not can_rescue_the_bell(game) }
}

test "the last air ends the expedition once a filled bag is too deep to swim to" {
  var game = holding(:bell, puffs: 3)
  while not game.is_surfaced() { game.play(:head_back) }

  // It takes 17.6 litres to get to 11 m, just above the bell.
  game.spend_air_down_to(176 + 10)
  game.play(:wait)
  expect game.ending is none

  game.play(:move(:down))
  game.play(:move(:up))
  expect game.ending == :air_spent
}

// Breaths of 1.1 and 1.2 litres bring the stored air down to exactly this much.
fn Game.leave_just(edit self, stored: Int) {
  @spend_air_down_to(300)
  while (@air.stored() - stored) % 11 != 0 { _ = @air.breathe(2) }
  @spend_air_down_to(stored)
}

test "one breath is enough to leave the surface, and a tenth of a litre less isn't" {
  var game = tied_to_the_mast()
  game.repeat(:work(:pay_out), 6)
  game.play(:head_back)
  game.leave_just(each(10, 11))
  if game.air.tank == 10 {
    expect game.play(:move(:down)) fails :no_air_to_dive
  } else {
    game.play(:move(:down))
    expect game.diver.depth == 1 and game.ending is none
    game.play(:wait)
    expect game.ending == :blacked_out
  }
}

test "a nudge on an empty tank is allowed if the load brings the diver straight back up" {
  var game = handing_up_the_bell(stored: 0)
  while game.load_of(:bell).drift + game.load_of(:bell).pull() < load.full_speed {
    expect game.play(:move(:left)) fails :no_air_to_dive
    game.play(:wait)
  }

  expect game.play(:move(:left)) == [:moved(:bell, :landed)] and game.is_surfaced()
}

// A game with this kit and the most air, and the diver on the same tile as the bell.
fn beside_the_bell_with(owned: Kit) -> Game {
  Game { ..Game.new(:marigold, owned, air.max_supply), diver: Load.new(:bell).spot }
}

test "the diver can use all of the kit that's owned, and no more" (owned: Kit) {
  var game = beside_the_bell_with(owned)
  game.repeat(:work(:tie_bag), owned.bags)
  game.repeat(:work(:add_lead), owned.leads)
  expect game.play(:work(:tie_bag)) fails :no_spare_bag
  expect game.play(:work(:add_lead)) fails _
  expect game.spare_bags() == 0 and game.spare_leads() == 0 and game.spare_lines() == owned.lines
}

test "a refusal doesn't speak of lead or lines that the diver hasn't got" {
  var game = beside_the_bell_with(Kit { bags: 1, leads: 0, lines: each(0, 1) })
  expect game.play(:work(:add_lead)) fails :no_lead_owned
  game.repeat(:work(:tie_or_cast_off), game.kit.lines)
  game.diver = game.load_of(:plate).spot
  expect game.play(:work(:tie_or_cast_off)) fails :no_line_to_spare
}

test "the tank is filled from the air that the boat sails with" {
  game = Game.new(supply: 2000 * air.litre)
  expect game.air.tank == 1000 * air.litre and game.air.stored() == 2000 * air.litre
}

// The bell is rising, very slowly, and the diver has been left at this spot with this much air.
fn with_the_bell_rising(diver: Spot, tank: Amount) -> Game {
  var game = beside(:bell)
  game.play(:work(:tie_bag))
  game.play(:work(:add_lead))
  game.repeat(:work(:inflate), 5)
  used = game.air.tank - tank
  game.air.bag(used)
  game.air.vent(used)
  Game { ..game, diver }
}

test "a beat can be skipped only while a load is adrift, however far off it is" {
  expect Game.new().refusal_to_skip() == :nothing_adrift

  var game = with_the_bell_rising(Spot { column: 0, depth: 0 }, 5000)
  expect game.refusal_to_skip() is none
  expect game.wait_for_event() == :moved(:bell, :landed)
  expect game.refusal_to_skip() == :nothing_adrift
}

// At 10 m the way back takes 13.5 litres, and a beat takes 2. At 1 m the way back is free, so only
// a blackout shows that the tank was short.
test "a beat can be skipped with just its breath to spare, and not with a tenth of a litre less" {
  (depth, enough) = each((10, 135 + 20), (1, 11))
  diver = Spot { column: 0, depth }
  expect with_the_bell_rising(diver, enough).refusal_to_skip() is none
  expect with_the_bell_rising(diver, enough - 1).refusal_to_skip() == :no_air_to_skip
}

test "between two loads, the diver works on one with any kit, and else on the lighter find" {
  var game = bell_bound_for_the_chest()
  game.repeat(:move(:left), 3)
  game.repeat(:work(:untie_bag), 2)
  game.play(:head_back)
  expect game.load_of(:bell).spot == Spot { column: 8, depth: 12 }

  between = Spot { column: 7, depth: 12 }
  expect Game { ..game, diver: between }.load_in_reach() == Int(Find.bell)

  game.diver = game.load_of(:sea_chest).spot
  game.play(:work(each(Task.tie_bag, :add_lead, :tie_or_cast_off)))
  expect Game { ..game, diver: between }.load_in_reach() == Int(Find.sea_chest)

  // Lead makes the bell's load the heavier, but it's still the lighter find.
  game.diver = game.load_of(:bell).spot
  game.repeat(:work(:add_lead), 3)
  expect Game { ..game, diver: between }.load_in_reach() == Int(Find.bell)
}

test "the finds of a wreck all differ in weight, so that settles every tie" {
  weights = finds.in_wreck(each(Ship.all)).map(find => find.kilograms)
  expect Set.of(weights).size == finds.per_wreck
}
