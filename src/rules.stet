// The rules of the game, for claims to use. They spell out their own numbers and arithmetic, and
// mustn't share either with the code that they judge, or one slip would change both. They take
// from it only the maps, the table of finds, and `load_in_reach`, `tie_off`, `way_back` and `play`
// (through `after_waiting`), which have claims of their own. Air is in tenths of a litre, and
// weight in tenths of a kilogram.
import ./air { Air }
import ./finds { Find }
import ./game { Action, Ending, Event, Game, Task }
import ./harbour { Stores, Ware }
import ./load { Load }
import ./route
import ./tether { Tether }
import ./wreck { Ship, Spot }

// ## Breathing and the air to get back

// A litre at that depth's pressure, and nothing at the surface.
pub spec fn breath_at(depth: Int) -> Int {
  if depth == 0 { 0 } else { 10 + depth }
}

// Each bag holds 50 litres, at that depth's pressure.
pub spec fn room_in(bags: Int, depth: Int) -> Int { bags * 50 * (10 + depth) }

// A puff is 20 litres, or as much of that as there is air and room for.
spec fn puff_for(load: Load, tank: Int) -> Int {
  min(min(200, tank), room_in(load.bags, load.spot.depth) - load.air)
}

// The air that an action moves from the tank to a bag.
pub spec fn puffed(game: Game, action: Action) -> Int {
  if action is :work(:inflate) and game.load_in_reach() is some(at) {
    puff_for(game.loads[at], game.air.tank)
  } else {
    0
  }
}

// A beat that ends at this depth takes just its breath from what the puff left in the tank. The
// diver blacks out if that's too little, and the boat tops it up only at the surface.
pub spec fn breathes(before: Air, puff: Int, depth: Int, after: Air, blacks_out: Bool) -> Bool {
  left = before.tank - puff
  drawn = min(breath_at(depth), left)
  topped_up = if depth == 0 { min(10_000 - left, before.bank) } else { 0 }
  after.breathed == before.breathed + drawn
    and after.tank == left - drawn + topped_up
    and after.bank == before.bank - topped_up
    and blacks_out == (left < breath_at(depth))
}

// True if the diver is conscious, and has the air to swim back.
pub spec fn can_get_back(game: Game) -> Bool {
  game.ending != :blacked_out and game.air.tank >= route.way_back(game.ship, game.diver).air
}

// The diver is warned with less than 80 litres to spare, under water or holding a sinking load.
pub spec fn is_warned(game: Game) -> Bool {
  is_pulled_down =
    game.held is some(at) and rig(game.loads[at]).is_adrift() and rig(game.loads[at]).pull() < 0
  (game.diver.depth > 0 or is_pulled_down)
    and game.air.tank - route.way_back(game.ship, game.diver).air < 800
}

// ## Moving through the wreck

pub spec fn is_water(ship: Ship, column: Int, depth: Int) -> Bool {
  0 <= column < wreck.width and 0 <= depth < wreck.height and Spot { column, depth }.is_open(ship)
}

// True if there's room for a find, and for its bags above it.
pub spec fn fits(ship: Ship, column: Int, depth: Int) -> Bool {
  is_water(ship, column, depth) and (depth == 0 or is_water(ship, column, depth - 1))
}

pub spec fn is_beside(one: Spot, other: Spot) -> Bool {
  -1 <= one.column - other.column <= 1 and -1 <= one.depth - other.depth <= 1
}

// In metres, along and then up or down.
pub spec fn metres_between(one: Spot, other: Spot) -> Int {
  (one.column - other.column).abs() + (one.depth - other.depth).abs()
}

// True if a swimmer can get from one tile to the same one or one of the eight around it, through
// water alone. A diagonal needs a way around one of its corners.
pub spec fn is_clear_hop(ship: Ship, from: Spot, to: Spot) -> Bool {
  is_beside(from, to)
    and is_water(ship, from.column, from.depth)
    and is_water(ship, to.column, to.depth)
    and (is_water(ship, from.column, to.depth) or is_water(ship, to.column, from.depth))
}

// No wreck has two open tiles that meet only at a corner, so a diver never reaches through it.
pub proof fn no_gap_is_only_diagonal(ship: Ship, from: Spot, to: Spot) {
  require from.is_open(ship) and to.is_open(ship) and is_beside(from, to)

  claim is_clear_hop(ship, from, to)

  has_no_gap_below(ship, if from.depth < to.depth { from } else { to })
}

// This takes just one spot, so that the prover can try them all.
proof fn has_no_gap_below(ship: Ship, from: Spot) {
  require from.is_open(ship)

  claim is_water(ship, from.column, from.depth + 1)
    or (is_water(ship, from.column - 1, from.depth)
        or not is_water(ship, from.column - 1, from.depth + 1))
      and (is_water(ship, from.column + 1, from.depth)
        or not is_water(ship, from.column + 1, from.depth + 1))
}

// In a beat the diver makes one hop by acting, and one more by holding on to a load that drifts.
pub spec fn swims_clear(ship: Ship, from: Spot, to: Spot) -> Bool {
  any via: Spot {
    is_clear_hop(ship, from, via) and is_clear_hop(ship, via, to)
  }
}

// Where a diver with empty hands ends a beat. Only a stroke into open water gets anywhere.
pub spec fn swims(ship: Ship, from: Spot, action: Action, to: Spot) -> Bool {
  (column, depth) = match action {
    :move(:up) => (from.column, from.depth - 1)
    :move(:down) => (from.column, from.depth + 1)
    :move(:left) => (from.column - 1, from.depth)
    :move(:right) => (from.column + 1, from.depth)
    :head_back => return (to.column - from.column).abs() + (to.depth - from.depth).abs() <= 1
    :work(_) | :grip | :wait => return to == from
  }

  if is_water(ship, column, depth) { to.column == column and to.depth == depth } else { to == from }
}

// In a beat a load goes up to a metre along, and then up to a metre up or down, with room for it
// and its bags all the way.
pub spec fn floats_clear(ship: Ship, from: Spot, to: Spot) -> Bool {
  is_beside(from, to)
    and fits(ship, from.column, from.depth)
    and fits(ship, to.column, from.depth)
    and fits(ship, to.column, to.depth)
}

// ## How a load floats

// A line's knot, and its length.
pub spec data Line { column: Int, depth: Int, length: Int }

// A load as plain numbers. It's aboard if its depth is 0. `drift` is how far it has got toward the
// tile above, in 200ths of a metre.
pub spec data Rig {
  find: Find,
  column: Int,
  depth: Int,
  drift: Int,
  bags: Int,
  air: Int,
  leads: Int,
  line: Line?,
}

spec fn line_of(tied: Tether?) -> Line? {
  line = try tied
  Line { column: line.anchor.column, depth: line.anchor.depth, length: line.length }
}

pub spec fn rig(load: Load) -> Rig {
  Rig {
    find: load.find,
    column: load.spot.column,
    depth: load.spot.depth,
    drift: load.drift,
    bags: load.bags,
    air: load.air,
    leads: load.leads,
    line: line_of(load.tether),
  }
}

// Its air's volume by Boyle's law, less the weight of the find and of 10 kg for each block of lead.
pub spec fn Rig.pull(self) -> Int {
  @air * 10 / (10 + max(@depth, 0)) - 10 * Int(@find.kilograms) - 100 * @leads
}

pub spec fn Rig.line_reaches(self, column: Int, depth: Int) -> Bool {
  if @line is some(line) {
    (column - line.column).abs() + (depth - line.depth).abs() <= line.length
  } else {
    true
  }
}

// The depth of the tile that it's pulled toward.
spec fn Rig.next_depth(self) -> Int {
  if @pull() > 0 { @depth - 1 } else { @depth + 1 }
}

// True if it has any pull at all, and neither the wreck nor its line holds it back.
pub spec fn Rig.is_adrift(self) -> Bool {
  @depth > 0
    and @pull() != 0
    and fits(@find.ship(), @column, @next_depth())
    and @line_reaches(@column, @next_depth())
}

// What a beat does to a load. It drifts a metre at a pull of 20 kg or more, and in proportion below
// that. One that reaches the surface is landed if it's on a line or pulls no more than 12 kg, and
// otherwise spills.
pub spec fn Rig.drifted(self) -> Rig {
  if not @is_adrift() { return Rig { ..self, drift: 0 } }

  progress = @drift + max(-200, min(@pull(), 200))
  depth = @next_depth()
  if -200 < progress < 200 {
    Rig { ..self, drift: progress }
  } else if depth > 0 {
    drift = if progress > 0 { progress - 200 } else { progress + 200 }
    Rig { ..self, depth, drift, air: min(@air, room_in(@bags, depth)) }
  } else if @line is not none or @pull() <= 120 {
    Rig { ..self, depth: 0, drift: 0, bags: 0, air: 0, leads: 0, line: none }
  } else {
    Rig { ..self, drift: 0, air: 0 }
  }
}

// True if it loses all of its air in this beat, and isn't landed.
pub spec fn Rig.spills(self) -> Bool { @air > 0 and @drifted().air == 0 and @drifted().depth > 0 }

// What a player counts on, whatever the speeds are: a load never moves against its pull, and any
// pull at all gets it some way along, unless it's held back or spills.
pub spec fn obeys_its_pull(before: Rig, after: Rig) -> Bool {
  gain = 200 * (before.depth - after.depth) + after.drift - before.drift
  spills = before.depth == 1 and before.pull() > 120 and after.air == 0
  (after.depth >= before.depth or before.pull() > 0)
    and (after.depth <= before.depth or before.pull() < 0)
    and (not before.is_adrift() or if before.pull() > 0 { gain > 0 or spills } else { gain < 0 })
}

// ## Which load the diver works on

pub spec fn has_kit(load: Load) -> Bool { load.bags + load.leads > 0 or load.tether is not none }

// True if empty hands at this spot would go to one load sooner than to the other: to the nearer,
// then to one with kit on it, and then to the lighter find.
pub spec fn comes_before(one: Load, other: Load, from: Spot) -> Bool {
  nearer_by = metres_between(other.spot, from) - metres_between(one.spot, from)
  if nearer_by != 0 {
    nearer_by > 0
  } else if has_kit(one) != has_kit(other) {
    has_kit(one)
  } else {
    one.find.kilograms < other.find.kilograms
  }
}

// ## What an action does to a load

// What each task does to a load, given the air in the tank.
spec fn worked(load: Load, task: Task, tank: Int) -> Rig {
  before = rig(load)
  match task {
    :tie_bag => Rig { ..before, bags: load.bags + 1 }
    :untie_bag => Rig {
      ..before,
      bags: load.bags - 1,
      air: min(load.air, room_in(load.bags - 1, before.depth)),
    }
    :inflate => Rig { ..before, air: load.air + puff_for(load, tank) }
    :deflate => Rig { ..before, air: max(load.air - 200, 0) }
    :add_lead => Rig { ..before, leads: load.leads + 1 }
    :remove_lead => Rig { ..before, leads: load.leads - 1 }
    :tie_or_cast_off => Rig {
      ..before,
      line: if load.tether is none {
        line_of(tether.tie_off(load.find.ship(), load.spot))
      } else {
        none
      },
    }
    :pay_out => Rig {
      ..before,
      line: before.line.map(line => Line { ..line, length: line.length + 1 }),
    }
  }
}

// The load at this position, once the diver has acted and before it drifts.
pub spec fn handled(game: Game, action: Action, at: Int, load: Load) -> Rig {
  match action {
    :move(:left) if game.held == at => Rig { ..rig(load), column: load.spot.column - 1 }
    :move(:right) if game.held == at => Rig { ..rig(load), column: load.spot.column + 1 }
    :work(task) if game.load_in_reach() == at => worked(load, task, game.air.tank)
    else => rig(load)
  }
}

// ## Holding a load

// The position of the load that's in hand once the diver has acted.
pub spec fn in_hand(game: Game, action: Action) -> Size? {
  match action {
    :grip => if game.held is none { game.load_in_reach() } else { none }
    :move(:up | :down) | :head_back => none
    :move(:left | :right) | :work(_) | :wait => game.held
  }
}

// A load tears out of the diver's hands if it drifts with no line at a pull of 20 kg.
spec fn Rig.tears_free(self) -> Bool { @is_adrift() and @line is none and @pull().abs() >= 200 }

pub spec fn Rig.stays_in_hand(self) -> Bool { @drifted().depth > 0 and not @tears_free() }

// The position of the load that's in hand when the beat is over.
pub spec fn still_in_hand(game: Game, action: Action) -> Size? {
  at = try in_hand(game, action)
  if handled(game, action, at, game.loads[at]).stays_in_hand() { at } else { none }
}

// The depth to which it takes a diver who holds it in open water.
pub spec fn Rig.carries_from(self, depth: Int) -> Int {
  if @tears_free() { depth } else { max(depth + @drifted().depth - @depth, 0) }
}

// ## Which actions are allowed

// A load can be nudged if it's within 12 kg of weightless, and has the room and the line to move.
spec fn Rig.can_be_nudged_to(self, column: Int) -> Bool {
  -120 <= @pull() <= 120 and fits(@find.ship(), column, @depth) and @line_reaches(column, @depth)
}

// True if the load within reach is in hand, or would be after a beat to grip it, and could then be
// nudged at least one way.
pub spec fn can_nudge_once_held(game: Game) -> Bool {
  at = game.load_in_reach() else return false
  now = rig(game.loads[at])
  held = if game.held is none { now.drifted() } else { now }
  (game.held is not none or now.stays_in_hand())
    and (held.can_be_nudged_to(held.column - 1) or held.can_be_nudged_to(held.column + 1))
}

// The diver can use just the kit that's owned, and a line is 8 m long.
spec fn can_work(game: Game, task: Task, load: Load) -> Bool {
  match task {
    :tie_bag => game.loads.sum(other => other.bags) < game.kit.bags
    :untie_bag => load.bags > 0
    :inflate => load.air < room_in(load.bags, load.spot.depth)
    :deflate => load.air > 0
    :add_lead => game.loads.sum(other => other.leads) < game.kit.leads
    :remove_lead => load.leads > 0
    :tie_or_cast_off => load.tether is not none
      or game.loads.count(other => other.tether is not none) < game.kit.lines
        and tether.tie_off(load.find.ship(), load.spot) is not none
    :pay_out => load.tether is some(line) and line.length < 8
  }
}

// True if the diver has the kit, the reach and the room for an action.
pub spec fn is_possible(game: Game, action: Action) -> Bool {
  match (action, game.held) {
    (:move(:left), some(at)) => rig(game.loads[at]).can_be_nudged_to(game.loads[at].spot.column - 1)
    (:move(:right), some(at)) =>
      rig(game.loads[at]).can_be_nudged_to(game.loads[at].spot.column + 1)
    (:work(task), _) => game.load_in_reach() is some(at) and can_work(game, task, game.loads[at])
    (:grip, _) => game.load_in_reach() is not none
    (:move(_) | :head_back | :wait, _) => true
  }
}

// The depth at which a diver ends a beat that begins at the surface. A nudge takes the diver down
// to the load's own depth.
spec fn depth_from_the_surface(game: Game, action: Action) -> Int {
  at = in_hand(game, action) else return if action is :move(:down) { 1 } else { 0 }
  load = handled(game, action, at, game.loads[at])
  load.carries_from(if action is :move(_) { load.depth } else { 0 })
}

// True for just the actions that a game which isn't over has to accept. At the surface, that takes
// the air for wherever the beat ends.
pub spec fn is_allowed(game: Game, action: Action) -> Bool {
  is_possible(game, action)
    and (game.diver.depth > 0
      or game.air.tank - puffed(game, action) >= breath_at(depth_from_the_surface(game, action)))
}

// ## Skipping ahead

pub spec fn has_a_load_adrift(game: Game) -> Bool {
  any load in game.loads { rig(load).is_adrift() }
}

// A beat can be skipped while a load is adrift, if the diver could wait it out and still get back.
pub spec fn can_skip(game: Game) -> Bool {
  game.ending is none
    and has_a_load_adrift(game)
    and is_allowed(game, :wait)
    and can_get_back(game.after_waiting())
}

// The game after waiting for as long as beats can be skipped, and for this many at most. Unless the
// diver was warned before the first of them, the warning stops it too.
pub spec fn skipped(game: Game, beats: Int, was_warned: Bool) -> Game {
  if beats <= 0 or not can_skip(game) or is_warned(game) and not was_warned {
    game
  } else {
    skipped(game.after_waiting(), beats - 1, was_warned)
  }
}

// ## News

pub spec fn reports_landings(events: [Event], before: [Load], after: [Load]) -> Bool {
  after.size == before.size and every at, load in before {
    events.has(:moved(load.find, :landed)) == (after[at].is_aboard and not load.is_aboard)
  }
}

// Over beats of waiting, a load's bags are emptied only as it's landed or spills.
pub spec fn reports_all_surfacing(events: [Event], before: [Load], after: [Load]) -> Bool {
  after.size == before.size and every at, load in before {
    if after[at].is_aboard {
      load.is_aboard or events.has(:moved(load.find, :landed))
    } else {
      load.air == 0 or after[at].air > 0 or events.has(:moved(load.find, :spilled))
    }
  }
}

// ## The end of an expedition

// Less than a puff floats no find by itself. So with no more than that, a load can come up only if
// it has air already, and is adrift or within a swim.
pub spec fn has_a_chance(game: Game, load: Load) -> Bool {
  load.air > 0
    and (rig(load).is_adrift()
      or route.way_back(game.ship, load.spot).air <= game.air.tank + game.air.bank)
}

// How an expedition stands after a beat, if the diver is still conscious.
pub spec fn peaceful_ending(game: Game) -> Ending? {
  if every load in game.loads { load.is_aboard } { return :cleared }

  stored = game.air.tank + game.air.bank
  is_hopeless = every load in game.loads {
    not rig(load).is_adrift()
      and (load.air == 0 or route.way_back(game.ship, load.spot).air > stored)
  }

  if is_hopeless and game.diver.depth == 0 and stored < 200 { :air_spent } else { none }
}

// ## From one wreck to the next

// A wreck pays the gold that's aboard, or after a blackout half of it, rounded down.
pub spec fn pay(left: Game) -> Int {
  gold = left.loads.sum(load => if load.is_aboard { Int(load.find.gold) } else { 0 })
  if left.ending == :blacked_out { gold / 2 } else { gold }
}

// Kit on the finds is lost, and stored air is kept. The harbour makes that up to 2,000 litres and
// one bag.
pub spec fn arrives_with(left: Game, stores: Stores) -> Bool {
  stores.air == max(left.air.tank + left.air.bank, 20_000)
    and stores.kit.bags == max(left.kit.bags - left.loads.sum(load => load.bags), 1)
    and stores.kit.leads == left.kit.leads - left.loads.sum(load => load.leads)
    and stores.kit.lines == left.kit.lines - left.loads.count(load => load.tether is not none)
}

// An expedition begins at the surface with just these stores, a full tank, and nothing rigged or
// aboard.
pub spec fn sails_with(stores: Stores, game: Game) -> Bool {
  game.kit == stores.kit
    and game.air.supply == stores.air
    and game.air.tank == 10_000
    and game.air.bank == stores.air - 10_000
    and game.diver.depth == 0
    and game.dives == 0
    and game.ending is none
    and every load in game.loads {
      not load.is_aboard and load.bags == 0 and load.leads == 0 and load.tether is none
    }
}

// ## Buying in port

pub spec fn price(ware: Ware) -> Int {
  match ware {
    :bag => 800
    :lead | :line => 100
    :air => 200
  }
}

// The most that a diver can own is six bags, six blocks of lead, two lines and 16,000 litres.
pub spec fn can_buy(owned: Stores, ware: Ware, purse: Int) -> Bool {
  purse >= price(ware) and match ware {
    :bag => owned.kit.bags + 1 <= 6
    :lead => owned.kit.leads + 1 <= 6
    :line => owned.kit.lines + 1 <= 2
    :air => owned.air + 10_000 <= 160_000
  }
}

// True if the stores grow by one of this ware, or 1,000 litres, and by nothing else.
pub spec fn gains(before: Stores, ware: Ware, after: Stores) -> Bool {
  after.kit.bags == before.kit.bags + (if ware is :bag { 1 } else { 0 })
    and after.kit.leads == before.kit.leads + (if ware is :lead { 1 } else { 0 })
    and after.kit.lines == before.kit.lines + (if ware is :line { 1 } else { 0 })
    and after.air == before.air + (if ware is :air { 10_000 } else { 0 })
}
