// The state of an expedition, and what each of the player's actions does to it. This module knows
// nothing about the screen.
import bytes { Bytes }
import ./air { Air, Amount }
import ./finds { Find }
import ./kit { Kit }
import ./load { Load, Outcome }
import ./route
import ./rules
import ./tether
import ./wreck { Direction, Ship, Spot }

const start = Spot { column: 18, depth: 0 }

// With less than this to spare, the diver is warned.
const low_air = 80 * air.litre

// Something that the diver does to a load within reach.
pub type Task =
  | tie_bag
  | untie_bag
  | inflate
  | deflate
  | add_lead
  | remove_lead
  | tie_or_cast_off
  | pay_out

// While the diver holds a load, a move to one side nudges it. `grip` takes hold, or lets go.
pub type Action = move(Direction) | work(Task) | grip | head_back | wait

// Why an action can't be done. A refused action takes no time.
pub table Refusal   | message: Str {
  game_over         | "The expedition is over."
  out_of_reach      | "There's no load within reach."
  no_spare_bag      | "All of your bags are in use."
  no_bag_tied       | "It has no bag. Tie one on first."
  bags_full         | "Its bags are full. Tie on another to lift more."
  bags_empty        | "There's no air to let out."
  no_spare_lead     | "All of your lead is in use."
  no_lead_owned     | "You have no lead."
  no_lead_tied      | "It has no lead to take off."
  both_lines_in_use | "Both of your lines are in use."
  no_line_to_spare  | "You have no line to spare."
  no_anchor         | "There's nothing near enough to tie it to."
  no_line_tied      | "It has no line to pay out."
  line_all_out      | "That's the whole line."
  line_taut         | "Its line is taut. Pay some out, or cast it off."
  too_heavy         | "It's too heavy to nudge. Add air, take off lead, or let go."
  too_buoyant       | "It's pulling too hard to nudge. Vent, add lead, or let go."
  blocked           | "Something is in the way. Float it over, or sink it under."
  no_air_to_dive    | "That would take you under, and there's no air to dive on."
  under_water       | "You can't leave the wreck while under water. Surface first."
  nothing_adrift    | "Nothing is drifting, so there's no wait to skip."
  no_air_to_skip    | "You can't spare the air to skip ahead. You need it to swim back."
}

pub type Event = moved(Find, Outcome) | slipped(Find)

pub type Ending = blacked_out | cleared | air_spent

pub type Game {
  pub readonly ship: Ship,
  pub readonly diver: Spot,
  pub readonly air: Air,
  // All that the diver sailed with, whether it's spare or in use.
  pub readonly kit: Kit,
  pub readonly loads: List<Load>,
  // The position in `loads` of the one that the diver is holding on to.
  pub readonly held: Size? = none,
  // How many times the diver has left the surface.
  pub readonly dives: Size = 0,
  pub readonly ending: Ending? = none,
}
  // The diver is never inside the wreck's timbers.
  claim @diver.is_open(@ship)
  // There's one of each of this wreck's finds.
  claim @loads.size == finds.per_wreck and every at, each_load in @loads {
    each_load.find.ship() == @ship and each_load.find.place() == at
  }
  // The air that's counted as bagged is just what's in the bags.
  claim @air.bagged == @loads.sum(each_load => each_load.air)
  claim @loads.sum(each_load => each_load.bags) <= @kit.bags
  claim @loads.sum(each_load => each_load.leads) <= @kit.leads
  claim @loads.count(each_load => each_load.tether is not none) <= @kit.lines
  claim if @held is some(at) { at < @loads.size and not @loads[at].is_aboard }
  // Each dive takes some air, so their count can't overflow.
  claim @dives <= @air.breathed
  // A load in hand is always within arm's reach.
  claim if @held is some(at) { rules.is_beside(@loads[at].spot, @diver) }

pub Game is Bytes

pub fn Game.new(
  ship: Ship = :marigold,
  owned: Kit = kit.starting,
  supply: Amount = air.starting_supply,
) -> Game {
  Game {
    ship,
    diver: start,
    air: Air.new(supply),
    kit: owned,
    loads: finds.in_wreck(ship).map(find => Load.new(find)),
  }
}

pub fn Game.spare_bags(self) -> Int { @kit.bags - @loads.sum(each_load => each_load.bags) }

pub fn Game.spare_leads(self) -> Int { @kit.leads - @loads.sum(each_load => each_load.leads) }

pub fn Game.spare_lines(self) -> Int {
  @kit.lines - @loads.count(each_load => each_load.tether is not none)
}

// The kit that's on finds still in the water.
pub fn Game.kit_in_use(self) -> Kit {
  Kit {
    bags: @kit.bags - @spare_bags(),
    leads: @kit.leads - @spare_leads(),
    lines: @kit.lines - @spare_lines(),
  }
}

pub fn Game.spare_kit(self) -> Kit {
  Kit { bags: @spare_bags(), leads: @spare_leads(), lines: @spare_lines() }
}

pub fn Game.gold_aboard(self) -> Int {
  // Each find that's aboard counts once.
  claim result == finds.in_wreck(@ship)
    .sum(find => if @loads[find.place()].is_aboard { Int(find.gold) } else { 0 })

  @loads.sum(each_load => if each_load.is_aboard { Int(each_load.find.gold) } else { 0 })
}

// Returns the position in `loads` of the one that the diver would work on: the one that's held, or
// else the nearest of those on the diver's tile or the eight around it. Of equally near ones,
// that's one with kit on it, and then the lighter find.
pub fn Game.load_in_reach(self) -> Size? {
  claim if result is some(at) { at < @loads.size and not @loads[at].is_aboard }
  claim if result is some(at) { rules.is_beside(@loads[at].spot, @diver) }
  claim if @held is not none {
    result == @held
  } else {
    every other in @loads {
      if not other.is_aboard and rules.is_beside(other.spot, @diver) {
        result is some(at) and not rules.comes_before(other, @loads[at], @diver)
      }
    }
  }

  @held else @first_load_from(@diver)
}

// True if the diver would work on this load from its own tile, and not on another that's there.
pub fn Game.is_foremost(self, at: Size) -> Bool {
  require at < @loads.size

  claim if @diver == @loads[at].spot and not (@held is some(held) and @loads[held].spot != @diver) {
    result == (@load_in_reach() == at)
  }

  spot = @loads[at].spot
  if @held is some(held) and @loads[held].spot == spot { return held == at }
  @first_load_from(spot) == at
}

// Returns the position of the load that empty hands would go to from this spot.
fn Game.first_load_from(self, spot: Spot) -> Size? {
  var first: Size? = none
  for at, candidate in @loads {
    if candidate.is_aboard or not candidate.spot.touches(spot) { continue }
    if first is some(other) and rank(@loads[other], spot) <= rank(candidate, spot) { continue }
    first = at
  }

  first
}

// The lowest comes first. Kit comes before weight so that no bare find can keep the diver from it.
fn rank(target: Load, from: Spot) -> (Int, Bool, Int) {
  (target.spot.distance(from), target.is_bare(), target.find.kilograms)
}

// Kit is never stuck. While any is left on a tile, a diver who's there with empty hands can take a
// piece of it off, whatever else lies there or nearby.
pub proof fn kit_can_be_taken_off(game: Game, rigged: Load) {
  require game.loads.has(rigged) and not rigged.is_aboard and rules.has_kit(rigged)
  require game.diver == rigged.spot and game.held is none

  claim game.load_in_reach() is some(at)
    and game.loads[at].spot == rigged.spot
    and (rules.is_allowed(game, :work(:untie_bag))
      or rules.is_allowed(game, :work(:remove_lead))
      or game.loads[at].tether is not none and rules.is_allowed(game, :work(:tie_or_cast_off)))
}

pub fn Game.is_surfaced(self) -> Bool { @diver.depth == 0 }

pub fn Game.air_to_swim_back(self) -> Int { route.way_back(@ship, @diver).air }

// What's in the tank beyond that. It's negative once the diver can't make it.
pub fn Game.spare_air(self) -> Int {
  // Other claims are worded by this, so it needs its own.
  claim result == @air.tank - route.way_back(@ship, @diver).air

  @air.tank - @air_to_swim_back()
}

// A diver at the surface is safe, unless a load in hand is sinking.
pub fn Game.is_low_on_air(self) -> Bool {
  claim result == rules.is_warned(self)

  is_pulled_under = @held is some(at) and @loads[at].heading() == :down
  (not @is_surfaced() or is_pulled_under) and @spare_air() < low_air
}

// Plays one beat: the diver acts, the loads drift, and the diver breathes.
pub fn Game.play(edit self, action: Action) -> ignorable List<Event> {
  // ## What's refused

  // An action is refused just when the rules say so, and then nothing changes.
  claim succeeds == (old @ending is none and rules.is_allowed(old self, action))
  claim if fails { identical(self, old self) }

  // Heading back and letting go are never refused.
  claim if old @ending is none
      and (action is :head_back | :move(:up) or action is :grip and old @held is not none) {
    succeeds
  }

  // ## Air

  // Whatever the diver does, a beat takes just the breath of the depth at which it ends.
  claim if succeeds {
    rules.breathes(
      old @air,
      rules.puffed(old self, action),
      @diver.depth,
      @air,
      @ending == :blacked_out,
    )
  }

  // Air that has left the tank never comes back.
  claim @air.stored() <= old @air.stored()
  claim @air.breathed >= old @air.breathed and @air.vented >= old @air.vented

  // A beat that begins at the surface never blacks the diver out.
  claim if old @diver.depth == 0 and old @ending is none { @ending != :blacked_out }

  // A diver who heads back with enough air stays conscious, and surfaces or gets nearer with just
  // as much to spare.
  claim if action is :head_back and old @ending is none and old @spare_air() >= 0 {
    succeeds
      and @ending != :blacked_out
      and (@is_surfaced()
        or @spare_air() == old @spare_air() and @air_to_swim_back() < old @air_to_swim_back())
  }

  // A diver who hasn't been warned can wait a beat, and still swim back with 60 litres to spare.
  claim if action is :wait and old @ending is none and not old @is_low_on_air() {
    succeeds and @ending != :blacked_out and @spare_air() >= if @is_surfaced() { 0 } else { 600 }
  }

  // ## The loads

  // What's aboard stays aboard.
  claim @loads.size == old @loads.size
  claim every at, before in old @loads {
    @loads[at].find == before.find and if before.is_aboard { @loads[at].is_aboard }
  }

  // Whatever the diver does, every load then drifts for just one beat.
  claim if succeeds {
    every at, before in old @loads {
      ready = rules.handled(old self, action, at, before)
      rules.rig(@loads[at]) == ready.drifted()
        and rules.obeys_its_pull(ready, rules.rig(@loads[at]))
    }
  }

  // No load passes through the wreck on its way.
  claim every at, before in old @loads { rules.floats_clear(@ship, before.spot, @loads[at].spot) }

  // The events include a landing or a spill just when there is one.
  claim if succeeds { rules.reports_landings(result, old @loads, @loads) }
  claim if succeeds {
    every at, before in old @loads {
      result.has(:moved(before.find, :spilled))
        == rules.handled(old self, action, at, before).spills()
    }
  }

  // ## The diver

  // The diver never passes through the wreck.
  claim rules.swims_clear(@ship, old @diver, @diver)

  // A diver who has empty hands, or lets go, just swims. One who holds on moves only with the load.
  claim if succeeds {
    match rules.in_hand(old self, action) {
      none => rules.swims(@ship, old @diver, action, @diver)
      some(at) => @diver == old @diver or @loads[at].spot != (old @loads)[at].spot
    }
  }

  claim if succeeds { @held == rules.still_in_hand(old self, action) }
  claim @dives == old @dives + if old @diver.depth == 0 and @diver.depth > 0 { 1 } else { 0 }

  // ## The expedition

  // The wreck, the kit and the supply stay those that the diver sailed with.
  claim @ship == old @ship and @kit == old @kit and @air.supply == old @air.supply

  // Short of a blackout, it ends just when the wreck is bare or the air is spent.
  claim if succeeds and @ending != :blacked_out { @ending == rules.peaceful_ending(self) }

  if @ending is not none { fail Refusal.game_over }

  at_first = self
  @act(action)
  spec from = @diver
  events = @float_loads()
  proof route.a_hop_costs_little(@ship, from, @diver)
  @breathe()
  if at_first.is_surfaced() and not @is_surfaced() {
    // A load may take the diver under, or bring them back up, so only the whole beat shows this.
    if @ending == :blacked_out {
      self = at_first
      fail Refusal.no_air_to_dive
    }

    @dives += 1
  }

  if @ending is none { @ending = @peaceful_ending() }
  events
}

// Returns how the game would stand after a beat of waiting, or just as it is if that's refused.
// It's for claims, which can't call `play` themselves.
pub fn Game.after_waiting(take self) -> Game {
  @play(:wait) catch _ {}
  self
}

// Returns why the next beat can't be skipped, or none if it can. A skipped beat passes by itself,
// so it mustn't use the air to swim back.
pub fn Game.refusal_to_skip(self) -> Refusal? {
  claim (result is none) == rules.can_skip(self)
  claim (result == :nothing_adrift) == (@ending is none and not rules.has_a_load_adrift(self))

  if @ending is not none { return :game_over }
  if @loads.all(each_load => each_load.heading() is none) { return :nothing_adrift }

  // A load in hand may carry the diver farther from the surface, so only trying the beat will tell.
  var next = copy self
  next.play(:wait) catch refusal { return refusal }
  if next.ending == :blacked_out or next.spare_air() < 0 { :no_air_to_skip } else { none }
}

fn Game.act(edit self, action: Action) {
  claim succeeds == rules.is_possible(old self, action)
  claim @loads.size == old @loads.size
  claim rules.is_clear_hop(@ship, old @diver, @diver)
  claim if succeeds and @held is none { rules.swims(@ship, old @diver, action, @diver) }
  claim if succeeds and @held is some(at) {
    @diver == if action is :move(_) { (old @loads)[at].spot } else { old @diver }
  }

  claim if succeeds and old @diver.depth == 0 and @held is none {
    @diver.depth == if action is :move(:down) { 1 } else { 0 }
  }

  claim if succeeds { @held == rules.in_hand(old self, action) }
  claim if succeeds {
    every at, before in old @loads {
      rules.rig(@loads[at]) == rules.handled(old self, action, at, before)
    }
  }

  match action {
    :move(direction) => @move(direction)
    :work(task) => @work(task)
    :grip => @grip()
    :head_back => @head_back()
    :wait => {}
  }
}

fn Game.move(edit self, direction: Direction) {
  if @held is some(at) and direction.metres == 0 { return @nudge(at, direction) }

  @held = none
  if @diver.open_neighbor(@ship, direction) is some(next) { @diver = next }
}

// The diver pushes from behind, and so ends up where the load was.
fn Game.nudge(edit self, at: Size, direction: Direction) {
  proved require @held == at and direction.metres == 0

  claim rules.is_clear_hop(@ship, old @diver, @diver)

  proof rules.no_gap_is_only_diagonal(@ship, @diver, @loads[at].spot)

  edit target = @loads[at]
  if target.pull() < -load.gentle { fail Refusal.too_heavy }
  if target.pull() > load.gentle { fail Refusal.too_buoyant }
  if target.is_blocked(direction) { fail Refusal.blocked }
  if target.destination(direction) is none { fail Refusal.line_taut }

  @diver = target.spot
  target.nudge(direction)
}

fn Game.grip(edit self) {
  if @held is none { @held = @load_in_reach() else fail Refusal.out_of_reach } else { @held = none }
}

fn Game.head_back(edit self) {
  @held = none
  if not @is_surfaced() { @diver = route.next_spot(@ship, @diver) }
}

fn Game.refusal(self, task: Task, target: Load) -> Refusal? {
  match task {
    :tie_bag if @spare_bags() == 0 => :no_spare_bag
    :untie_bag | :inflate if target.bags == 0 => :no_bag_tied
    :inflate if target.is_full() => :bags_full
    :deflate if target.air == 0 => :bags_empty
    :add_lead if @kit.leads == 0 => :no_lead_owned
    :add_lead if @spare_leads() == 0 => :no_spare_lead
    :remove_lead if target.leads == 0 => :no_lead_tied
    // The two mean the same, but "both" would be wrong for a diver who owns one line or none.
    :tie_or_cast_off if target.tether is none and @spare_lines() == 0 => if @kit.lines == 2 {
      :both_lines_in_use
    } else {
      :no_line_to_spare
    }
    :tie_or_cast_off if target.tether is none and tether.tie_off(@ship, target.spot) is none =>
      :no_anchor
    :pay_out if target.tether is none => :no_line_tied
    :pay_out if target.tether?.length == tether.max_length => :line_all_out
    else => none
  }
}

fn Game.work(edit self, task: Task) {
  at = @load_in_reach() else fail Refusal.out_of_reach
  if @refusal(task, @loads[at]) is some(refusal) { fail refusal }

  edit target = @loads[at]
  match task {
    :tie_bag => target.tie_bag()
    :untie_bag => target.untie_bag(edit @air)
    :inflate => target.inflate(edit @air)
    :deflate => target.deflate(edit @air)
    :add_lead => target.add_lead()
    :remove_lead => target.remove_lead()
    :tie_or_cast_off => if target.tether is none { target.tie_off() } else { target.cast_off() }
    :pay_out => target.pay_out()
  }
}

fn Game.float_loads(edit self) -> List<Event> {
  claim @air.tank == old @air.tank and @air.bank == old @air.bank
  claim @air.breathed == old @air.breathed and @air.vented >= old @air.vented
  claim @loads.size == old @loads.size
  claim every at, before in old @loads { rules.rig(@loads[at]) == rules.rig(before).drifted() }
  claim rules.is_clear_hop(@ship, old @diver, @diver)
  claim if old @held is some(at) {
    @held == if rules.rig((old @loads)[at]).stays_in_hand() { some(at) } else { none }
  }

  claim if old @is_surfaced() and old @held is some(at) and (old @loads)[at].heading() != :down {
    @is_surfaced()
  }

  claim if old @diver.depth <= 1 and old @held is some(at) {
    @diver.depth == rules.rig((old @loads)[at]).carries_from(old @diver.depth)
  }

  claim rules.reports_landings(result, old @loads, @loads)
  claim every before in old @loads {
    result.has(:moved(before.find, :spilled)) == rules.rig(before).spills()
  }

  claim if old @held is none { @diver == old @diver and @held is none }
  claim if old @held is some(at) and @loads[at].spot == (old @loads)[at].spot {
    @diver == old @diver
  }

  var events = List<Event>()
  for at, edit afloat in @loads {
    invariant @held is none or @held == old @held
    invariant if old @held is some(held) and held >= at { @diver == old @diver and @held == held }
    invariant if old @held is some(held) and held < at {
      (@held is not none) == rules.rig((old @loads)[held]).stays_in_hand()
        and (@diver == old @diver or @loads[held].spot != (old @loads)[held].spot)
    }

    invariant if old @diver.depth <= 1 and old @held is some(held) and held < at {
      @diver.depth == rules.rig((old @loads)[held]).carries_from(old @diver.depth)
    }

    // The events so far have the landings of just the loads that have had their turn.
    invariant every other, before in old @loads {
      events.has(:moved(before.find, :landed))
        == (other < at and @loads[other].is_aboard and not before.is_aboard)
    }

    // The same goes for spills. The prover can find this by itself, but only by a long search.
    invariant every other, before in old @loads {
      events.has(:moved(before.find, :spilled)) == (other < at and rules.rig(before).spills())
    }

    from = afloat.spot
    tears_free = afloat.is_running_away()
    if afloat.float(edit @air) is some(outcome) { events.push(:moved(afloat.find, outcome)) }
    if @held != at { continue }

    if tears_free {
      @held = none
      events.insert(0, :slipped(afloat.find))
    } else if afloat.spot != from {
      @diver = carried(@ship, @diver, from, afloat.spot)
    }

    if afloat.is_aboard { @held = none }
  }

  events
}

// Returns where a diver gets to by holding on to a load that drifts a metre: alongside it as before
// if there's room, and otherwise in its wake. At the surface, the diver just hands it up.
fn carried(ship: Ship, diver: Spot, from: Spot, to: Spot) -> Spot {
  proved require diver.is_open(ship) and from.is_open(ship) and rules.is_beside(from, diver)
  proved require to.column == from.column and (to.depth - from.depth).abs() == 1

  claim rules.is_clear_hop(ship, diver, result) and rules.is_beside(to, result)
  claim if diver.depth == 0 and to.depth < from.depth { result == diver }
  claim if diver.depth <= 1 { result.depth == max(diver.depth + to.depth - from.depth, 0) }

  proof rules.no_gap_is_only_diagonal(ship, diver, from)

  if diver.depth == 0 and to.depth == 0 { return diver }
  diver.open_neighbor(ship, if to.depth < from.depth { :up } else { :down }) else from
}

fn Game.breathe(edit self) {
  if @is_surfaced() {
    @air.top_up()
  } else if not @air.breathe(@diver.depth) {
    @ending = :blacked_out
  }
}

// True if a load may yet be landed, though less than a puff is left. So little air floats no find
// by itself, but a load that has some already may need only its line paid out or its lead taken
// off.
pub fn Game.may_still_rise(self, target: Load) -> Bool {
  claim result == rules.has_a_chance(self, target)

  is_in_range = route.way_back(@ship, target.spot).air <= @air.stored()
  target.air > 0 and (target.heading() is not none or is_in_range)
}

fn Game.peaceful_ending(self) -> Ending? {
  claim result == rules.peaceful_ending(self)

  if @loads.all(each_load => each_load.is_aboard) { return :cleared }
  if not @is_surfaced() or @air.stored() >= load.puff { return none }

  // Whatever is adrift comes to rest first, even a load that's sinking with no air.
  if @loads.any(each_load => each_load.heading() is not none) { return none }
  if @loads.any(each_load => @may_still_rise(each_load)) { none } else { :air_spent }
}
