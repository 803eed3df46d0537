// A find with bags tied to it, and how it floats. Weight and lift are in tenths of a kilogram,
// which is what a tenth of a litre of air lifts.
import bytes { Bytes }
import ./air { Air, Amount, pressure }
import ./finds { Find }
import ./kit { Bags, Leads }
import ./rules
import ./tether { Tether }
import ./wreck { Depth, Direction, Ship, Spot }

pub const kilogram = 10

pub const bag_size = 50 * air.litre
pub const puff = 20 * air.litre

// What a full bag lifts, as the player is told it.
pub const kilograms_per_bag = bag_size / kilogram

pub const lead_weight = 10 * kilogram

// A load that's within this of weightless moves gently.
pub const gentle = 12 * kilogram

// The pull at which a load reaches its top speed, of a metre in each beat.
pub const full_speed = 20 * kilogram

// What can come of a load's moving.
pub type Outcome = landed | spilled | pinned

pub type Load {
  pub readonly find: Find,
  // Where the find is. Its bags take up the tile above.
  pub readonly spot: Spot,
  pub readonly bags: Bags = 0,
  pub readonly air: Amount = 0,
  // Blocks of lead, as ballast.
  pub readonly leads: Leads = 0,
  pub readonly tether: Tether? = none,
  pub readonly is_aboard: Bool = false,
  // Progress toward the tile above, or if it's negative, the one below.
  pub readonly drift: Int = 0,
}
  // Neither the find nor its bags are ever inside the wreck's timbers.
  claim has_room(@find.ship(), @spot)
  // The bags never swell beyond their size.
  claim @air <= capacity(@bags, @spot.depth)
  // It's never farther from its anchor than its line is long.
  claim if @tether is some(line) { rules.metres_between(@spot, line.anchor) <= line.length <= 8 }
  // It's never left floating at the surface.
  claim @is_aboard == (@spot.depth == 0)
  claim -full_speed < @drift < full_speed

pub Load is Bytes

pub fn Load.new(find: Find) -> Load {
  Load { find, spot: Spot { column: find.column, depth: find.depth } }
}

// Writes a weight or a lift exactly.
pub fn in_kilograms(tenths: Size) -> Text { "{tenths / kilogram}.{tenths % kilogram}" }

// Boyle's law: the room that this much air takes up at a depth, rounded down.
pub fn volume(amount: Amount, depth: Depth) -> Int {
  claim result * (10 + depth) <= amount * 10 < (result + 1) * (10 + depth)

  amount * pressure(0) / pressure(depth)
}

// Rising never shrinks a bag.
pub proof fn air_swells_as_it_rises(amount: Amount, higher: Depth, lower: Depth) {
  require higher <= lower

  claim volume(amount, higher) >= volume(amount, lower)
}

// The most air that the bags hold at a depth.
fn capacity(bags: Bags, depth: Depth) -> Int { bags * bag_size * pressure(depth) / pressure(0) }

pub fn has_room(ship: Ship, spot: Spot) -> Bool {
  spot.is_open(ship) and (spot.depth == 0 or spot.open_neighbor(ship, :up) is not none)
}

pub fn Load.weight(self) -> Int { Int(@find.kilograms) * kilogram + @leads * lead_weight }

pub fn Load.lift(self) -> Int { volume(@air, @spot.depth) }

// Positive for a load that tends to rise, and negative for one that tends to sink.
pub fn Load.pull(self) -> Int { @lift() - @weight() }

pub fn Load.is_bare(self) -> Bool { @bags == 0 and @leads == 0 and @tether is none }

pub fn Load.is_gentle(self) -> Bool { @pull().abs() <= gentle }

pub fn Load.is_pinned(self) -> Bool { @pull() > gentle and @is_blocked(:up) }

// True if it would rise but for its line.
pub fn Load.is_held_down(self) -> Bool {
  @pull() > 0 and not @is_blocked(:up) and @destination(:up) is none
}

// True if the wreck is in the way, whatever the line allows.
pub fn Load.is_blocked(self, direction: Direction) -> Bool {
  not (@spot.neighbor(direction) is some(next) and has_room(@find.ship(), next))
}

fn Load.line_reaches(self, spot: Spot) -> Bool {
  if @tether is some(line) { line.reaches(spot) } else { true }
}

pub fn Load.is_full(self) -> Bool { @air == capacity(@bags, @spot.depth) }

// Returns where the load would get to, or none if it's held back.
pub fn Load.destination(self, direction: Direction) -> Spot? {
  next = try @spot.neighbor(direction)
  if has_room(@find.ship(), next) and @line_reaches(next) { next } else { none }
}

// Returns the way that the load is drifting, or none if it's at rest.
pub fn Load.heading(self) -> Direction? {
  claim (result is not none) == rules.rig(self).is_adrift()

  if @is_aboard or @pull() == 0 { return none }
  direction: Direction = if @pull() > 0 { :up } else { :down }
  if @destination(direction) is none { none } else { direction }
}

// True if it's moving too fast for a diver to hold on, with no line to check it.
pub fn Load.is_running_away(self) -> Bool {
  @tether is none and @heading() is not none and @pull().abs() >= full_speed
}

pub fn Load.tie_bag(edit self) {
  require @bags < kit.max_bags

  @bags += 1
}

// Air that the other bags can't hold escapes.
pub fn Load.untie_bag(edit self, edit supply: Air) {
  require @bags > 0 and @air <= supply.bagged

  kept = min(@air, capacity(@bags - 1, @spot.depth))
  supply.vent(@air - kept)
  @air = kept
  @bags -= 1
}

pub fn Load.add_lead(edit self) {
  require @leads < kit.max_leads

  @leads += 1
}

pub fn Load.remove_lead(edit self) {
  require @leads > 0

  @leads -= 1
}

pub fn Load.tie_off(edit self) {
  proved require tether.tie_off(@find.ship(), @spot) is not none

  @tether = tether.tie_off(@find.ship(), @spot) else panic("there's nothing to tie the load to")
}

pub fn Load.cast_off(edit self) { @tether = none }

// Lengthens the line by a metre.
pub fn Load.pay_out(edit self) {
  proved require @tether is some(tied) and tied.length < tether.max_length

  edit line = @tether else panic("the load has no line")
  line.length += 1
}

// Adds a puff from the tank, or as much of one as there is air and room for.
pub fn Load.inflate(edit self, edit supply: Air) {
  require @air <= supply.bagged

  amount = min(min(puff, supply.tank), capacity(@bags, @spot.depth) - @air)
  supply.bag(amount)
  @air += amount
}

// Lets out a puff, or what's left of one.
pub fn Load.deflate(edit self, edit supply: Air) {
  require @air <= supply.bagged

  amount = min(puff, @air)
  supply.vent(amount)
  @air -= amount
}

// Moves the load a metre to one side.
pub fn Load.nudge(edit self, direction: Direction) {
  require direction.metres == 0 and @is_gentle()
  proved require @destination(direction) is not none

  claim @spot.depth == old @spot.depth

  @spot = @destination(direction) else panic("a load was nudged into something")
}

// Lets the load rise or sink for a beat, at a speed in proportion to its pull.
pub fn Load.float(edit self, edit supply: Air) -> Outcome? {
  require @air <= supply.bagged

  claim rules.rig(self) == rules.rig(old self).drifted()
  claim (result == :landed) == (@is_aboard and not old @is_aboard)
  claim (result == :pinned)
    == (@spot.depth != old @spot.depth
      and @spot.depth > 0
      and rules.rig(self).pull() > 120
      and not rules.fits(@find.ship(), @spot.column, @spot.depth - 1))
  claim (result == :spilled) == (not @is_aboard and old @air > 0 and @air == 0)

  direction = @heading() else {
    @drift = 0
    return none
  }

  progress = @drift + @pull().clamp(-full_speed, full_speed)
  @drift = progress % full_speed
  if progress.abs() < full_speed { return none }
  @move_to(@destination(direction) else panic("a drifting load has nowhere to go"), edit supply)
}

fn Load.move_to(edit self, next: Spot, edit supply: Air) -> Outcome? {
  require not @is_aboard
    and has_room(@find.ship(), next)
    and @line_reaches(next)
    and @air <= supply.bagged

  if next.depth == 0 { return @surface_at(next, edit supply) }

  // A full bag is open at the bottom, and loses whatever it can't hold as the air swells.
  kept = min(@air, capacity(@bags, next.depth))
  supply.vent(@air - kept)
  @air = kept
  @spot = next
  if @is_pinned() { :pinned } else { none }
}

// The bags are emptied either way: by the crew, or by leaping out of the water and falling over,
// which leaves the load back where it was.
fn Load.surface_at(edit self, next: Spot, edit supply: Air) -> Outcome {
  require not @is_aboard and next.depth == 0
  require has_room(@find.ship(), next) and @line_reaches(next) and @air <= supply.bagged

  is_caught = @is_gentle() or @tether is not none
  supply.vent(@air)
  @air = 0
  @drift = 0
  if not is_caught { return :spilled }

  @spot = next
  @bags = 0
  @leads = 0
  @tether = none
  @is_aboard = true
  :landed
}
