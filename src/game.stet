// The state of an expedition, and what each of the player's actions does to it. This module knows
// nothing about the screen.
import ./air { Air }
import ./route
import ./wreck { Direction, Spot }

const start = Spot { column: 18, depth: 0 }

// With less than this to spare, the diver is warned.
const low_air = 80 * air.litre

pub type Action = move(Direction) | head_back | wait

pub type Ending = blacked_out

pub type Game {
  pub readonly diver: Spot,
  pub readonly air: Air,
  // How many times the diver has left the surface.
  pub readonly dives: Size = 0,
  pub readonly ending: Ending? = none,
}
  // The diver is never inside the wreck's timbers.
  claim @diver.is_open()

pub fn Game.new() -> Game { Game { diver: start, air: Air.new() } }

pub fn Game.is_surfaced(self) -> Bool { @diver.depth == 0 }

pub fn Game.air_to_swim_back(self) -> Int { route.way_back(@diver).air }

// What's in the tank beyond that. It's negative once the diver can't make it.
pub fn Game.spare_air(self) -> Int { @air.tank - @air_to_swim_back() }

pub fn Game.is_low_on_air(self) -> Bool { not @is_surfaced() and @spare_air() < low_air }

// Plays one beat: the diver acts, and then breathes.
pub fn Game.play(edit self, action: Action) {
  // A diver who heads back with enough air stays conscious, and surfaces or gets nearer with just
  // as much to spare.
  claim if action is :head_back and old @ending is none and old @spare_air() >= 0 {
    @ending != :blacked_out
      and (@is_surfaced()
        or @spare_air() == old @spare_air() and @air_to_swim_back() < old @air_to_swim_back())
  }

  if @ending is not none { return }

  was_surfaced = @is_surfaced()
  match action {
    :move(direction) => if @diver.open_neighbor(direction) is some(next) { @diver = next }
    :head_back => if not @is_surfaced() { @diver = route.next_spot(@diver) }
    :wait => {}
  }

  if was_surfaced and not @is_surfaced() { @dives += 1 }
  @breathe()
}

fn Game.breathe(edit self) {
  if @is_surfaced() {
    @air.top_up()
  } else if not @air.breathe(@diver.depth) {
    @ending = :blacked_out
  }
}
