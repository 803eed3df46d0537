// The state of an expedition, and what each of the player's actions does to it. This module knows
// nothing about the screen.
import ./air { Air }
import ./wreck { Direction, Spot }

const start = Spot { column: 18, depth: 0 }

pub type Action = move(Direction) | wait

pub type Ending = blacked_out

pub type Game {
  pub readonly diver: Spot,
  pub readonly air: Air,
  // How many times the diver has left the surface.
  pub readonly dives: Size = 0,
  pub readonly ending: Ending? = none,
}
  // The diver is never inside the wreck's timbers.
  claim @diver.is_open()

pub fn Game.new() -> Game { Game { diver: start, air: Air.new() } }

pub fn Game.is_surfaced(self) -> Bool { @diver.depth == 0 }

// Plays one beat: the diver acts, and then breathes.
pub fn Game.play(edit self, action: Action) {
  if @ending is not none { return }

  was_surfaced = @is_surfaced()
  match action {
    :move(direction) => if @diver.open_neighbor(direction) is some(next) { @diver = next }
    :wait => {}
  }

  if was_surfaced and not @is_surfaced() { @dives += 1 }
  @breathe()
}

fn Game.breathe(edit self) {
  if @is_surfaced() {
    @air.top_up()
  } else if not @air.breathe(@diver.depth) {
    @ending = :blacked_out
  }
}
