// The state of an expedition, and what each of the player's actions does to it. This module knows
// nothing about the screen.
import ./wreck { Direction, Spot }

const start = Spot { column: 18, depth: 0 }

pub type Action = move(Direction) | wait

pub type Game { pub readonly diver: Spot }
  // The diver is never inside the wreck's timbers.
  claim @diver.is_open()

pub fn Game.new() -> Game { Game { diver: start } }

// Plays one beat.
pub fn Game.play(edit self, action: Action) {
  match action {
    :move(direction) => if @diver.open_neighbor(direction) is some(next) { @diver = next }
    :wait => {}
  }
}
