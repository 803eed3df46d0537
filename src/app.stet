// A game as it's being played: the expedition, and what the player has last been told.
import ./game { Action, Event, Game }

pub type App { pub readonly game: Game, pub readonly notice: Text = "" }

pub fn App.new() -> App { App { game: Game.new() } }

pub fn App.play(edit self, action: Action) {
  events = @game.play(action) catch refusal {
    @notice = refusal.message
    return
  }

  @notice = if events.last() is some(event) { describe(event) } else { "" }
}

fn describe(event: Event) -> Text {
  match event {
    :moved(find, :landed) => "The crew haul the {find.title} aboard: {find.gold} gold!"
    :moved(find, :spilled) =>
      "Too fast! The bags leap out and spill, and down goes the {find.title}."
    :moved(find, :pinned) => "Thud! Too much air has pinned the {find.title} to the ceiling."
    :slipped(find) => "You lose your grip on the {find.title}!"
  }
}
