// A game as it's being played: the expedition, and what the player has seen and been told.
import ./game { Action, Event, Game }
import ./lamp { Sight }

pub type App { pub readonly game: Game, pub readonly sight: Sight, pub readonly notice: Text = "" }

pub fn App.new() -> App {
  game = Game.new()
  App { game, sight: Sight.new(game.diver) }
}

pub fn App.play(edit self, action: Action) {
  events = @game.play(action) catch refusal {
    @notice = refusal.message
    return
  }

  @sight.shine_from(@game.diver)
  @notice = if events.last() is some(event) { describe(event) } else { "" }
}

fn describe(event: Event) -> Text {
  match event {
    :moved(find, :landed) => "The crew haul the {find.title} aboard: {find.gold} gold!"
    :moved(find, :spilled) =>
      "Too fast! The bags leap out and spill, and down goes the {find.title}."
    :moved(find, :pinned) => "Thud! Too much air has pinned the {find.title} to the ceiling."
    :slipped(find) => "You lose your grip on the {find.title}!"
  }
}
