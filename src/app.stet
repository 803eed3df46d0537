// A game as it's being played: the expedition, and what the player has last been told.
import ./game { Action, Event, Game }

pub type App { pub readonly game: Game, pub readonly notice: Text = "" }

pub fn App.new() -> App { App { game: Game.new() } }

pub fn App.play(edit self, action: Action) {
  events = @game.play(action) catch refusal {
    @notice = refusal.message
    return
  }

  @notice = events.map(event => describe(event)).join(" ")
}

fn describe(event: Event) -> Text {
  title = event.find.title
  match event.outcome {
    :landed => "The crew haul the {title} aboard: {event.find.gold} gold!"
    :spilled => "Too fast! The bags leap out and spill, and down goes the {title}."
  }
}
