// What the player is told in words.
import extra/tui { Color }
import ./app { App }
import ./game { Event }

// Returns the most pressing thing to say, and its color.
pub fn notice(app: App) -> (Text, Color) {
  if app.refusal is some(refusal) { return (refusal.message, :yellow) }
  if app.game.spare_air() < 0 { return ("There isn't enough air left to swim back.", :red) }
  if app.game.is_low_on_air() {
    return ("Low air! Hold h to head back. Time now moves only when you do.", :red)
  }

  if app.news is some(event) { return describe(event) }
  ("", :usual)
}

fn describe(event: Event) -> (Text, Color) {
  match event {
    :moved(find, :landed) => ("The crew haul the {find.title} aboard: {find.gold} gold!", :green)
    :moved(find, :spilled) => ("Too fast! The bags spill, and down goes the {find.title}.", :red)
    :moved(find, :pinned) => ("Thud! Too much lift pins the {find.title} to the ceiling.", :red)
    :slipped(find) => ("You lose your grip on the {find.title}!", :red)
  }
}
