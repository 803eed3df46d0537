// What the player is told in words.
must not panic

import extra/tui { Color }
import ./air
import ./app { App }
import ./finds
import ./game { Ending, Event, Game }
import ./harbour
import ./hints
import ./kit { Kit }
import ./load
import ./season { Season }
import ./tether
import ./wreck { Ship }

const gentle_kilograms = load.gentle / load.kilogram
const harbour_litres = (harbour.least_air / air.litre).with_commas()

// One line of words, and its color.
pub type Notice = (Text, Color)

// Returns any warning about air, and below it the reason for a refusal or else the news. With none
// of those, there's a hint.
pub fn notices(app: App, game: Game) -> List<Notice> {
  var lines = List<Notice>()
  if air_warning(game) is some(warning) { lines.push((warning, :red)) }
  if app.refusal is some(refusal) {
    lines.push((refusal, :yellow))
  } else {
    lines.append(news(app))
  }

  if lines.is_empty() { lines.push((hints.hint(game)?.words else "", :cyan)) }
  lines
}

pub fn news(app: App) -> List<Notice> {
  latest = app.news else return []
  latest.events.map(event => describe(event))
}

fn air_warning(game: Game) -> Text? {
  if game.spare_air() < 0 { return "There isn't enough air left to swim back." }
  if not game.is_low_on_air() { return none }
  "Low air! Hold h to head back. Time now moves only when you do."
}

// This just fills its panel at 80 by 24.
pub const help = """
  Float each wreck's eight finds to the surface (m lists them). One tank feeds
  your lungs and your bags, and the boat tops it up whenever you surface, for
  as long as its air lasts. Keep more in it than it takes to swim back.
  Bags     Each lifts up to {load.kilograms_per_bag} kg. Air swells as it rises, so a rising load
           speeds up. What a full bag can't hold overflows.
  Nudging  Grip a load that's within {gentle_kilograms} kg of weightless, and push it left or
           right. Only air and lead move it up or down.
  Surface  A load that arrives pulling over {gentle_kilograms} kg spills, unless it's tethered.
  Lead     Each block weighs {load.lead_weight / load.kilogram} kg, to duck under a beam or to tame full bags.
  Tethers  Tie off to the wreck, and pay out up to {tether.max_length} m, a metre at a time.
  Time     Each key is a beat and a breath. Unpaused, beats pass by themselves.
           z skips up to {app.max_skip} while a load drifts. A new air warning stops it.
  Season   Three wrecks, with no going back. Your final purse is your score.
  Leaving  Press r when an expedition is over, or q and r at the surface. You
           keep your stored air and the gold aboard (half, after a blackout),
           but lose any kit on the finds that you leave behind.
  Port     1 to 4 buy kit and air, u undoes a purchase, and Enter sails. The
           harbour makes your air up to {harbour_litres} L and your bags to one, free.
  Saving   However you quit, the season goes to gold.save (or --save FILE),
           and the next start carries on just there, paused.
  """

pub table epilogue(ending: Ending) -> Str {
  :cleared     => "The wreck is bare, and the boat sits low in the water."
  :air_spent   => "The last of the air is gone. The sea keeps the rest."
  :blacked_out => "Your tank ran dry. The crew pull you out, and sail for home."
}

pub fn summary(game: Game) -> Text {
  raised = game.loads.count(each_load => each_load.is_aboard)
  dives = game.dives.with_noun("dive", "dives")
  gold = "{game.gold_aboard()} of {finds.total_gold(game.ship)} gold"
  "You raised {raised} of {game.loads.size} finds in {dives}: {gold}."
}

pub const quitting_saves = "Quitting saves the season, just as it stands."

// What's printed after quitting.
pub fn farewell(saved: Season) -> Text {
  standing = match saved.stage {
    :at_sea(game) => summary(game)
    :in_port(_) => "You're in port, with {saved.purse()} gold in your purse."
    :over => "The season is over, with a score of {saved.purse()}."
  }

  "{standing}\nThe season is saved."
}

pub fn kit_left_behind(game: Game) -> Text {
  rigged = game.kit_in_use()
  is_nothing = rigged == Kit { bags: 0, leads: 0, lines: 0 }
  "By pressing r, you'd leave {if is_nothing { "no kit" } else { rigged.in_words() }} behind."
}

// Where leaving this wreck leads.
pub fn way_out(game: Game) -> Str {
  if game.ship == Ship.all.last() { "end the season" } else { "go to port" }
}

pub fn payment(game: Game) -> Text {
  share = if game.ending == :blacked_out { "After a blackout you get half, so " } else { "" }
  "{share}{season.pay_for(game)} gold goes into your purse."
}

fn describe(event: Event) -> Notice {
  match event {
    :moved(find, :landed) => ("The crew haul the {find.title} aboard: {find.gold} gold!", :green)
    :moved(find, :spilled) => ("Too fast! The bags spill, and down goes the {find.title}.", :red)
    :moved(find, :pinned) => ("Thud! Too much lift pins the {find.title} to the ceiling.", :red)
    :slipped(find) => ("You lose your grip on the {find.title}!", :red)
  }
}
