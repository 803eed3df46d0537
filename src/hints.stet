// The advice that walks a player through the first lift, and explains the last of the air.
must not panic

import ./finds { Find }
import ./game { Action, Game }
import ./load { Load }
import ./rules
import ./wreck { Direction, Ship }

// The first two show on the same air, and differ in whether any find still has a chance.
pub table Hint | words: Text {
  last_chance  | "The air is all but gone. A find may still come up, or q sails for home."
  no_chance    | "The air is all but gone, and q sails for home."
  dive         | "Dive! The ship's bell lies on the deck below. Press ? for help."
  find_a_load  | "Swim up beside a find to work on it."
  first_bag    | "Press b to tie on a bag, and g to hold on."
  just_a_bag   | "Press b to tie on a bag."
  another_bag  | "A bag lifts {load.kilograms_per_bag} kg at most, so tie on another with b."
  out_of_bags  | "It needs more lift, but you have no bag to spare."
  add_lead     | "Swollen, its bags would lift too hard. Add lead with l, or be ready to vent."
  add_puffs    | "Add puffs with space until it's just lighter than water."
  vent         | "Swollen, its bags would lift too hard. Be ready to vent with v."
  pay_out      | "Its line is holding it down. Pay out a metre with y."
  nudge        | "It floats! While you hold it, left and right nudge it along."
}

// True if the rules allow all that a hint advises doing now.
spec fn can_follow(game: Game, advice: Hint) -> Bool {
  match advice {
    :dive => rules.is_allowed(game, :move(:down))
    :find_a_load => every way: Direction { rules.is_allowed(game, :move(way)) }
    :first_bag => rules.is_allowed(game, :work(:tie_bag)) and rules.is_allowed(game, :grip)
    :just_a_bag | :another_bag => rules.is_allowed(game, :work(:tie_bag))
    :add_lead => rules.is_allowed(game, :work(:add_lead))
    :add_puffs => rules.is_allowed(game, :work(:inflate))
    :vent => rules.is_allowed(game, :work(:deflate))
    :pay_out => rules.is_allowed(game, :work(:pay_out))
    :nudge => rules.can_nudge_once_held(game)
    :last_chance | :no_chance | :out_of_bags => true
  }
}

// True if what a hint says of the finds, and of what its keys would do, is so.
spec fn is_true(game: Game, advice: Hint) -> Bool {
  match advice {
    :last_chance => any tied in game.loads { rules.has_a_chance(game, tied) }
    :no_chance => every tied in game.loads { not rules.has_a_chance(game, tied) }
    :dive => any tied in game.loads {
      tied.find == :bell
        and tied.spot.column == 16
        and tied.spot.depth == 12
        and rules.rig(tied).pull() <= 0
    }
    :find_a_load => game.load_in_reach() is none
    else =>
      game.load_in_reach() is some(at) and is_true_of(game, at, rules.rig(game.loads[at]), advice)
  }
}

// The same, for the hints about the load within reach. A full bag lifts 50 kg.
spec fn is_true_of(game: Game, at: Size, target: rules.Rig, advice: Hint) -> Bool {
  pull_when_full = 500 * target.bags - 10 * Int(target.find.kilograms) - 100 * target.leads
  match advice {
    :first_bag => target.bags == 0 and rules.still_in_hand(game, :grip) == at
    :just_a_bag => target.bags == 0
    :another_bag => target.bags > 0 and pull_when_full <= 0
    :out_of_bags => pull_when_full <= 0 and not rules.is_possible(game, :work(:tie_bag))
    :add_lead | :vent => pull_when_full > 120 and target.line is none
    :add_puffs => target.pull() <= 0 and pull_when_full > 0
    :pay_out => target.pull() > 0 and not target.line_reaches(target.column, target.depth - 1)
    :nudge => target.pull() > 0
    :last_chance | :no_chance | :dive | :find_a_load => false
  }
}

pub fn hint(game: Game) -> Hint? {
  // A hint never advises a key that would be refused.
  claim if result is some(advice) { can_follow(game, advice) }

  // Whatever it says is true.
  claim if result is some(advice) { is_true(game, advice) }

  // The hints for a first lift belong to the first wreck alone.
  claim if game.ship != :marigold { result is none | some(:last_chance | :no_chance) }

  // A diver who surfaces with less than a puff stored is told so, whatever is aboard.
  claim (result is some(:last_chance | :no_chance))
    == (game.diver.depth == 0 and game.air.tank + game.air.bank < 200)

  if game.is_surfaced() and game.air.stored() < load.puff {
    return if game.loads.any(tied => game.may_still_rise(tied)) { :last_chance } else { :no_chance }
  }

  if game.ship != :marigold or game.gold_aboard() > 0 { return none }
  in_reach = game.load_in_reach()
  if in_reach is some(at) and game.loads[at].is_held_down() and accepts(game, :work(:pay_out)) {
    return :pay_out
  }

  if game.is_surfaced() {
    return if is_bell_on_deck(game) and accepts(game, :move(:down)) { :dive } else { none }
  }

  at = in_reach else return :find_a_load
  rigging_hint(game, game.loads[at])
}

// True if the bell is where it started, and isn't lifting off or straining at a line.
fn is_bell_on_deck(game: Game) -> Bool {
  bell = game.loads[Find.bell.place()]
  bell.spot == Load.new(:bell).spot and bell.pull() <= 0
}

fn rigging_hint(game: Game, target: Load) -> Hint? {
  pull_when_full = target.bags * load.bag_size - target.weight()
  if pull_when_full <= 0 {
    if game.spare_bags() == 0 { return :out_of_bags }
    if target.bags > 0 { return :another_bag }
    return if can_take_hold(game) { :first_bag } else { :just_a_bag }
  }

  would_spill = pull_when_full > load.gentle and target.tether is none
  if would_spill and game.spare_leads() > 0 { return :add_lead }
  if target.pull() <= 0 { return :add_puffs }
  if would_spill { return :vent }
  if can_nudge(game) { :nudge } else { none }
}

// False if the key would let go, or if the load would tear free at once.
fn can_take_hold(game: Game) -> Bool { after(game, :grip) is some(next) and next.held is not none }

// Taking hold is a beat of its own, in which the load may speed up, tear free or be landed.
fn can_nudge(game: Game) -> Bool {
  holding = if game.held is none { after(game, :grip) else return false } else { game }
  holding.held is not none and (accepts(holding, :move(:left)) or accepts(holding, :move(:right)))
}

fn accepts(game: Game, action: Action) -> Bool { after(game, action) is not none }

// Returns how the game would stand after an action, or none if that would be refused.
fn after(take game: Game, action: Action) -> Game? {
  game.play(action) catch _ { return none }
  game
}

test "only the first wreck has hints for a first lift" {
  ship = each(Ship.all)
  expect hint(Game.new(ship)) == if ship == :marigold { some(Hint.dive) } else { none }
}
