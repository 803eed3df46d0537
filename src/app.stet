// A game as it's being played: the season, its clock, and what the player has seen and been
// told.
must not panic

import ./bubbles { Bubble }
import ./game { Action, Event, Game, Refusal }
import ./harbour { Ware }
import ./lamp { Sight }
import ./route
import ./rules
import ./save { Saved }
import ./season { Season }
import ./wreck { Spot }

// The most beats that one key skips.
pub const max_skip = 50

// What can be open at sea. Once the expedition is over, that's only the list of finds.
pub type SeaDialog =
  | help
  | finds
  // This asks whether to quit or to leave the wreck. If leaving was refused, it holds the reason.
  | sail_for_home(refusal: Refusal?)

pub type PortDialog = help | confirm_quit

pub type AccountDialog = confirm_new_season

// What happened in one beat, or in all the beats of a `z`. `beat` is the last of them.
pub data News { events: List<Event>, beat: u32 }

pub type App {
  pub readonly season: Season,
  pub readonly sight: Sight,
  pub readonly bubbles: List<Bubble> = [],
  pub readonly faces_left: Bool = false,
  // This only times animations and names timers, so it may wrap around.
  pub readonly beats: u32 = 0,
  pub readonly is_clock_on: Bool = true,
  // Each stage of the season has dialogs of its own, and reads only its own field.
  pub sea_dialog: SeaDialog? = none,
  pub port_dialog: PortDialog? = none,
  pub account_dialog: AccountDialog? = none,
  // Why a key did nothing. It stays until another key plays, buys or undoes something, or a beat
  // brings something more pressing to say.
  pub readonly refusal: Text? = none,
  // The latest events, until they have been on the screen for long enough.
  pub news: News? = none,
}

pub fn App.new() -> App { App.arriving(Season.new()) }

// Over a wreck that's still unexplored.
fn App.arriving(take season: Season) -> App {
  proved require season.stage is :at_sea(_)

  game = season.expedition()
  sight = Sight.new(game.ship, game.diver)
  App { season, sight }
}

pub fn App.to_save(self) -> Saved {
  claim result.season == @season and result.sight == @sight

  Saved {
    season: @season,
    sight: @sight,
    faces_left: @faces_left,
    bubbles: @bubbles,
    beats: @beats,
  }
}

pub fn App.resume(take saved: Saved) -> App {
  // It carries on just where it was saved, and paused.
  claim result.season == saved.season
    and result.sight == saved.sight
    and not result.is_clock_running()

  Saved { season, sight, faces_left, bubbles, beats } = saved
  App { season, sight, faces_left, bubbles, beats, is_clock_on: false }
}

pub fn App.is_playing(self) -> Bool {
  @sea_dialog is none and @season.stage is :at_sea(game) and game.ending is none
}

pub fn App.toggle_clock(edit self) { @is_clock_on = not @is_clock_on }

// True if beats pass with no key pressed. They stop when air is low, so that nobody drowns by
// looking away.
pub fn App.is_clock_running(self) -> Bool {
  @is_clock_on and @is_playing() and not @season.expedition().is_low_on_air()
}

// Does what a key asks.
pub fn App.play(edit self, action: Action) {
  @refusal = none
  if @season.stage is :at_sea(_) { @advance(action) }
}

pub fn App.leave_wreck(edit self) {
  @season.leave_wreck() catch refusal {
    @sea_dialog = :sail_for_home(refusal)
    return
  }

  (@sea_dialog, @refusal, @news) = (none, none, none)
}

pub fn App.buy(edit self, ware: Ware) {
  @refusal = none
  @season.buy(ware) catch refusal { @refusal = refusal.message() }
}

pub fn App.undo(edit self) {
  @refusal = none
  @season.undo() catch refusal { @refusal = refusal.message() }
}

// Only the pause carries over from the last wreck.
pub fn App.sail(edit self) {
  @season.sail() catch _ { return }
  self = App { ..App.arriving(@season), is_clock_on: @is_clock_on }
}

// Lets a beat pass by itself.
pub fn App.idle(edit self) {
  proved require @is_clock_running()

  // It never drowns the diver, or uses air that's needed to swim back.
  claim @season.stage is :at_sea(game)
    and game.ending != :blacked_out
    and game.air.tank >= route.way_back(game.ship, game.diver).air

  @advance(:wait)

  // The clock stops at the warning of low air. An old refusal would then stay just below it, as if
  // the two belonged together.
  if @season.expedition().is_low_on_air() { @refusal = none }
}

// Lets beats pass all at once, while a load is adrift and until a warning of low air comes on. Only
// the last of them is drawn, so its news has the events of them all.
pub fn App.skip_ahead(edit self) {
  claim terminates
  claim @is_clock_on == old @is_clock_on
  claim @season.takings == old @season.takings and @season.spent() == old @season.spent()

  // It's just so many beats of waiting, and stops only where the rules say.
  claim if old @season.stage is :at_sea(before) {
    @season.stage is :at_sea(after) and after == rules.skipped(before, 50, rules.is_warned(before))
  }

  // It's refused just when no beat can be skipped, and then it takes no time and no air.
  claim if old @season.stage is :at_sea(before) { (@refusal is none) == rules.can_skip(before) }
  claim if @refusal is not none { identical(self, App { ..old self, refusal: @refusal }) }

  // It never drowns the diver, or uses air that's needed to swim back.
  claim if @refusal is none and @season.stage is :at_sea(after) { rules.can_get_back(after) }

  // A diver who hadn't been warned is left at the surface, or with 60 litres to spare at least.
  claim if old @season.stage is :at_sea(before) and not rules.is_warned(before) {
    @season.stage is :at_sea(after) and (after.is_surfaced() or after.spare_air() >= 600)
  }

  // Every find that's landed or spilled is in the news, whichever beat that was in.
  claim if old @season.stage is :at_sea(before) and @season.stage is :at_sea(after) {
    rules.reports_all_surfacing(
      if @news is some(news) { news.events } else { [] },
      before.loads,
      after.loads,
    )
  }

  @refusal = none
  :at_sea(game) = @season.stage else return
  if game.refusal_to_skip() is some(refusal) {
    @refusal = refusal.message
    return
  }

  spec first = game
  was_warned = game.is_low_on_air()
  var events = List<Event>()
  for beat in 0..max_skip {
    spec now = @season.expedition()

    invariant @season.stage is :at_sea(_)

    // The beats that are left lead to where the rules say that the skip ends.
    invariant rules.skipped(now, 50 - beat, was_warned) == rules.skipped(first, 50, was_warned)

    // The claims on air and on news hold after each beat, since any may be the last.
    invariant if beat == 0 { now == first } else { rules.can_get_back(now) }
    invariant was_warned or now.is_surfaced() or now.spare_air() >= 600
    invariant rules.reports_all_surfacing(events, first.loads, now.loads)

    if ends_a_skip(@season.expedition(), was_warned) { break }
    events.append(@play_beat(:wait) catch _ { break })  // A beat that can be skipped never fails.
  }

  @announce(events)
}

// True if a skip stops before the next beat. A warning that showed when it began doesn't stop it.
fn ends_a_skip(game: Game, was_warned: Bool) -> Bool {
  claim result == (not rules.can_skip(game) or rules.is_warned(game) and not was_warned)

  game.refusal_to_skip() is not none or game.is_low_on_air() and not was_warned
}

spec fn App.tells(self, event: Event) -> Bool {
  @refusal is none and @news is some(news) and news.events.has(event)
}

// Plays one beat, and tells the player what came of it or why it was refused.
fn App.advance(edit self, action: Action) {
  spec before = (old @season).expedition()
  spec is_allowed = before.ending is none and rules.is_allowed(before, action)
  proved require @season.stage is :at_sea(_)

  claim terminates
  claim @season.stage is :at_sea(_)
  claim if action is :wait { identical(@season.expedition(), before.after_waiting()) }
  claim if is_allowed and old @refusal is none { @refusal is none }

  // Every find that's landed or spilled is in the news, and no old refusal stands in its way.
  claim every at, tied in before.loads {
    if @season.expedition().loads[at].is_aboard and not tied.is_aboard {
      @tells(:moved(tied.find, :landed))
    }
  }

  claim every at, tied in before.loads {
    if is_allowed and rules.handled(before, action, at, tied).spills() {
      @tells(:moved(tied.find, :spilled))
    }
  }

  events = @play_beat(action) catch refusal {
    @refusal = refusal.message
    return
  }

  @announce(events)
}

// Plays one beat, and moves the bubbles, the diver's figure and the lamp along with it.
fn App.play_beat(edit self, action: Action) -> List<Event> {
  spec first = (old @season).expedition()
  proved require @season.stage is :at_sea(_)

  claim terminates
  claim @season.takings == old @season.takings and @season.spent() == old @season.spent()
  claim @season.stage is :at_sea(_)
  claim succeeds == (first.ending is none and rules.is_allowed(first, action))

  // This is all that `skip_ahead` needs to know of each of its beats.
  claim if action is :wait and succeeds {
    @season.stage is :at_sea(after)
      and identical(after, first.after_waiting())
      and rules.reports_all_surfacing(result, first.loads, after.loads)
      and (rules.is_warned(first) or after.is_surfaced() or after.spare_air() >= 600)
  }

  before = copy @season.expedition()
  events = @season.play(action)
  game = @season.expedition()
  @beats = @beats +% 1
  @bubbles = bubbles.after_beat(@bubbles, before, game, @beats)
  @faces_left = faces_left(game, before.diver) else @faces_left
  @sight.shine_from(game.ship, game.diver)
  events
}

// Makes these events the news. With none, the earlier news stays.
fn App.announce(edit self, take events: List<Event>) {
  if events.is_empty() { return }
  @news = News { events, beat: @beats }
  @refusal = none  // It would be shown in the place of the news.
}

// The diver looks at a load that's in hand, and otherwise the way that the last stroke went.
// Returns none if that's neither left nor right.
fn faces_left(game: Game, came_from: Spot) -> Bool? {
  column = game.diver.column
  ahead = if game.held is some(at) {
    game.loads[at].spot.column - column
  } else {
    column - came_from.column
  }

  if ahead == 0 { none } else { ahead < 0 }
}
