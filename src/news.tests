// The news of landings, spills, pinned loads and lost grips, as a player sees it.
import ./air
import ./app { News }
import ./finds { Find }
import ./game { Event }
import ./load { Outcome }
import ./openings {
  bell_landing, bell_spill, bell_to_chest, double_landing, plate_rising_fast, riding_the_bell,
  to_the_bell,
}
import ./player { Player, screen_after, shows }
import ./presses { Presses, playing_keys }

// The words that tell the player of an event.
fn words_for(event: Event) -> Text {
  match event {
    :moved(find, :landed) => "haul the {find.title} aboard"
    :moved(find, :spilled) => "down goes the {find.title}"
    :moved(find, :pinned) => "pins the {find.title}"
    :slipped(find) => "your grip on the {find.title}"
  }
}

// ## What is told

test "a load that tears free is reported, and so is a spill in the same beat" {
  expect screen_after(to_the_bell + "bg      ...")
    .contains("You lose your grip on the ship's bell!")

  var player = Player.after("a" + "s".repeat(11) + "bgl     ")
  while not player.game().is_surfaced() { player.press(".") }
  expect player.press("k").contains("The bags spill")
}

test "two finds that land in one beat are both reported" {
  var player = Player.paused_after(double_landing(0))
  expect player.screen().contains("Gold 0")
  screen = player.press(".")
  expect screen.contains("Gold 300")
  expect screen.contains("ship's bell aboard: 100 gold!")
  expect screen.contains("captain's chest aboard: 200 gold!")
}

test "a landing is reported though another load is pinned in the same beat" {
  var player = Player.after(to_the_bell + bell_to_chest + "btb" + " ".repeat(8))
  player.press("d".repeat(11) + "sbl     " + bell_to_chest + ".".repeat(12) + "t")
  while player.game().gold_aboard() == 0 {
    expect not player.game().loads[Int(Find.sea_chest)].is_pinned()
    player.press(".")
  }

  expect player.game().loads[Int(Find.sea_chest)].is_pinned()
  expect player.screen().contains("aboard: 100 gold!")
}

test "a landing is reported in the beat that ends the expedition" {
  screen = screen_after("p{bell_landing(368)}.")
  expect screen.contains("Your tank ran dry.") and screen.contains("Gold 100")
  expect screen.contains("ship's bell aboard: 100 gold!")
}

// After each of these, a few beats bring a landing, a spill, a pinned load or low air.
const brinks: List<Text> = [
  riding_the_bell + ".".repeat(16),
  to_the_bell + "bg     ",
  plate_rising_fast,
  "s".repeat(10) + ".".repeat(440),
]

test "whatever was pressed before, the screen tells what a beat brought" (presses: Presses<5>) {
  set_time_limit(120s)
  var player = Player.new()
  player.play_undrawn(brinks[each(0..brinks.size)])
  for press in presses {
    player.press(press.key(among: playing_keys))
    for _ in 0..=press.times % 12 {
      if not player.app.is_clock_running() { break }
      var game = copy player.game()
      events = game.play(:wait)
      screen = player.look_away(1)
      if game.is_low_on_air() { expect screen.contains("Low air!") }
      for event in events { expect screen.contains(words_for(event)) }
    }
  }
}

// ## Beside the warning of low air

test "a landing is reported along with the warning of low air" {
  screen = screen_after("p{bell_landing(350)}.")
  expect screen.contains("Tank   37.6 L") and screen.contains("Gold 100")
  expect screen.contains("Low air!") and screen.contains("ship's bell aboard: 100 gold!")
}

test "a spill is reported along with the warning of low air" {
  screen = screen_after("p{bell_spill(350)}.")
  expect screen.contains("Tank   70.6 L") and screen.contains("Gold 0")
  expect screen.contains("Low air!")
  expect screen.contains("The bags spill, and down goes the ship's bell.")
}

type BeatsInHand = Int where 0 <= it <= 80

// With no beats in hand, the diver blacks out just as the loads surface.
test "all that surfaces is told in full, however little air is left" (beats_in_hand: BeatsInHand) {
  set_time_limit(120s)
  (keys, news) = each(
    (bell_landing(368 - beats_in_hand), "The crew haul the ship's bell aboard: 100 gold!"),
    (bell_spill(383 - beats_in_hand), "Too fast! The bags spill, and down goes the ship's bell."),
    (double_landing(265 - beats_in_hand), "The crew haul the ship's bell aboard: 100 gold!"),
    (double_landing(265 - beats_in_hand), "The crew haul the captain's chest aboard: 200 gold!"),
  )

  var player = Player.new()
  player.play_undrawn(keys)
  screen = player.press(".")
  game = player.game()
  expect screen.lines().has(news) and not screen.contains("…")
  expect screen.starts_with("Swim back") and screen.contains("Gold {game.gold_aboard()}")
  expect (game.ending is not none) == (beats_in_hand == 0)
  if game.ending is not none { return }

  expect screen.contains("y pay out") and screen.contains("q quit")
  expect screen.contains("There isn't enough air left to swim back.") == (game.spare_air() < 0)
  expect screen.contains("Low air! Hold h to head back. Time now moves only when you do.")
    == (0 <= game.spare_air() < 80 * air.litre)
}

// Six bags can bring up six loads at once, and one of those may tear free as it does.
test "the most news that a beat can bring fits on the screen, with the warning and the keys" {
  var events: List<Event> = [:slipped(:sea_chest)], player = Player.new()
  outcome = each(Outcome.all)
  first = each(0, 6, 12, 18)
  for find in Find.all[first..first + 6] { events.push(:moved(find, outcome)) }
  player.play_undrawn(bell_spill(350))
  player.app.news = News { events, beat: 0 }
  screen = player.screen()
  expect events.all(event => screen.contains(words_for(event))) and not screen.contains("…")
  expect shows(screen, ["Swim back", "Gold", "☻", "Low air!", "y pay out", "q quit"])
}

// ## How long it stays

test "news stays on the screen for a few seconds" {
  var player = Player.new()
  expect player.press(to_the_bell + "pb    " + ".".repeat(22)).contains("The bags spill")
  expect player.look_away(6).contains("The bags spill")
  expect not player.look_away(2).contains("The bags spill")
}

// Sinks the pinned plate with lead, and lets it hit the ceiling again.
const dip = "lll..kkk"

test "news that comes a second time gets its full time again" {
  var player = Player.new()
  expect player.press("p" + plate_rising_fast + "..").contains("Thud!")
  player.look_away(7)
  expect player.press(dip).contains("+23.0 pinned") and player.screen().contains("Thud!")
  expect player.look_away(7).contains("Thud!")
}

type Pauses = List<(Bool, u8)> where it.size <= 6

// The plate is either pinned again, or left while another beat passes.
test "news stays for 5 s from when it happens, whatever came before" (pauses: Pauses) {
  set_time_limit(120s)
  var player = Player.new(), age = 0ms
  player.press("p" + plate_rising_fast + "..")
  for (is_pinned_again, tenths) in pauses {
    player.press(if is_pinned_again { dip } else { "." })
    if is_pinned_again { age = 0ms }

    pause = 100ms * (Int(tenths) % 60)
    player.session.advance(pause)
    age += pause
    expect player.screen().contains("Thud!") == (age < 5s)
  }
}

test "later news replaces the news, and the warning of low air stays" {
  var player = Player.paused_after(to_the_bell + ".".repeat(350) + "bg      ...")
  expect player.screen().contains("You lose your grip")
  while player.game().loads[Int(Find.bell)].air > 0 { player.press(".") }
  screen = player.screen()
  expect screen.contains("The bags spill") and screen.contains("Low air!")
  expect not screen.contains("You lose your grip")
}
