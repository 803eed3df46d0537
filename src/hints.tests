// The hints, as a player reads them.
import ./openings {
  after_wasting, bell_on_the_mast, bell_to_chest, out_of_air, plate_rising_fast, riding_the_bell,
  to_the_bell, to_the_plate, watching_the_bell,
}
import ./player { Player, screen_after }
import ./presses { Presses, playing_keys }
import ./air

// Of the screen's 24 rows, the last two list the keys, and the hint is just above them.
const hint_row = 24 - 3

// Returns the words on that row, once any news has gone from it.
fn Player.read_hint(edit self) -> Text {
  @app.news = none
  @screen().lines()[hint_row]
}

fn hint_after(keys: Str) -> Text {
  var player = Player.new()
  player.play_undrawn(keys)
  player.read_hint()
}

// ## A first lift

test "following the hints raises the bell" {
  var player = Player.new()
  expect player.press("").contains("Dive!")
  expect player.press(to_the_bell).contains("Press b")
  expect player.press("bg").contains("Add lead")
  expect player.press("l").contains("Add puffs")
  expect player.press("     ").contains("It floats!")
  screen = player.look_away(26)
  expect screen.contains("aboard: 100 gold!") and screen.contains("Gold 100")
}

test "the hint moves on to what can still be done" {
  (keys, words) = each(
    (to_the_bell + "bbbb" + bell_to_chest, "no bag to spare"),
    (to_the_bell + "llll" + bell_to_chest + "bb", "Add puffs"),
    (to_the_bell + "llll" + bell_to_chest + "bb     ", "vent with v"),
    (to_the_bell + "bgt    ", "Pay out a metre"),
    (to_the_bell + "bgt    y", "nudge it along"),
    (bell_on_the_mast, "Pay out a metre"),
  )

  expect hint_after(keys).contains(words)
}

test "the hint for a load that strains at its line is to pay out, and not to nudge" {
  screen = screen_after("p{to_the_bell}bgt      ")
  expect screen.contains("+20.0 straining  line 1 m")
  expect not screen.contains("nudge it") and screen.contains("Pay out a metre with y.")
}

test "the hint isn't to add a bag or lead when none is spare" {
  (on_the_bell, on_the_chest, advice) =
    each(("bbbb", "", "Press b"), ("bbb", "bl", "with b"), ("llll", "bb", "Add lead"))
  screen = screen_after(to_the_bell + on_the_bell + bell_to_chest + on_the_chest)
  expect screen.contains("captain's chest") and not screen.contains(advice)
}

test "there's no hint for a load that can neither be nudged nor let up" {
  expect hint_after(to_the_bell + "bgt      yyyyyyy").is_blank()
  expect hint_after(plate_rising_fast + ".....t").is_blank()
}

test "the bell is said to lie on the deck only while it rests where it started" {
  expect hint_after("") == "Dive! The ship's bell lies on the deck below. Press ? for help."
  expect hint_after(to_the_bell + "bl " + "h".repeat(12)) == hint_after("")

  rising = watching_the_bell(0) + "h".repeat(12)
  expect screen_after("p" + rising).contains("ship's bell  at 7 m  rising")
  moved = to_the_bell + "bg   dd" + "h".repeat(12)
  straining = to_the_bell + "bt     " + "h".repeat(12)
  expect hint_after(each(rising, rising + ".".repeat(13), moved, straining)).is_blank()
}

test "g is advised to hold on only if it would, and b is advised all the same" {
  expect hint_after(to_the_bell) == "Press b to tie on a bag, and g to hold on."

  // With its bag off, the bell falls too fast to hold.
  falling = riding_the_bell + ".".repeat(12) + "n"
  expect hint_after(each(to_the_bell + "g", falling)) == "Press b to tie on a bag."
}

test "the hints on swollen bags and on nudging are general advice" {
  var player = Player.paused_after(to_the_bell + "b")
  expect player.screen().contains("bagged 0.0")
  expect player.read_hint().starts_with("Swollen, its bags would lift too hard.")

  // The bell is beside the mast, so only one way is free.
  expect player.press("gl    dddd ").contains("+5.4")
  expect player.read_hint().contains("left and right nudge it along")
  expect player.press("d").contains("Something is in the way.")
  player.press("a")
  expect player.app.refusal is none and player.game().loads[Int(Find.bell)].spot.column == 19
}

// ## The last of the air

const last_chance = "The air is all but gone. A find may still come up, or q sails for home."

test "at the surface with less than a puff, the screen says why the expedition goes on" {
  var player = Player.with_no_air()
  expect player.screen().lines().has(last_chance)
  expect hint_after(after_wasting(391)) == last_chance
  expect hint_after(after_wasting(390)) != last_chance
}

test "the air is called all but gone with gold aboard too" {
  var player = Player.paused_after("")
  player.raise([:sea_chest])
  player.play_undrawn("d".repeat(18 - player.game().diver.column) + bell_on_the_mast)
  expect player.game().gold_aboard() == 200 and player.game().is_surfaced()
  while player.game().air.stored() >= 20 * air.litre { player.play_undrawn("v ") }

  // No time has passed, so the chest's landing is still news.
  expect player.screen().contains("aboard: 200 gold!")
  expect player.look_away(8).lines().has(last_chance) and player.game().ending is none
}

test "the line about the last air shows on a later wreck too" {
  // The lantern is left on a line from the mast, where it could still be reached.
  var player = Player.over(:santa_lucia)
  player.play_undrawn("d" + "s".repeat(17) + "bg     dd ")
  while player.game().diver.depth > 7 { player.play_undrawn(".") }
  player.play_undrawn("t" + "h".repeat(7))
  while player.game().air.stored() >= 200 { player.play_undrawn("sw") }
  expect player.look_away(8).lines().has(last_chance)
}

test "with no air in any bag, no find is said to be able to come up" {
  expect hint_after(out_of_air + "n") == "The air is all but gone, and q sails for home."
}

test "the hint isn't to dive when there's no air" {
  var player = Player.with_no_air()
  expect not player.screen().contains("Dive!")
}

// ## Whatever was pressed

// The keys that a word in a hint asks for, of which one has to work.
table keys_advised_by(word: Str) -> Str {
  "b" or "n" or "v" or "l" or "k" or "t" or "y" or "g" or "h" => word
  "space" => " "
  "Dive"  => "s"
  "Swim"  => "w"
  "nudge" => "ad"
  else    => ""
}

// Checks what the hint says, and tries whatever it advises, each on its own copy of the game.
fn Player.check_hint(edit self) {
  shown = @read_hint()
  if @app.refusal is not none or not @app.is_playing() { return }

  bell = @game().loads[Int(Find.bell)]
  if shown.contains("lies on the deck") {
    expect bell.spot == Load.new(:bell).spot and bell.pull() <= 0
  }

  if shown.contains("may still come up") { expect @game().air.bagged > 0 }
  if shown.contains("g to hold on") {
    var gripping = copy self
    gripping.play_undrawn("g")
    expect gripping.game().held is not none
  }

  for word in shown.words() {
    keys = keys_advised_by(word.trim_chars(ascii_set(".,!")))
    if keys.is_empty() { continue }

    var follower = copy self
    if keys == "ad" {
      if follower.game().held is none { follower.play_undrawn("g") }
      expect follower.game().held is not none
    }

    expect keys.char_list().any(key => {
      var trying = copy follower
      trying.play_undrawn("{key}")
      trying.app.refusal is none
    })
  }
}

// Each of these is near the end of the kit, the line, the room or the air.
const tight_spots: List<Text> = [
  to_the_bell + "bbb" + bell_to_chest,
  to_the_bell + "lll" + bell_to_chest + "b",
  to_the_bell + "bgt      yyyyyy",
  to_the_bell + "bgt   ",
  to_the_plate + "bbl" + " ".repeat(10),
  watching_the_bell(0) + "h.".repeat(11),
  bell_on_the_mast,
  out_of_air,
]

test "whatever was pressed before, the hint is true and its keys aren't refused" (
  presses: Presses<8>,
) {
  set_time_limit(120s)
  var player = Player.new()
  player.play_undrawn(tight_spots[each(0..tight_spots.size)])
  player.check_hint()
  for press in presses {
    for _ in 0..=press.times % 4 {
      player.play_undrawn(press.key(among: playing_keys))
      player.check_hint()
    }
  }
}
