# Gold on a Bag of Air

A game for the terminal. You're a salvage diver, floating heavy finds out of three wrecks on bags
of air. One tank feeds both your lungs and your bags. Air swells as it rises, so a careless lift
pins itself to a ceiling, or leaps out at the surface, spills and sinks again.

    stet build
    tmp/main [--save FILE]

It wants a UTF-8 terminal of 80 by 24 or more. At 132 by 51 you see the whole of any wreck.

| Key | What it does |
|-|-|
| arrows, or `w` `a` `s` `d` | Swim. With a load in hand, left and right nudge it |
| `g` or Enter | Grip the load beside you, or let go |
| `b`, `n` | Tie a bag on, or take one off. You start with four, and each lifts up to 50 kg |
| Space, `v` | Add a puff of 20 litres, or vent one |
| `l`, `k` | Add 10 kg of lead, or take it off. You start with four blocks |
| `t`, `y` | Tether the load to the wreck or cast it off, and pay out a metre. You start with two lines of 8 m |
| `h` | Swim one stroke of the cheapest way back to the surface |
| `.` | Wait a beat |
| `z` | Skip ahead while a load is adrift, by up to 50 beats |
| `p` | Pause, so that time moves only when you do |
| `m` | Show or hide this wreck's finds |
| `?`, `q` | Help, and quit |
| `r` | Leave the wreck: when the expedition is over, or after `q` at the surface |

Capital letters work too.

**A first lift.** Press `a` once and `s` twelve times, to reach the ship's bell. Press `b` for a
bag, `g` to hold on, `l` for a block of lead and Space five times, and ride it up. Without the
lead, it spills.

**Skipping the wait.** `z` lets beats pass all at once, until no load is rising or sinking, or 50
have gone by. You breathe as usual, and it stops after the beat that brings the warning of low air.
If you press it while that warning shows, it goes on until the next beat would use the air that you
need to swim back. That may leave none to spare, so heed the warning and press `h`.

You work on the load in hand, or else the nearest. Of equally near loads, you get one that has kit
on it, and then the lighter find. Where loads share a tile, that's the one that you see.

A load can be nudged, or landed, when it's within 12 kg of weightless. Surfacing refills your tank
while the boat's air lasts, and a load stays as you rigged it, so a heavy find can take several
dives. If your tank runs dry under water, the expedition is over. At the surface, a key that would
take you under with too little air for that beat is refused.

**A season** takes you to the Marigold (5,000 gold), the Santa Lucia (7,500) and the Iron Duchess
(10,000), with no going back. Each has eight finds. When you leave one, the gold aboard goes into
your purse, or half of it after a blackout. You keep your stored air, and all but the kit that's on
finds still in the water. The harbour makes that up to 2,000 litres and one bag, free. After the
third wreck, your purse is your score. On that account, `r` asks about a new season, and `y` starts
it.

| Key in port | Buys | Gold | Most you can own |
|-|-|-|-|
| `1` | a bag | 800 | 6 |
| `2` | a block of lead | 100 | 6 |
| `3` | a line | 100 | 2 |
| `4` | 1,000 litres of air | 200 | 16,000 litres |

`u` undoes this visit's latest purchase, and Enter sails.

**Putting it down.** However you leave (`q`, Ctrl-C, SIGTERM or a closed terminal), the season is
saved to `gold.save` in the current folder, or where `--save FILE` says. The next start carries on
just there, paused. To start afresh, remove the file. If it's damaged or unreadable, or saving
fails, the program says so, leaves the file as it was and exits with 1. If its folder is missing or
can't be written to, that happens before any play.

## What's proved
These hold for every beat on every wreck, whatever you press. src/rules.stet states the game's rules
with numbers of its own, and the claims on `Game.play` and on `Season` hold the code to them.
- **Air.** Stored, breathed, bagged and vented air always add up to what you sailed with, and
  the bagged air is just what's in the bags. At sea, stored air never grows. Every beat under
  water takes just the breath of the depth where it ends, with or without a load in hand. You black
  out only if the tank holds less than that, and it's topped up only at the surface.
- **Floating.** A bag's volume follows Boyle's law, and the same air never lifts less higher up. A
  load rises only if its lift is more than its weight, and sinks only if it's less. Any difference
  keeps it drifting, unless the wreck or its line holds it back or it spills. Its speed is in
  proportion to that difference, up to a metre a beat at 20 kg.
- **Landing.** A load that drifts up to the surface is landed if it's on a line or pulls 12 kg or
  less, and otherwise spills.
- **Getting back.** If your tank holds the air to swim back, each `h` keeps you conscious, and
  either surfaces you or brings you nearer with just as much to spare. A beat that passes by itself
  always leaves you that air.
- **Skipping.** `z` leaves the expedition as one `.` for each of its beats would, and the pause as
  it was. It goes on for 50 beats, unless no load is adrift or the next beat would leave you without
  the air to get back. If air wasn't low when you pressed it, it also stops as soon as it is, and
  leaves you at the surface or with 60 litres to spare at least. Air is low when less than 80 litres
  are spare, and you're under water or holding a sinking load. If `z` can't pass even one beat, it's
  refused and nothing changes. Every find that it lands or spills is in its news. That the lamp
  explores along the way, and that the warning is drawn when air is low, are only tested.
- **The surface.** A beat that you begin at the surface never blacks you out: a key that would do so
  is refused. No other key is refused for lack of air, apart from `z`. `h` and letting go with `g`
  or `w` are never refused while the expedition lasts.
- **The wreck.** You, the finds and their bags are never inside a solid part of it, and never pass
  through one: every move has a way through open water. With empty hands, or as you let go, you
  swim a metre at most. While you hold a load, you move only if it does.
- **Lines and kit.** A tethered load is never farther from its knot than its line is long, which is
  8 m at most. You never have more bags, lead or lines in use than you own.
- **Actions.** An action is refused exactly when the rules say so, and then the expedition doesn't
  change. Otherwise it does just its job, to the load in hand or else the nearest. Of equally near
  loads, that's one with kit on it before a bare one, and then the lighter find. A load is nudged
  only within 12 kg of weightless, and tears free only with no line, at 20 kg or more.
- **No stuck kit.** While any load on your tile has kit on it, and your hands are empty, you can
  take a piece off a load on that tile. That you can swim to every tile of water is only tested.
- **Gold.** A wreck has one of each of its finds, and one that's aboard stays aboard and counts
  once. The expedition ends exactly when you black out, the wreck is bare or the air is spent.
- **The purse.** It's always your takings less what you've spent, and is never negative. Each wreck
  pays once, as you leave it: the gold aboard, or after a blackout half of it, rounded down.
- **Leaving.** You can leave exactly when the expedition is over or you're at the surface. You
  reach port with your stored air and the kit that's on no find, made up to 2,000 litres and one
  bag. You sail for the next wreck with just what you own, a full tank and nothing rigged.
- **The port.** A purchase is refused exactly when you can't afford it or it would pass its limit,
  and then nothing changes. Otherwise it costs just its price, and adds just that ware. Undoing
  takes back this visit's latest purchase for a full refund, and is refused only if there's none.
- **Saving.** A save reads back as the same season, with the same parts explored, and it resumes
  with the clock stopped. A file that failed to load is never written to. It's only tested that
  leaving saves the game as you left it, and that a damaged or unreadable file does fail to load.
  Play begins only after a trial of saving to that file. That the trial changes nothing, and finds a
  missing or read-only folder or a read-only file, is only tested.
- **News.** Every find that's landed or spilled is in its beat's news, with no old refusal in its
  way. Putting the news on the screen is only tested.
- **Hints.** Whatever a hint advises doing now is allowed, and nudging is advised only if the load,
  once held, could be nudged one way. For diving, paying out and nudging, the game checks this each
  time by trying the key first. What a hint says of a find is so, where "swollen" means full. The
  bell is said to lie on the deck only while it rests where it started. `g` is advised to hold on
  only if the load would then be in hand, which the game also checks by trying. A hint about the
  last air is chosen exactly when you're at the surface with less than a puff stored, and no other
  shows on the later wrecks. It says that a find may still come up just when a load with air is
  adrift or within a swim. The hints' words, and that the others appear when they should, are only
  tested.
- **No crashes.** No action can crash or hang a beat, and leaving, buying, undoing and sailing can't
  crash. Nothing can crash the drawing of the scene, the gauges, the lists or the messages, at any
  size of terminal.

The proofs stop at the screen and the keyboard. They say nothing about what's drawn or which key
asks for which action, and they take the maps and the finds' weights and values as given. The proof
against crashes leaves out running out of memory, the terminal's libraries, and src/view.stet and
src/main.stet, which call those. In those two files only their own indexes and sums are proved safe.

## What's only tested
- All 24 finds can be raised in one season, with what its own gold buys: a scripted diver does it.
- The later wrecks' gold and depths, the bags that their finds need, and that each has a find that
  must be sunk to get out. The harbour's air and one bag raise a find from any wreck.
- The season is saved at `q`, Ctrl-C, SIGTERM and a closed terminal, and a full disk keeps the
  earlier save. A file that's cut short or changed in one bit of any byte is refused. Starting again
  after every key plays just as if you'd stayed.
- No key on the account loses your score, but `y` once you've been asked.
- What the port, the list of finds, the question about quitting, the account and the help show, and
  that they fit 80 by 24.
- The air isn't called spent while a find could still be landed. This is tried on the bell, rigged
  in many ways.
- The screen's air to swim back and its arrow are right, and that way is the cheapest. This is tried
  at every spot in the water of each wreck.
- At sea, that figure stays on a terminal of 20 columns or more, and nothing crashes in the
  terminal's library, through random keys, waits and resizes.
- The other figures are right after each beat of four long games, on all three wrecks.
- The screen tells of all of each beat's news, in full at 80 by 24, along with any warning about
  air or the end of the expedition. It keeps news for 5 s.
- The screen after `z` names all of its landings and spills, and the same parts are explored as by
  waiting, through random keys from eight lifts. `z` does nothing on the other screens.
- All kit can be fetched back after random keys, from two loads on one tile. The scene shows the one
  that the keys work on, however they're rigged.
- Each key that a hint names is accepted, through random keys from eight tight spots.
- Each capital does what its small letter does, on every screen.
- The keys, the words, the scene and the lamp. So are which reason a refusal gives, and just where a
  load in hand carries you under water.
- The clock: how often a beat passes by itself, and that it runs until less than 80 litres are
  spare.

## What's checked at run time
A save is checked as it's loaded: against its checksum, and against the rules above that say what a
season can be like. The terminal's libraries keep their own checks. If one fails while the view
handles a key, the game goes back to how it was before that key.
