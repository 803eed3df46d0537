# Gold on a Bag of Air

This is a game for the terminal. You're a salvage diver, and you earn as much gold as you can by
floating heavy finds out of three wrecks on bags of air. One tank feeds both your lungs and your
bags. Air swells as it rises, so a careless lift pins itself to a ceiling, or leaps out at the
surface, spills and sinks again.

## Running it
Build the game and start it from this folder:

    stet build
    tmp/main

It needs a UTF-8 terminal of 80 by 24 or more. At 132 by 51 you see the whole of any wreck.

**The season is saved only when you leave the program,** by `q`, Ctrl-C, SIGTERM or closing the
terminal. If the program is killed or the power fails, you lose all that you've played since you
started it.

The save goes to `gold.save` in the current folder, or to another file if you run
`tmp/main --save FILE`. The next start carries on just there, paused. To start afresh, remove the
file. If the file is damaged or unreadable, or saving fails, the program says so, leaves the file as
it was and exits with 1.

## Raising your first find
Start with no saved file, and press `p` to pause, so that time moves only when you do.

Press `a` once and `s` twelve times, to swim down to the ship's bell. The top line shows the air
that you need to swim back, and the lines below the scene describe the bell:

    Swim back  17.6 L ↑  Tank  980.2 L ▒███████████████  Depth 12 m  Dive 1
    ...
    ship's bell  weighs 30  lift 0.0/0 kg  -30.0 heavy
    Press b to tie on a bag, and g to hold on.

Press `b` to tie on a bag, `g` to hold on and `l` to add a block of lead. Without the lead, the bell
would come up too fast and spill. Then press Space five times to fill the bag:

    ship's bell  weighs 40  lift 45.4/50 kg  +5.4 rising
    It floats! While you hold it, left and right nudge it along.

Press `z` to skip the wait, and you ride the bell to the surface:

    Air stored 7820.9  breathed 79.1  bagged 0.0  vented 100.0  Gold 100
    ...
    The crew haul the ship's bell aboard: 100 gold!

Seven more finds lie in this wreck, and `m` lists them. To stop for now, press `q` and then `y`.

## Diving
Time passes in beats. Each stroke, wait or piece of work takes one, and unless you pause, they also
pass by themselves. A find with whatever you've tied to it is a load. You work on the load in your
hands, or else on the nearest one that's beside you.

| Key | What it does |
|-|-|
| arrows, or `w` `a` `s` `d` | Swim. With a load in hand, left and right nudge it |
| `g` or Enter | Grip the load beside you, or let go |
| `b`, `n` | Tie a bag on, or take one off. You start with four, and each lifts up to 50 kg |
| Space, `v` | Add a puff of 20 litres, or vent one |
| `l`, `k` | Add 10 kg of lead, or take it off. You start with four blocks |
| `t`, `y` | Tether the load to the wreck or cast it off, and pay out a metre. You start with two lines of 8 m |
| `h` | Swim one stroke of the cheapest way back to the surface |
| `.` | Wait a beat |
| `z` | Skip ahead while a load is adrift, by up to 50 beats |
| `p` | Pause, or let the clock run again |
| `m` | Show or hide this wreck's finds |
| `?`, `q` | Show the help, and quit |
| `r` | Leave the wreck, when the expedition is over or after `q` at the surface |

Capital letters do the same as small ones, on every screen.

You can nudge a load when it's within 12 kg of weightless. A load that reaches the surface is landed
if it pulls no harder than that or is on a line, and otherwise it spills. Surfacing refills your
tank while the boat's air lasts, and a load stays as you rigged it, so a heavy find can take several
dives.

You breathe as usual during a `z`, and it stops when the warning of low air comes on. If you press
it while that warning shows, it goes on until the next beat would use the air that you need to swim
back. That may leave none to spare, so heed the warning and press `h`.

An expedition is over when every find is aboard, when the air is spent, or when your tank runs dry
under water and you black out.

## A season
Every season takes you to the Marigold (5,000 gold), the Santa Lucia (7,500) and the Iron Duchess
(10,000), in that order and with no going back. Each has eight finds. When you leave one, the gold
aboard goes into your purse, or half of it after a blackout. You keep your stored air, and all but
the kit that's on finds still in the water. The harbour makes that up to 2,000 litres and one bag,
free, and it sells more:

| Key in port | Buys | Gold | Most you can own |
|-|-|-|-|
| `1` | a bag | 800 | 6 |
| `2` | a block of lead | 100 | 6 |
| `3` | a line | 100 | 2 |
| `4` | 1,000 litres of air | 200 | 16,000 litres |

`u` takes back this visit's latest purchase for a full refund. Enter sails at once, with all that
you own and a full tank. After the third wreck, the season's account shows your purse, which is your
score. There `r` asks about a new season, and `y` starts it.

## What's proved
`stet prove` proves these for every wreck and every action, taking the maps and the finds as given.
It holds the code to src/rules.stet, which states the rules with numbers of its own.
- Stored, breathed, bagged and vented air always add up to what you sailed with, and each beat takes
  just the breath of its depth.
- If you have the air to swim back and head back, you make it. A beat that passes by itself never
  uses that air, and a beat that you begin at the surface never blacks you out.
- A load rises or sinks by its weight and its bags' volume at that depth, and it's landed or spills
  as described above. Each landing and spill goes into the news.
- Neither you nor a load passes through the wreck, and a load never gets farther than its line
  allows.
- An action is refused just when the rules say so, and then the expedition doesn't change. You never
  use more kit than you own, and with empty hands you can take off some of any kit on your tile.
- `z` leaves the expedition as that many waits would, and stops just where the rules say. If air
  wasn't low before it, it leaves you at the surface or with at least 60 litres to spare.
- A hint is chosen only when the rules allow what it advises, and the find is as it describes, where
  "swollen" means full and nudging means at least one way. For diving, gripping, paying out and
  nudging, the game checks this each time by trying the action.
- A find that's aboard stays aboard and counts once, and each wreck pays once. Leaving, buying
  and undoing follow the figures above, and your purse is never negative.
- A save's bytes read back as the same season, and a file that failed to load is never written to.
- No action, purchase or drawing of the scene crashes the game's own code, unless memory runs out.
  This leaves out the terminal's libraries and the calls to them in src/view.stet and src/main.stet.

## What's only tested
The proofs stop at the keyboard and the screen, and say little about the disk. `stet test --scripts`
tries the rest on chosen games and on random keys.
- Each key asks for the right action, and the dialogs open and close as they should.
- The screen shows the right figures, scene, news, warnings, hints and reasons, and they fit 80 by
  24. The air to swim back stays in view down to 20 columns, and its way is the cheapest.
- The clock runs and stops when it should, and the lamp explores the wreck.
- A scripted diver raises all 24 finds in one season, with what its own gold buys.
- You can swim back to any load for its kit, and the air isn't called spent while a find could still
  be landed.
- Each way of leaving saves the season, and a failed save keeps the earlier one. A damaged file is
  refused, and a place that can't be saved to is reported before any play.
- Random keys, waits and resizes crash nothing in the terminal's libraries.

A save is checked each time that it's loaded, against its checksum and against what the rules say a
season can be like.

NOTES.md lists the rules that must always hold, and the finer points of the others.
