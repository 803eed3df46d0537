# Gold on a Bag of Air

A game for the terminal. You're a salvage diver, floating eight heavy finds out of a wreck on bags
of air. One tank feeds both your lungs and your bags. Air swells as it rises, so a careless lift
pins itself to a ceiling, or leaps out at the surface, spills and sinks again.

    stet build
    tmp/main

It wants a UTF-8 terminal of 80 by 24 or more. At 132 by 41 you see the whole wreck.

| Key | What it does |
|-|-|
| arrows, or `w` `a` `s` `d` | Swim. With a load in hand, left and right nudge it |
| `g` or Enter | Grip the load beside you, or let go |
| `b`, `n` | Tie a bag on, or take one off. You have four, and each lifts up to 50 kg |
| Space, `v` | Add a puff of 20 litres, or vent one |
| `l`, `k` | Add 10 kg of lead, or take it off. You have four blocks |
| `t`, `y` | Tether the load to the wreck or cast it off, and pay out a metre. You have two lines of 8 m |
| `h` | Swim one stroke of the cheapest way back to the surface |
| `.` | Wait a beat |
| `p` | Pause, so that time moves only when you do |
| `?`, `q` | Help, and quit |

**A first lift.** Press `a` once and `s` twelve times, to reach the ship's bell. Press `b` for a
bag, `g` to hold on, `l` for a block of lead and Space five times, and ride it up. Without the
lead, it spills.

A load can be nudged, or landed, when it's within 12 kg of weightless. Surfacing refills your tank
while the boat's air lasts, and a load stays as you rigged it, so a heavy find can take several
dives. If your tank runs dry under water, the expedition is over.

## What's proved
These hold for every beat that finishes. That none crashes is only tested.
- Stored, breathed, bagged and vented air always add up to the 8,000 litres that you began with, and
  the bagged air is just what's in the bags. Stored air never grows.
- A bag's volume follows Boyle's law, and the same air never lifts less higher up. A drifting load
  rises only if its lift is more than its weight, and sinks only if it's less. Any difference at all
  gets it moving, unless the wreck or its line holds it back.
- If your tank holds the air to swim back, each `h` keeps you conscious, and either surfaces you or
  brings you nearer with just as much to spare.
- You, the finds and their bags are never inside a solid part of the wreck.
- A tethered load is never farther from its knot than its line is long.
- You never have more bags, lead or lines in use than you own. There's one of each find, and one
  that's aboard stays aboard.

## What's only tested
- Every find can be raised: a scripted diver clears the wreck by the same keys, with air to spare.
- The way back is the cheapest, and nothing jumps over a wall.
- The rules for nudging, pinning, spilling and landing, and the count of gold.
- All of the screen, including that the air to swim back is always on it, and the clock, including
  that it stops before an idle diver runs out of air.
