# Notes

## Open questions
SPEC.md is a short brief. These are the readings that the program takes.
- **Is it played in real time?** Time passes in beats. Each key is one beat, and a beat also passes by itself when no key is pressed. The player can turn that off.
- **What is "one air supply" over repeated dives?** The diver's one tank feeds both lungs and bags. The boat tops it up from a fixed bank, so the whole expedition shares one stock of air.
- **Where is "back"?** Anywhere on the surface, since the boat follows the diver.
- **Does every load spill at the surface?** Only a fast one. One that comes up gently is hauled aboard.

## Rules that must always hold
1. Every puff of air is stored, breathed, bagged or vented. None appears, and none goes missing.
2. Left to itself, a load rises only if its bags lift more than it weighs, and sinks only if they lift less. The same air never lifts less higher up.
3. The air that I need to swim back is always on the screen, and if I have that much and head straight back, I make it.
4. Neither I nor a load ever passes through the wreck.
5. A tethered load never gets farther away than its line is long.
6. A find that's aboard stays aboard, and counts once.
7. Every find can be raised with the air and the kit that I'm given.
