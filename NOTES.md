# Notes

## Open questions
- Are two hints true enough for rule 20? "Left and right nudge it along" shows when just one way is free. "Swollen, its bags would lift too hard" shows when full bags would, even if the air that's in them couldn't fill them on the way up. I read both as general advice, and kept them.

## Rules that must always hold
Those about diving hold on every wreck.
1. Every puff of air is stored, breathed, bagged or vented. On each wreck, those four add up to what I sailed with.
2. Left to itself, a load rises only if its bags lift more than it weighs, and sinks only if they lift less. The same air never lifts less higher up.
3. At sea, the air that I need to swim back is always on the screen, and if I have that much and head straight back, I make it.
4. Neither I nor a load ever passes through the wreck.
5. A tethered load never gets farther away than its line is long.
6. A find that's aboard stays aboard, and counts once.
7. All 24 finds can be raised in one season, with what its own gold buys. The first wreck's need only the air and the kit that I'm given.
8. A beat that passes by itself, by the clock or in a `z`, never uses the air that I need to swim back.
9. No key crashes the game.
10. I'm never told that the air is spent while I could still land a find.
11. Every find that's landed or spilled is named on the screen in that beat, however little air I have. For the beats of a `z`, that's the screen that follows it.
12. A beat that I begin at the surface never blacks me out.
13. A hint never advises a key that would be refused.
14. My purse is always my takings less what I've spent, and is never negative. Each wreck pays once.
15. Quitting and starting again changes no air, gold, kit or position.
16. After `z`, all air, gold, kit and positions are just what one `.` for each of its beats would have left.
17. A refused `z` takes no time and no air.
18. Wherever I let a load go, I can get back to it and take its kit off, given the air.
19. A `z` that begins with no warning of low air never goes past the beat that brings one.
20. Whatever a hint says of a find or a key is true when it's shown.

## Other rules
### Diving
- Time passes in beats. Each key but `z` is one beat, and a beat also passes by itself when no key is pressed, unless the game is paused.
- The diver's one tank feeds both lungs and bags, and the boat tops it up from the rest of the stored air. "Back" is anywhere on the surface, since the boat follows the diver.
- Only a fast load spills at the surface. One that comes up gently is hauled aboard.
- A beat under water takes a litre of air at that depth's pressure: 2 litres of the tank's at 10 m, and 4 at 30 m. At the surface it takes none. Litres on the screen are as they'd measure at the surface.
- A capital letter does just what its small letter does, on every screen.
- A key that's refused takes no time and no air. Swimming into a wall takes a beat.
- At the surface, a key is refused if the diver would black out in that same beat, whether by swimming down, nudging or being pulled under. Letting go and `h` never are, but `s` counts as swimming down even with a load in hand. The air for that one beat is enough to go under.
- With no key, a beat passes every 0.7 s. That stops while less than 80 litres are spare beyond the swim back, unless the diver is at the surface with no sinking load in hand. It also stops behind the help, the list of finds or the question about quitting.
- `z` lets up to 50 beats pass at once, and stops as soon as no load is adrift. A load is adrift while its pull is moving it up or down, however slowly, and wherever it is. With none adrift, `z` is refused, and says that nothing is drifting.
- `z` also stops before a beat that would black the diver out, or leave less than the air to swim back. If that's its first beat, it's refused with the reason, and `.` still waits. The warning of low air stops it only if that wasn't showing when `z` was pressed.
- `z` leaves the pause as it was. It does nothing in port, on the account, behind a dialog or once the expedition is over.
- The news of all of a `z`'s beats is shown together, in order, as if it were one beat's.
- Each thing that happens in a beat gets a line of news, even in the beat that ends the expedition. News stays for 5 s, unless later news or a refusal replaces it. The reason for a refusal stays until the next key, or until a beat brings news or low air.
- While air is low, or too short to swim back, that warning has a line of its own above any news or refusal. The scene gives up a row for each line after the first, and at 80 by 24 every line can be read in full.
- On the first wreck alone, a hint shows until the first find is aboard, when there's no warning, refusal or news. For a load that only its line holds down, however lightly, it advises `y` while there's more to pay out, even at the surface. It advises nudging only if the load could be nudged one way, after the beat that it takes to grip it. If no advice fits, the line is blank. "Swollen" means full, and "be ready to vent" is about later, so those may show while the bags are empty.
- The hint that the bell lies on the deck shows only while it's on its starting tile, and isn't lifting off or straining at a line. `g` is advised "to hold on" only if the load would then be in hand, so not when it's held already or is falling too fast. `b` is advised all the same.
- At the surface with less than a puff stored, on any wreck and with or without gold aboard, the hint's place goes to a line that says that the air is all but gone, and that `q` sails for home. It adds that a find may still come up only while a load with air in its bags is adrift or within a one-way swim.
- The air to swim back allows for no waiting, and its way may lead through parts of the wreck that are still dark.
- A load drifts a metre in each beat at a pull of 20 kg or more, and in proportion below that. At that speed it tears out of the diver's hands, unless it's tethered.
- A load's bags take up the metre above it, even when it has none. Their volume is worked out at the load's own depth.
- A diver who holds a drifting load goes with it, but one who's at the surface stays there as it's landed.
- Only air and lead move a load up or down. Swimming up or down lets go of it.
- Loads don't block the diver or each other. The diver works on the one in hand, or else the nearest within reach. Of equally near loads, on one tile or not, one with kit on it (a bag, lead or a line) comes before a bare one, and then the lighter find, by its own weight. So a bare find that shares a tile with a lighter one waits until that's moved.
- Where loads share a tile, the scene shows only the one that the diver would work on from that tile, with its own bags and lead. That's the one in hand, if it's there. Every line is still drawn, and bags never cover another find.
- Whether a load lands or spills goes by its pull at 1 m, the last depth before the surface.
- Air that a rising bag can't hold, that's lost with an untied bag, or that's in a bag at the surface counts as vented. Bags don't leak between dives.
- A line is tied to the nearest solid tile within 2 m. Its length is measured along and then up or down, through walls too. It can't be hauled in, and never breaks. A tethered load is landed however hard it pulls.
- Kit on a landed load is the diver's again at once.
- The expedition also ends when every find is aboard, or when the diver is at the surface with less than a puff stored and nothing left to land: no load is adrift, and none with air in its bags is within a one-way swim on that air.
- `m` lists the wreck's finds, with the depths at which they started, even those that are still in the dark. It works once the expedition is over too.

### The season
- The three wrecks and their order are the same in every season.
- Under water, `r` in the question about quitting is refused with the reason, and the question stays open.
- Kit on any find that isn't aboard is lost with the air in it, even if that find is in hand or on its way up.
- What the harbour gives is no purchase, so `u` can't undo it.
- A purchase that's both too dear and past the limit is refused for the limit. Air comes only by the whole 1,000 L.
- A visit's purchases can still be undone after quitting and starting again.
- In port `q` asks first, as it does while diving. It quits at once when an expedition or the season is over.
- The question about a new season shows below the account. `n` or Esc closes it, and no other key but `y` does anything there, not even `q`. Ctrl-C and signals still save the finished season.
- A pause lasts through the port to the next wreck. A new season begins with the clock running.

### Saving
- The season is saved whenever the player leaves the program, and only then. So a kill or a power cut goes back to the last save, and of two copies that share a file, the later to leave wins.
- A saved season starts again paused, with the same parts explored, and with no dialog, news or refusal.
- A read-only file is reported before any play, as a missing or read-only folder is. That check makes no folder and no file, and a full disk may still be found out only on leaving.
- A save that fails exits with 1 even after Ctrl-C or a signal. If there's no terminal to play on, nothing is saved.
