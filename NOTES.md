# Notes

## Rules that must always hold
1. Every puff of air is stored, breathed, bagged or vented. On each wreck, those four add up to what I sailed with.
2. Left to itself, a load rises only if its bags lift more than it weighs, and sinks only if they lift less. The same air never lifts less higher up.
3. At sea, the air that I need to swim back is always on the screen, and if I have that much and head straight back, I make it.
4. Neither I nor a load ever passes through the wreck.
5. A tethered load never gets farther away than its line is long.
6. Wherever I let a load go, I can get back to it and take its kit off, given the air.
7. A find that's aboard stays aboard, and counts once.
8. A beat that passes by itself, by the clock or in a `z`, never uses the air that I need to swim back.
9. A beat that I begin at the surface never blacks me out.
10. A key that's refused takes no time and no air.
11. `z` leaves all air, gold, kit and positions just as one `.` for each of its beats would. If it begins with no warning of low air, it never goes past the beat that brings one.
12. Every find that's landed or spilled is named on the screen in that beat, or straight after the `z` that it was in, however little air I have.
13. Whatever a hint says of a find or a key is true when it's shown, and it never advises a key that would be refused.
14. I'm never told that the air is spent while I could still land a find.
15. All 24 finds can be raised in one season, with what its own gold buys. The first wreck's need only the air and the kit that I'm given.
16. My purse is always my takings less what I've spent, and is never negative. Each wreck pays once.
17. Quitting and starting again changes no air, gold, kit or position.
18. No key crashes the game.

## Other rules
### Time and air
- With no key, a beat passes every 0.7 s. The clock stops while air is low, and behind the help, the list of finds or the question about quitting.
- Air is low while less than 80 litres are spare beyond the swim back, unless the diver is at the surface with no sinking load in hand.
- A beat under water takes a litre of air at the pressure of the depth where it ends: 2 litres of the tank's at 10 m, and 4 at 30 m. At the surface it takes none. Litres on the screen are as they'd measure at the surface.
- Swimming into a wall takes a beat.
- "Back" is anywhere on the surface, since the boat follows the diver. The air to swim back allows for no waiting, and its way may lead through parts of the wreck that are still dark.
- At the surface, a key is refused if the diver would black out in that same beat, whether by swimming down, nudging or being pulled under. Letting go and `h` never are, but `s` counts as swimming down even with a load in hand. The air for that one beat is enough to go under.
- `z` is refused, with the reason, if no load is adrift or if its first beat would use the air to swim back. It leaves the pause as it was, and does nothing in port, on the account, behind a dialog or once the expedition is over.

### Loads
- A load is adrift while its pull is moving it up or down, however slowly, and wherever it is. It drifts a metre in each beat at a pull of 20 kg or more, and in proportion below that. At that speed it tears out of the diver's hands, unless it's tethered.
- Only air and lead move a load up or down. Swimming up or down lets go of it.
- A diver who holds a drifting load goes with it, but one who's at the surface stays there as it's landed.
- A load's bags take up the metre above it, even when it has none. Their volume is worked out at the load's own depth.
- Whether a load lands or spills goes by its pull at 1 m, the last depth before the surface. Kit on a landed load is the diver's again at once.
- Air that a rising bag can't hold, that's lost with an untied bag, or that's in a bag at the surface counts as vented. Bags don't leak between dives.
- A line is tied to the nearest solid tile within 2 m. Its length is measured along and then up or down, through walls too. It can't be hauled in, and never breaks.
- Loads don't block the diver or each other. Of equally near loads, on one tile or not, the diver works on one with kit on it (a bag, lead or a line) before a bare one, and then on the lighter find, by its own weight. So a bare find that shares a tile with a lighter one waits until that's moved.
- Where loads share a tile, the scene shows only the one that the diver would work on from that tile, with its own bags and lead. That's the one in hand, if it's there. Every line is still drawn, and bags never cover another find.

### News, refusals and hints
- Each thing that happens in a beat gets a line of news, even in the beat that ends the expedition. The news of all of a `z`'s beats is shown together, in order. News stays for 5 s, unless later news or a refusal replaces it, so a `z` that brings none leaves the earlier news showing.
- The reason for a refusal stays until the next key that tries to play a beat, skip, buy or undo, until the diver leaves the wreck or the port, or until a beat passes by itself with news or low air. It outlasts `p`, and any dialog that's opened and closed.
- While air is low, or too short to swim back, that warning has a line of its own above any news or refusal. The scene gives up a row for each line after the first, and at 80 by 24 every line can be read in full.
- On the first wreck alone, a hint shows until the first find is aboard, when there's no warning, refusal or news. If no advice fits, the line is blank.
- Two hints are general advice. "Left and right nudge it along" shows if the load could be nudged even one way, after the beat that it takes to grip it. "Swollen, its bags would lift too hard" speaks of full bags, and "be ready to vent" is about later, so they may show while the bags are empty.
- For a load that only its line holds down, however lightly, the hint advises `y` while there's more to pay out, even at the surface.
- The hint that the bell lies on the deck shows only while it's on its starting tile, and isn't lifting off or straining at a line.
- The hint to tie on a first bag adds "and g to hold on" only if the load would then be in hand, so not when it's held already or is falling too fast.
- At the surface with less than a puff stored, on any wreck and with or without gold aboard, the hint's place goes to a line that says that the air is all but gone, and that `q` sails for home. It adds that a find may still come up only while a load with air in its bags is adrift or within a one-way swim.

### Dialogs
- `m` lists the wreck's finds, with the depths at which they started, even those that are still in the dark. `m`, `q` or Esc closes the list. It works once the expedition is over, when `?` doesn't, and it does nothing in port.
- `q` asks first while diving and in port, and quits at once when an expedition or the season is over. `n` or Esc closes any question.
- Under water, `r` in the question about quitting is refused, and the question stays open. That reason shows only in the question, and goes when it's closed.
- The question about a new season shows below the account. No key but `y`, `n`, Esc and Ctrl-C does anything there, not even `q`.

### The season
- The air is spent when the diver is at the surface with less than a puff stored and nothing left to land: no load is adrift, and none with air in its bags is within a one-way swim on that air.
- A blackout in the beat that lands the last find is still a blackout, and halves the pay. Half is rounded down.
- Kit on any find that isn't aboard is lost with the air in it, even if that find is in hand or on its way up.
- What the harbour gives is no purchase, so `u` can't undo it.
- A purchase that's both too dear and past the limit is refused for the limit. Air comes only by the whole 1,000 L.
- A pause lasts through the port to the next wreck. A new season begins with the clock running.

### Saving
- A saved season starts again with the same parts explored, and with no dialog, news or refusal. A visit's purchases can still be undone.
- Of two copies that share a file, the later to leave wins.
- A missing folder, a read-only folder or a read-only file is reported before any play. That check makes no folder and no file, and a full disk may be found out only on leaving.
- A save that fails exits with 1 even after Ctrl-C or a signal. If there's no terminal to play on, nothing is saved.
