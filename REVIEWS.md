# Reviews

## 2027-01-09, at a83b7f4
I read the code and its claims, and played the built program in a terminal. Keys are written as in
TICKET.md: each run begins with no saved file, at 80 by 24, and presses `p` first.

**What I tried.** The lifts and skips of the ticket's six cases, `z` on the last of the air, keys
pressed twice, and two finds on one tile. About 13,000 random keys over the three wrecks, with
resizes, and a restart after each run. A closed terminal, four signals sent once and twice, a kill,
and Ctrl-Z followed by `fg`, `kill` or closing. Two copies on one save. A save that's cut short,
behind a link, a folder, a device, or in a missing folder. Pipes, including into itself. Nothing
crashed, the air added up, and all but what follows was right.

### Bugs
**1. A load that's let go on another find's tile can be lost for good, with all of its bags.**
- Input: `a`×4, `s`×10, `a`×8, `s`, `g`, `b`×4, Space×4, `d`×3, Space×2, `.`, `v`, `.`, `d`×7, `v`,
  `z`. The captain's chest is in my hands, on the deck, on the same tile as the bell. Then `g` to
  let go, and `g` again.
- Right: I can get the chest or its bags back, from some side or by some key. SPEC.md has repeated
  dives coax a piece out, README.md says that "a load stays as you rigged it", and NOTES.md that
  loads don't block the diver or each other.
- What it did: the scene draws the chest and its bags, but I grip the bell, which is hidden behind
  it. From either side, from above and on the tile itself, every key works on the bell. `b` gives
  "All of your bags are in use", and `n` and Space give "It has no bag". With no bag the bell can't
  be moved, so nothing more can be raised from this wreck, though 7,782.4 L are stored. Surfacing
  and restarting don't help. Leaving loses all four bags, which cost 800 gold each.
- It doesn't take a wasteful rig. The bullion needs all four bags, and its shortest way to the hatch
  passes the silver plate: `d`×10, `s`×16, `d`×3, `s`×6, `a`×5, `s`×3, `a`×10, `s`, `a`×7, `s`,
  `b`×4, `g`, Space×28, `g`, `d`×6, `w`, `d`×9, `w`×2, `d`×3, `w`×3, `d`×4, `w`×6, `a`×4, `w`×15,
  `d`, `s`×16, `d`×3, `s`×6, `a`×5, `s`×3, `a`×10, `s`, `a`×7, `s`, `g`, Space×2, `d`×4, Space×2,
  `.`×9, `l`, `.`×8, `l`, `.`×3, `a`, `.`, `a`, `.`, `a`×4, `.`×5, `d`×6, `v`×2, `.`×3, `k`, `d`×4,
  `.`×4. Now `g`, `g` grips the plate, and the bullion's 2,000 gold is stuck in the same way.

**2. (Minor) The reason for a refusal outlasts the next key.**
- Input: `b`, then `p`, `p`, `m`, `m`, `?`, `?`, `q`, `n`. Or in port: `q`, `r`, `1`, then `?`, `?`,
  `q`, `n`.
- Right: the reason goes. NOTES.md says that it "stays until the next key".
- What it did: "There's no load within reach" is still there after all eight keys, in the hint's
  place. So is "You can't afford a bag" in port.

### For the owner to decide
Each of these is as NOTES.md or README.md says, but could hurt a player.
- **A save that can't be made is found out only on leaving.** With `--save nodir/x.save`, where
  there's no such folder, the game plays as usual. At `q`, `y` it says that it can't save and exits
  with 1, and all that was played is lost. Should it warn at the start, or stay open?
- **A second `r` wipes a finished season.** `r` ends the third wreck, and the same key on the
  account starts a new season without asking. Land the bell, then `q`, `r`, Enter, `q`, `r`, Enter,
  `q`, `r`, `r`: the score is gone before it can be read, and quitting saves the new season.
- **`z` can leave less than a breath to spare** (the open question in NOTES.md). `a`, `s`×12, `b`,
  `l`, `.`×375, Space×5, `z` goes from 22.2 L spare to 0.2 L. One `.` and then `h`×12 is a blackout
  at 2 m. The warning of low air was showing throughout.
- **A second `z` hides the first one's news.** `a`, `s`×12, `b`, Space×5, `z`, `z` leaves the bell on
  the deck with an empty bag, and says only that nothing is drifting, and not that it spilled.
- **An idle second copy overwrites real progress.** Start two in one folder, land the bell in one
  and quit, and then press Ctrl-C in the other. The next start has no gold, and nothing warned of it.
- **A kill loses everything since the start,** since the season is saved only on leaving. I lost a
  landed bell to SIGKILL, and it could as well be a whole season.
