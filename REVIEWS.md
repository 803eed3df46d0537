# Reviews

## 2027-01-09, at a83b7f4
I read the code and its claims, and played the built program in a terminal. Keys are written as in
TICKET.md: each run begins with no saved file, at 80 by 24, and presses `p` first.

**What I tried.** The lifts and skips of the ticket's six cases, `z` on the last of the air, keys
pressed twice, and two finds on one tile. About 13,000 random keys over the three wrecks, with
resizes, and a restart after each run. A closed terminal, four signals sent once and twice, a kill,
and Ctrl-Z followed by `fg`, `kill` or closing. Two copies on one save. A save that's cut short,
behind a link, a folder, a device, or in a missing folder. Pipes, including into itself. Nothing
crashed, the air added up, and all but what follows was right.

### Bugs
**1. A load that's let go on another find's tile can be lost for good, with all of its bags.**
- Input: `a`×4, `s`×10, `a`×8, `s`, `g`, `b`×4, Space×4, `d`×3, Space×2, `.`, `v`, `.`, `d`×7, `v`,
  `z`. The captain's chest is in my hands, on the deck, on the same tile as the bell. Then `g` to
  let go, and `g` again.
- Right: I can get the chest or its bags back, from some side or by some key. SPEC.md has repeated
  dives coax a piece out, README.md says that "a load stays as you rigged it", and NOTES.md that
  loads don't block the diver or each other.
- What it did: the scene draws the chest and its bags, but I grip the bell, which is hidden behind
  it. From either side, from above and on the tile itself, every key works on the bell. `b` gives
  "All of your bags are in use", and `n` and Space give "It has no bag". With no bag the bell can't
  be moved, so nothing more can be raised from this wreck, though 7,782.4 L are stored. Surfacing
  and restarting don't help. Leaving loses all four bags, which cost 800 gold each.
- It doesn't take a wasteful rig. The bullion needs all four bags, and its shortest way to the hatch
  passes the silver plate: `d`×10, `s`×16, `d`×3, `s`×6, `a`×5, `s`×3, `a`×10, `s`, `a`×7, `s`,
  `b`×4, `g`, Space×28, `g`, `d`×6, `w`, `d`×9, `w`×2, `d`×3, `w`×3, `d`×4, `w`×6, `a`×4, `w`×15,
  `d`, `s`×16, `d`×3, `s`×6, `a`×5, `s`×3, `a`×10, `s`, `a`×7, `s`, `g`, Space×2, `d`×4, Space×2,
  `.`×9, `l`, `.`×8, `l`, `.`×3, `a`, `.`, `a`, `.`, `a`×4, `.`×5, `d`×6, `v`×2, `.`×3, `k`, `d`×4,
  `.`×4. Now `g`, `g` grips the plate, and the bullion's 2,000 gold is stuck in the same way.

**2. (Minor) The reason for a refusal outlasts the next key.**
- Input: `b`, then `p`, `p`, `m`, `m`, `?`, `?`, `q`, `n`. Or in port: `q`, `r`, `1`, then `?`, `?`,
  `q`, `n`.
- Right: the reason goes. NOTES.md says that it "stays until the next key".
- What it did: "There's no load within reach" is still there after all eight keys, in the hint's
  place. So is "You can't afford a bag" in port.

### For the owner to decide
Each of these is as NOTES.md or README.md says, but could hurt a player.
- **A save that can't be made is found out only on leaving.** With `--save nodir/x.save`, where
  there's no such folder, the game plays as usual. At `q`, `y` it says that it can't save and exits
  with 1, and all that was played is lost. Should it warn at the start, or stay open?
- **A second `r` wipes a finished season.** `r` ends the third wreck, and the same key on the
  account starts a new season without asking. Land the bell, then `q`, `r`, Enter, `q`, `r`, Enter,
  `q`, `r`, `r`: the score is gone before it can be read, and quitting saves the new season.
- **`z` can leave less than a breath to spare** (the open question in NOTES.md). `a`, `s`×12, `b`,
  `l`, `.`×375, Space×5, `z` goes from 22.2 L spare to 0.2 L. One `.` and then `h`×12 is a blackout
  at 2 m. The warning of low air was showing throughout.
- **A second `z` hides the first one's news.** `a`, `s`×12, `b`, Space×5, `z`, `z` leaves the bell on
  the deck with an empty bag, and says only that nothing is drifting, and not that it spilled.
- **An idle second copy overwrites real progress.** Start two in one folder, land the bell in one
  and quit, and then press Ctrl-C in the other. The next start has no gold, and nothing warned of it.
- **A kill loses everything since the start,** since the season is saved only on leaving. I lost a
  landed bell to SIGKILL, and it could as well be a whole season.

## 2027-01-09, at 01721d5
A second look at the same code, where the review above didn't go. Keys are written as they are
there. I found nothing serious, and its two bugs are still open.

**What I tried.** Four whole seasons in the built program, two of them with random keys mixed in,
and a restart every 700 keys. Three raised all 24 finds. After each of about 12,500 keys, I compared
the screen's figures and news with a model that I wrote from the code's rules. The running clock,
across dialogs, refused keys, a stopped process, the port and a new season. Five saves from the
build before `z`. Odd `--save` names, links to a missing file, and a folder that's renamed or
removed during play. Function keys, control keys, pastes and bad UTF-8. Terminals with 16 colours,
256 or none, and sizes from 1 by 1 to 500 by 200. Standing between two equally near loads. 96,000
keys in one sitting, with no growth in memory. In the model alone, 150 endings with the air spent,
of which a bounded search could land the bell from none. All but what follows was right.

### Bugs
**1. (Minor) The hint says that the bell lies on the deck when it doesn't.**
- Input: `a`, `s`×12, `b`, `l`, Space×5, `h`×12. This is the ticket's case 4, up to its `z`.
- Right: a hint that's true, or none. NOTES.md says that "if no advice fits, the line is blank".
  The bell is on its way up, and all that's left to do is to wait.
- What it did: right below "ship's bell  at 7 m  rising", it says "Dive! The ship's bell lies on the
  deck below." It still does after `.`×13, with the bell within reach and one beat from landing.

**2. (Minor) The hint advises `g` "to hold on" when `g` would let go.**
- Input: `a`, `s`×12, `g`. The bell is in my hands, with no bag.
- Right: it advises only `b`, since I'm holding on already.
- What it did: it says "Press b to tie on a bag, and g to hold on", while the foot of the screen
  says "g let go". Following it with `b`, `g` leaves my hands empty.

### For the owner to decide
None of these breaks a written rule, but each could hurt a player.
- **A second Enter in port sails for good.** Enter closes the help, and it also sails without asking.
  `a`, `s`×12, `b`, `g`, `l`, Space×5, `z`, `q`, `r`, `?`, Enter, Enter puts me over the Santa Lucia
  with nothing bought, and there's no going back. Its richest find needs a fifth bag from that port.
- **A second `n` unties a bag.** `n` answers the question about quitting, and it also takes a bag
  off. `a`, `s`×12, `b`, `g`, `l`, Space×5, `q`, `n`, `n` vents all 100 L of the lift.
- **Leaving doesn't warn of a find that's about to land.** After bug 1's keys, `.`×13, `q`, the
  question names the kit that I'd leave, but not the bell, and it covers the line that says "rising".
  `r` loses the bell, a bag and a block of lead. `n`, `.` would have landed it.
- **A blackout in the beat that clears the wreck halves its pay.** Raise the Marigold's other seven
  finds, and dive on a full tank from 10 m to the right of the bell: `a`×10, `s`×11, `b`, `l`,
  `.`×388, Space×5, `.`×26. The screen says "8 of 8 finds", and pays 2,500 of 5,000. Neither
  NOTES.md nor README.md says which ending wins when both come in one beat.
- **The news of a spill can last just one beat.** A load that spills in my hands tears free in the
  next beat, and that news replaces it. After `a`, `s`×12, `b`, `g`, `l`, Space×5, `.`×18, `v`, `k`,
  `.`×8, `p`, "Too fast! The bags spill" shows for 0.7 s, and then only "You lose your grip".
