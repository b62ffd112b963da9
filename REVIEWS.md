# Reviews

## 2027-01-07, of fb75c7c
Each input starts the program afresh at 80 by 24, and opens the village named. E stands for Enter. Let each walk and run end before the next key.

### Bugs
Both are in the warning's words. I found no panic, lost haul or broken rule of movement.

1. **U's warning says that the sledge "would stay" when y moves it down the hill.**
   - Input: High Tor, `EEEy`, `cfc`, `y`, `uU`. After the u, the bell is at (9,3) on two rollers, held by a wedge.
   - Right answer: the warning says what y will do to the sledge that's on the screen, since README.md has it that the forecast comes true. The `c` that pulled this same wedge said "It would run 2 cells and run aground."
   - What it did: "It would stay only because it's aground." The sledge isn't aground, and y then puts the bell at (11,3).
   - Likewise for a run that's undone part way: in Church Hill, `EEEt2fEEfEEEEct1c` warns of 5 cells. Press `y`, then `u` after one cell of the run. `U` now warns of 4 cells, though the bell is again 5 from where that run ends.
2. **The warning of a crash is cut short whenever the run is two cells or more.**
   - Input: High Tor, `ffzfEEE`.
   - Right answer: the whole sentence, since the game is meant to fit 80 by 24.
   - What it did: "Nothing would hold the sledge! It would run 2 cells and CRASH, cracking the bel…". It's the same at 120 by 40.

### For the owner to decide
These follow the rules as they're written, but could hurt a player.

- **U can take away the last restraint and crack the bell, with no warning.** In High Tor, `ffzfEt1EE`, `y`, `t1`, `y`, `u` leaves the bell whole and held by its rope. `U` then unties it and cracks it at once, and u mends it again. This is the open question in NOTES.md, but SPEC.md and rule 4 make no exception for it. As it stands, U warns of a harmless grounding and not of a crash.
- **f waits for a cart that can never leave, and so refuses a short job.** In Market Cross, `fzEEEfEf` says "That errand would take over 300 minutes.", and waiting doesn't help. The sledge has shut a cart in at (10,0), on the errand's route. By hand, `jjhhjhh`, Space, `llkllkkk`, Space does the job in 17 minutes. The refusal doesn't mention the cart.
- **One slip can quit, which loses every haul and best time.** Alt-q in a haul quits at once, as Esc and then q. So does a single q in a window that's too small, even with a warning up, where q otherwise means no.

### What I tried
- The built program, in a terminal: undo and redo around warnings, runs, crashes, R and the finish; answers typed ahead, behind the help and across a resize; leaving a village during a run; Esc with a quick key, other odd keys, a paste, the mouse and Ctrl-Z; and starting with no terminal. 5,000 waits, undos and redos took about 3 s each.
- 120,000 random keys across the six villages, on a simulated screen. Nothing panicked, and no other line was cut short. Each of the 4,579 warnings was shown and could be answered.
- 7,891 errands in the six villages, against the project's slow model, which its own test runs only in a small yard. All agreed.
