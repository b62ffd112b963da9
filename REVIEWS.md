# Reviews

## 2027-01-07, of fb75c7c
Each input starts the program afresh at 80 by 24, and opens the village named. E stands for Enter. Let each walk and run end before the next key.

### Bugs
Both are in the warning's words. I found no panic, lost haul or broken rule of movement.

1. **U's warning says that the sledge "would stay" when y moves it down the hill.**
   - Input: High Tor, `EEEy`, `cfc`, `y`, `uU`. After the u, the bell is at (9,3) on two rollers, held by a wedge.
   - Right answer: the warning says what y will do to the sledge that's on the screen, since README.md has it that the forecast comes true. The `c` that pulled this same wedge said "It would run 2 cells and run aground."
   - What it did: "It would stay only because it's aground." The sledge isn't aground, and y then puts the bell at (11,3).
   - Likewise for a run that's undone part way: in Church Hill, `EEEt2fEEfEEEEct1c` warns of 5 cells. Press `y`, then `u` after one cell of the run. `U` now warns of 4 cells, though the bell is again 5 from where that run ends.
2. **The warning of a crash is cut short whenever the run is two cells or more.**
   - Input: High Tor, `ffzfEEE`.
   - Right answer: the whole sentence, since the game is meant to fit 80 by 24.
   - What it did: "Nothing would hold the sledge! It would run 2 cells and CRASH, cracking the bel…". It's the same at 120 by 40.

### For the owner to decide
These follow the rules as they're written, but could hurt a player.

- **U can take away the last restraint and crack the bell, with no warning.** In High Tor, `ffzfEt1EE`, `y`, `t1`, `y`, `u` leaves the bell whole and held by its rope. `U` then unties it and cracks it at once, and u mends it again. This is the open question in NOTES.md, but SPEC.md and rule 4 make no exception for it. As it stands, U warns of a harmless grounding and not of a crash.
- **f waits for a cart that can never leave, and so refuses a short job.** In Market Cross, `fzEEEfEf` says "That errand would take over 300 minutes.", and waiting doesn't help. The sledge has shut a cart in at (10,0), on the errand's route. By hand, `jjhhjhh`, Space, `llkllkkk`, Space does the job in 17 minutes. The refusal doesn't mention the cart.
- **One slip can quit, which loses every haul and best time.** Alt-q in a haul quits at once, as Esc and then q. So does a single q in a window that's too small, even with a warning up, where q otherwise means no.

### What I tried
- The built program, in a terminal: undo and redo around warnings, runs, crashes, R and the finish; answers typed ahead, behind the help and across a resize; leaving a village during a run; Esc with a quick key, other odd keys, a paste, the mouse and Ctrl-Z; and starting with no terminal. 5,000 waits, undos and redos took about 3 s each.
- 120,000 random keys across the six villages, on a simulated screen. Nothing panicked, and no other line was cut short. Each of the 4,579 warnings was shown and could be answered.
- 7,891 errands in the six villages, against the project's slow model, which its own test runs only in a small yard. All agreed.

## 2027-01-08, of 216f5a7
A second look at the same code, where the review above didn't go. Inputs are written as they are there, and each case was seen in the built program. That review's findings are still open.

### Bugs
Both are small. I found no panic, lost haul or broken rule of movement.

1. **In 16 colors, hedges are drawn in the same green as the grass.**
   - Input: `TERM=screen tmp/main`, with COLORTERM unset, and open Crook Lane. It's the same with TERM set to xterm, linux or tmux.
   - Right answer: the hedge at (7,2) can be told from the grass at (7,1), since one is a wall and the other isn't. README.md only says that the game "looks best" in 256 colors, and with NO_COLOR the hedges are plain to see.
   - What it did: both are bold green on the same green (`ESC[0;1;32;42m`). Unless the terminal brightens bold text, that's one unbroken field, with walls in it that can't be seen. I read this from the colors that the program sent.
2. **Shift with an arrow or Tab neither cancels t nor closes the help.**
   - Input: Church Hill, `t`, then Shift-Up or Shift-Tab. Likewise after `?`.
   - Right answer: the numbers or the help go away. The screen says "Any other key cancels" and "Press any key", and NOTES.md excepts only keys with Ctrl.
   - What it did: nothing. Tab, F1, Page Up and Delete all work.

### For the owner to decide
These follow the rules as they're written, but could mislead a player.

- **An errand can pen a cart in by itself, and then wait for it to leave.** In Market Cross, `EEEfEEfffxEEEfEEfEEEEf` says "That errand would take over 300 minutes." The errand's way leads to (17,9), which is the only way out for a cart that has stopped against the sledge. Unlike the case in the last review, the sledge alone shuts nothing in, and waiting two minutes first lets f do the job in 12. It happens at the end of High Tor's road too.
- **The advice says to press f when f will be refused.** In Church Hill, `EEEfEffft2EEft2`, `y` runs the sledge back and grounds it. The screen says "Press f to fetch a log and jack it up", and f says "No log is spare." All four loose logs are on the dots just ahead, where they're no use until it's jacked up. Lifting one by hand is the way on.
- **The side view can show one rope as two, or as none.** In Church Hill, `EEEt2fEEfEEEE` draws a rope and a tree on each side, just where the advice says to move the village's only rope. `ffxEEft2E` draws none, though it's tied.
- **The help's rule for ropes is wrong on a slant.** It says that they "hold while their tree is uphill". In High Tor, `EfzEt1E` warns of a run though the rope is tied uphill, and after `EfzEt2E`, `y` a tree that's three cells downhill holds the sledge. NOTES.md has the true rule, and the warning is right.
- **Backspace undoes,** and neither the help, README.md nor NOTES.md says so.

### What I tried
- Up to 375,000 random keys across the six villages, going on from each new place that the sledge reached, so that every village was finished many times. At each state I did what the screen advised, and looked at whether it worked. Nothing panicked. c held every unheld sledge, unless it was refused for full hands.
- Market Cross by errands along its usual route, after each wait from 0 to 59 minutes. No errand was refused, and each haul took 176 to 191 minutes.
- The built program: TERM set to xterm, screen, tmux, linux, vt100 and dumb; NO_COLOR and LANG=C; SIGTERM, SIGHUP and SIGINT during a run, and closing the terminal while the bell rings; a key held down during a run; an errand's warning declined and raised again in one burst of keys; shrinking the window while the trees are numbered; and best times after undo, R and a slower finish.
- README.md's gap for undo, back to a sledge that's aground and unheld. It did no harm, since the status says NOT HELD and jacking up warns.
- A history of 10,000 actions, after which a key took under 2 ms and the program had used 17 MB.
