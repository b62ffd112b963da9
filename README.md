# Bringing Home the Bell

This is a puzzle game for the terminal, in which you move a new church bell through a steep village. The bell weighs far too much to lift, so it rides on a sledge, and the founder who cast it levers the sledge along on loose logs. The logs travel half as far as the load and drop out behind, and your job is to carry them round to the front. There are six villages, with corners, hills, mud and carts.

## Building and starting it
With Stet installed, run these in the project's folder:

    stet build
    tmp/main

The game needs a terminal of at least 80 columns by 24 rows. It looks best in 256 colors, though 16 will do. Nothing is saved when you quit.

## A first game
The game opens at a menu of villages. Press Enter to open Foundry Green, and then three more times to have the founder *heave* the sledge forward, a cell each time. The clock says "6 min, par 150", and below the map you see this:

                 ▄██▄                     Rollers 2 under it, 2 needed
     o \        ▐████▌                    Slope   no pull either way
    /|\ \      ▄██████▄                   Heave   needs a log in front
    / \  \▀▀▀▀▀▀▀▀▀▀▀▀▀▀▀▀▀▘              Hands   empty
          (o)   (o)                       Spare   0 wedges, 0 ropes

Press f. You walk off, fetch a log and lay it in front of the sledge. The clock now says "17 min", and the Heave line says "ready".

To go the rest of the way, type `EEfEEEEfzEEfEEfxEEEEfEEfEE`, pressing Enter for each E. The bell rings, and the screen says "Home in 137 minutes, against a par of 150."

## How to play
You are the `@` on the map, or `@●` with a log in your hands. Get the bell `▟▙` onto the `++` under the church tower. One such journey is called a *haul*, and the village's *par* is the time to beat.

The logs that are under the sledge are its *rollers*. It needs 2 of them in a lane, 3 with the bell over grass and 4 over mud. With fewer it's *aground*, and you have to jack it up by walking into it with a log. The dots on the map show where the sledge will go, and you steer it by turning a log that lies on them.

The arrows on a slope point downhill. The sledge is *held* there if a rope holds it, or if it rests against a wall, a wedge or a log that lies end on. Otherwise it *runs* downhill by itself, unless it's aground. If it runs into a wall or a cart, the bell cracks and the haul is over. The game warns you before you let the sledge go.

| Key | What it does |
|-|-|
| Arrows, or h j k l | Walk |
| Space | Lift the log at your feet, or lay the one that you're carrying |
| z, x | Turn the log at your feet, to steer the sledge left or right |
| w | Set or pull a wedge |
| r | Tie or untie a rope, beside a tree |
| Enter, b | Have the founder heave forward, or back |
| . | Wait a minute |
| f | Fetch the nearest spare log, and lay it on the first bare dot or jack up a sledge that's aground |
| c | Chock the sledge with a wedge just downhill, or pull the one that's there |
| t, then a digit | Number the trees within a rope's reach, then go and tie or untie at one |
| y, n | Answer a warning |
| n | Once the bell is home, go to the menu with the next village chosen |
| u or Backspace | Undo |
| U | Redo what you undid |
| R | Start the village over |
| ? | Show the rules |
| q or Esc | Go to the menu, where q quits |

The keys f, c and t send you on *errands*. Each walks you through the job by the quickest way, and takes the minutes that it would by hand. It waits for a cart that will leave within ten minutes, and goes round any other. It only turns aside once it meets such a cart, so going by hand can be quicker. You needn't watch, since any key finishes the walk and then acts as usual. An errand that can't be finished is refused, one that would let the sledge go stops to warn you, and u takes back a whole one.

If you press u once too often, U puts back what it took away, until you do something new. If you were warned about that action, it gives you the same warning first.

## Known limits
- The warning of a crash is cut short when the run is two cells or more.
- Alt-q quits from a haul at once, and so does q in a window that's too small.
- Shift with an arrow or Tab neither cancels t nor closes the help.
- The side view, which is the picture below the map, can draw one rope as two, or as none.
- The help says that ropes "hold while their tree is uphill", which can be wrong when the sledge is on a slant. A rope really holds just when running one more cell would take the bell further from its tree.
- In 16 colors the bell is the same yellow as a lane.

## What's proved
`stet prove` proves the rules below, on any map. An *action* here is one thing done by hand, such as a step or a heave. Undo, redo and starting over put back a whole haul, so what's said of moves and actions isn't about them.

- **Rollers go half as far.** A heave or a run moves the sledge a cell at a time, forward or back, and each roller that stays beneath it half a cell. Nothing else moves the sledge or its rollers, though jacking up adds a roller.
- **There are always enough of them.** The sledge never moves on fewer than 2 rollers, or 3 with the bell over grass, or 4 over mud.
- **The founder heaves when he should.** Unless the sledge is running or the haul is over, he heaves exactly when the way is clear, every rope would still reach, and there are enough rollers before and after. His reason for refusing is true, and he only asks for a log if one would be enough. A refusal is dropped as soon as the haul changes.
- **The sledge runs downhill unless it's held.** With enough rollers and nothing holding it, each tick of the game's timer takes it one cell the way that the slope pulls, or cracks the bell on a cart. The bell also cracks if the sledge would have run on but for a wall. Only a wall, a wedge, an end-on log or a rope holds it, and then it stays. The bell never runs uphill, or away from a tree that it's tied to.
- **You're warned first.** Apart from undo, no key sets the sledge running, leaves it newly unheld on a slope or cracks the bell, except y in answer to a warning. An action's warning only comes when the sledge would be unheld. The game makes sure by trying each action on a copy.
  - Redo warns just when the action that it puts back had a warning, and gives the same forecast, however much of the run you watched.
  - Undo never warns. It can go back to a sledge that was aground and unheld, or to a bell that was cracked before you started over, but never to a sledge that was running.
- **Only y accepts a warning.** The keys n, q and Esc leave the haul as it was. No other key answers it, and nor does a timer, or a key that's pressed during an errand's walk or while the help is showing.
- **An errand is only ordinary actions.** It leaves the haul exactly as a series of them would, minutes included, and takes at most 300 minutes. It never moves the sledge, sets it running or takes away its last hold. None starts during a run or once the haul is over. A refused errand changes nothing, and one undo takes back a whole one. Watching the walk changes nothing in the game, and the next key does the same however much of it you've watched, until a warning has been shown.
- **Redo puts back exactly what the last undo took away,** minutes and carts included, once you've said yes to any warning. That's so however many undos came before, and undo takes back a redo just as exactly. Any other key that changes the haul or leaves something to undo forgets all that's waiting to be put back, and one that does neither forgets nothing. No key changes a village other than the chosen one, and redo never brings in another village's map.
- **Nothing is lost.** No action or run loses or makes a log. A wedge or a rope comes or goes only by its own action, where you stand, and no more are in use than the village has. A refused action changes nothing.
- **Nothing passes through anything.** The sledge, carts, logs and wedges never share a cell with each other or with a house, the church, a hedge, water or a tree. You share one only with a log or a wedge. No part of the sledge goes between two walls or carts that touch at a corner. You move a cell north, south, east or west, or climb over the sledge when you're in its path.
- **The clock is right.** Each action takes the minutes that NOTES.md gives, and a run takes none.

The proofs begin at a key that has been read, and end at the game's state. They say nothing of a call that panics. The game checks as it runs that a map has only known marks, one player, one bell and room for the sledge.

The claims take their words, such as solid, downhill and held, from src/terms.stet, which reads the marks on the map and doesn't call the game's rules. It shares only which cells the sledge's nose, bell and tail are on, and judges an errand by the game's own actions.

## What's only tested
`stet test --scripts` checks the rest, by examples and by random play.

- Each key asks for the right action, and U asks for a redo. Actions other than a heave are allowed when they should be, or refused for the right reason.
- An errand does its job. That covers which log, cell and steps it chooses, that it only waits for a cart that's going to leave, which trees are numbered, which action it warns about, and when and why it's refused. Errands are also compared with a slow model in random play, and f is tried there whenever the advice says to press it.
- Every step of a walk is shown within three seconds, and its warning can be answered once it's been drawn, and no sooner.
- The timer keeps ticking during a run, and a run ends. Between slopes that faced each other the sledge could rock for ever, and working out the warning would hang the game. No village has any.
- A warning is shown on the screen, and its forecast comes true. The arrows and the dots point the right way, U says when there's nothing to redo, and the side view's walls are where the sledge stops and look as they should.
- In 16 colors every wall, log, wedge and rope, and the `++`, shows its mark on a different color, both on the map and in the side view.
- A turned log steers the sledge, a log that's laid or freed lies at the right angle, and you step aside from the sledge in the expected direction.
- The carts move, wait, turn and knock logs aside when they should. Each move is proved to be one cell along a road.
- Undo goes all the way back. Undo and redo are also compared with a plain model in random play.
- The menu goes round at both ends, and keeps each village's best time.
- Every village can be finished within its par, with no warning. A scripted player finishes each one, and a script plays Foundry Green by hand, and Church Hill by errands, through the built program.
