# Bringing Home the Bell

A terminal game. The new church bell weighs far too much to lift, so the founder levers its sledge along on loose logs, and you carry each freed log round to the front. There are six villages, with corners, hills, mud and carts.

    stet build
    tmp/main

It needs a terminal of at least 80 by 24, and looks best in 256 colors, though 16 will do. Nothing is saved when you quit.

| Key | What it does |
|-|-|
| f | Fetch the nearest spare log, and lay it on the first bare dot or jack up a sledge that's aground |
| c | Chock the sledge with a wedge just downhill, or pull the one that's there |
| t, then a digit | Number the trees within a rope's reach, then go and tie or untie at one |
| Arrows, or h j k l | Walk |
| Space | Lift the log at your feet, or lay the one that you're carrying |
| z, x | Turn the log at your feet, to steer the sledge left or right |
| w | Set or pull a wedge |
| r | Tie or untie a rope, beside a tree |
| Enter, b | Have the founder heave forward, or back |
| y, n | Answer a warning |
| . | Wait a minute |
| u, U | Undo, or redo what you undid |
| R | Start the village over |
| ? | Show the rules |
| q | Go to the menu, and from there quit |

Get the bell `▟▙` onto the `++` under the tower. The dots show where the sledge will go, and the picture below the map shows its rollers. To begin, open Foundry Green and press Enter three times. Then press f to fetch a log, and heave again.

f, c and t send you on errands. Each walks you through the job by the quickest way, and takes the minutes that it would by hand. It waits for a cart that will leave within ten minutes, and goes round any other. It only turns aside once it meets such a cart, so going by hand can be quicker. You needn't watch, since any key finishes the walk. An errand that can't be finished is refused, one that would let the sledge go stops to warn you, and u takes back a whole one. `@●` is you with a log in your hands.

If you press u once too often, U puts back what it took away, until you do something new. If you were warned about that action, it gives you the same warning first.

## What's proved
These hold on any map. The claims take their words, such as solid, downhill and held, from src/terms.stet, which reads the marks on the plan and doesn't call the game's rules. It shares only which cells of the track are the nose, the bell and the tail, and judges an errand by the game's own ordinary actions. Undo, redo and starting over put back a whole haul, so what's said here of moves and actions isn't about them.

- **Rollers.** A heave or a run moves the sledge a cell at a time, forward or back, and each roller that stays beneath it half a cell. So they go one for its two. Nothing else moves either, though jacking up adds a roller.
- **Enough of them.** The sledge never moves on fewer than 2 rollers, or 3 with the bell over grass, or 4 over mud.
- **Heaves.** Unless the sledge is running or the haul is over, the founder heaves exactly when the way is clear, every rope would still reach, and there are enough rollers before and after. His reason for refusing is true, and he only asks for a log if one would be enough. A refusal is dropped as soon as the haul changes.
- **Slopes.** With enough rollers and nothing holding it, each beat of a run takes the sledge one cell the way that the slope pulls, or cracks the bell on a cart. It also cracks if it would have run on but for a wall. Only a wall, a wedge, an end-on log or a rope holds it, and then it stays. The bell never runs uphill, or away from a tree that it's tied to.
- **The warning.** Apart from undo, no key sets the sledge running, leaves it newly unheld on a slope or cracks the bell, except y in answer to a warning. An action's warning only comes when the sledge would be unheld. The game makes sure by trying each action on a copy.
  - Redo warns just when the action that it puts back had a warning, and gives the same forecast, however much of the run you watched.
  - Undo never warns. It can go back to a sledge that was aground and unheld, or to a bell that was cracked before you started over, but never to a sledge that was running.
- **Answering it.** Only y accepts a warning, and n, q and Esc leave the haul as it was. No other key answers it, and nor does a timer, or a key that's pressed during an errand's walk or while the help is showing.
- **Errands.** An errand leaves the haul exactly as a series of ordinary actions would, minutes included, and takes at most 300 minutes. It never moves the sledge, sets it running or takes away its last hold. None starts during a run or once the haul is over. A refused errand changes nothing, and one undo takes back a whole one. Watching the walk changes nothing in the game, and the next key does the same however much of it you've watched, until a warning has been shown.
- **Redo.** Redo puts back exactly what the last undo took away, minutes and carts included, once you've said yes to any warning. That holds however many undos came before, and undo takes back a redo just as exactly. Any other key that changes the haul or leaves something to undo forgets all that's waiting to be put back, and one that does neither forgets nothing. No key changes a village other than the chosen one, and redo never brings in another village's map.
- **Nothing is lost.** No action or run loses or makes a log. A wedge or a rope comes or goes only by its own action, where the player stands, and no more are in use than the village has. A refused action changes nothing.
- **Nothing passes through anything.** The sledge, carts, logs and wedges never share a cell with each other or with a house, the church, a hedge, water or a tree. The player shares one only with a log or a wedge. No part of the sledge goes between two walls or carts that touch at a corner. The player moves a cell north, south, east or west, or climbs over the sledge when in its path.
- **The clock.** Each action takes the minutes that NOTES.md gives, and a run takes none.

The proofs begin at a key that has been read, and end at the game's state. They say nothing of a call that panics. That a plan has only known marks, one player, one bell and room for the sledge is checked at run time.

## What's only tested
- Which action each key asks for, including that U asks for a redo, and that actions other than a heave are allowed when they should be, or refused for the right reason.
- That an errand does its job: which log, cell and steps it chooses, that it only waits for a cart that's going to leave, which trees are numbered, which action it warns about, and when and why it's refused. Errands are also compared with a slow model in random play, and f is tried there whenever the advice says to press it.
- That every step of a walk is shown within three seconds, and that its warning can be answered once it's been drawn, and no sooner.
- That the timer keeps beating during a run, and that a run ends. Between slopes that faced each other it could rock for ever, and working out the warning would hang the game. No village has any.
- The screen: that a warning is shown, that its forecast comes true, that the arrows and the dots point the right way, that U says when there's nothing to redo, and that the side view's walls are where the sledge stops and look as they should.
- That in 16 colors every wall, log, wedge and rope, and the `++`, shows its mark on a different color.
- Steering, the angle of a log that's laid or freed, and which side the player steps to.
- When the carts move, wait and turn, and where they knock a log. Each move is proved to be one cell along a road.
- That undo goes all the way back, which is checked in random play. Undo and redo are also compared with a plain model there.
- That every village can be finished within its par, with no warning. A scripted hand plays each one, and a script plays the first by hand, and Church Hill by errands, through the built program.
