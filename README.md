# Bringing Home the Bell

A terminal game. The new church bell weighs far too much to lift, so the founder levers its sledge along on loose logs, and you carry each freed log round to the front. There are six villages, with corners, hills, mud and carts.

    stet build
    tmp/main

It needs a terminal of at least 80 by 24, and looks best in 256 colors. Nothing is saved when you quit.

| Key | What it does |
|-|-|
| Arrows, or h j k l | Walk |
| Space | Lift the log at your feet, or lay the one that you're carrying |
| z, x | Turn the log at your feet, to steer the sledge left or right |
| w | Set or pull a wedge |
| r | Tie or untie a rope, beside a tree |
| Enter, b | Have the founder heave forward, or back |
| y, n | Answer a warning |
| . | Wait a minute |
| u, R | Undo, or start the village over |
| ? | Show the rules |
| q | Go to the menu, and from there quit |

Get the bell `▟▙` onto the `++` under the tower. The dots show where the sledge will go, and the picture below the map shows its rollers. To begin, open Foundry Green and press Enter three times. Then fetch a log, lay it on the first dot, and heave again.

## What's proved
- While the sledge goes two cells forward or back, each roller that stays beneath it goes exactly one.
- The sledge never moves on fewer rollers than the ground under the bell needs, and never on fewer than two.
- On a slope and with enough rollers, each beat of a run takes the sledge one cell downhill, or cracks the bell on a cart, unless it's held. If it's held, it stays. It never runs onto a wedge, into a wall, or away from a tree that it's tied to.
- No action sets the sledge running, or takes away its last hold on a slope, without a yes. The game makes sure by trying each action on a copy. A warning only comes when the sledge would be unheld, and saying no changes nothing.
- No action or run loses or makes a log, and no more wedges or ropes are in use than the village has. A refused action changes nothing.

## What's only tested
- Reading the map, which way a slope pulls, and that nothing else counts as holding the sledge.
- Steering, where a freed log lands, the rope's reach, the carts, and what a warning forecasts.
- That nothing overlaps, and that undo goes all the way back. Both are checked in random play.
- That every village can be finished within its par, with no warning. A scripted hand plays each one.
- The keys, the screen, and the timer that beats out a run. A script plays the first village through the built program.
