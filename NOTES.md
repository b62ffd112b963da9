# Notes

## Open questions
- **Is a wedge or rope on level ground a "last restraint"?** Decided no: it holds nothing back, so it comes away without a warning.
- **Who decides when the founder levers?** Decided that the player calls each heave, and that the village waits between keys.
- **How many rollers are "enough"?** Decided two in a lane, and more on soft ground.
- **May the sledge squeeze between a cart and a wall, or two carts, that touch at a corner?** Decided no, since the player can't. A heave is refused until the cart has gone, and a runaway cracks the bell, even if the nose is already through. Carters could hold back from such a gap instead.
- **Going back round a bend, which way is "end on"?** Decided that it's along the tail, though the step back may be half a corner off that line. So the sledge can back over a log that points straight along that step, and be stopped by one at a slant to it. It could go by the step instead.
- **Should undo warn when it takes away the last hold of a sledge that's aground?** Decided no, since the sledge can't move, and jacking it up does warn. It could ask for a y instead.

## Rules that must always hold
1. For every two cells that the sledge advances, the rollers beneath it advance exactly one.
2. The sledge never moves without enough rollers under it.
3. On a slope the sledge runs downhill unless it's held, and a held sledge stays put.
4. I'm always warned before I release the last restraint, except by undo while it's aground, and saying no changes nothing.
5. No log, wedge or rope is ever lost or made.
6. The sledge, the carts and I never pass through a wall or each other. Houses, the church, hedges, water and trees are all walls, and so are two of them that touch at a corner.
7. Every village can be finished within its par.

## Other rules
- A step takes a minute, or two into mud. A heave takes two, jacking up fifteen, and anything else one. A refused action and a runaway take none.
- A log that's jacked under the sledge goes in the free place that's nearest the nose.
- The founder refuses a heave that would leave too few rollers, so only a runaway can ground the sledge. He asks for a log if one would be enough, and otherwise says to back off and take on more.
- Only the ground under the bell counts, for slopes, for the rollers needed and for getting home. The pull goes along the line from the bell to the nose, so a sledge that points straight across a slope isn't pulled.
- A runaway has no momentum. It stops on the level, at a wedge or an end-on log, when a rope takes hold or when it's short of rollers. Reaching a cart or anything solid while still on the slope cracks the bell.
- The sledge can go at a slant round a single corner.
- A wall or an end-on log that the sledge already rests against holds it, as a wedge does. A cart doesn't.
- The warning also comes before heaving onto a slope unheld or past the tree that holds it, and before jacking up an unheld sledge. It takes only y, or n, q or Esc for no.
- A wedge doesn't follow the sledge, so a climb needs a rope. A descent can be made by letting it run onto a wedge.
- A rope passes over anything between the bell and its tree. It holds only if the next cell would take the bell further from that tree.
- A log is laid square to the dots, or anywhere else square to the nose, even behind the sledge. A cell holds one log or one wedge, and the player can walk over either but not over the sledge.
- A player in the sledge's path steps aside, or climbs over it if there's no room.
- Heaving back retraces the track, as far as the start.
- A cart goes a cell a minute. It turns at the end of its road, or after waiting three minutes. A log that it knocks aside is turned too.
- Each village keeps its haul and its best time until the program ends. Undo gives the minutes back. It never sets the sledge running.
- A runaway goes on behind the help and the menu, but waits while another village is chosen.
- In a window under 80 by 24 the game stands still, since a warning could be out of sight.
