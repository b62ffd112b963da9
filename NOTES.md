# Notes

## Open questions
None.

## Rules that must always hold
1. For every two cells that the sledge advances, the rollers beneath it advance exactly one.
2. The sledge never moves without enough rollers under it.
3. On a slope the sledge runs downhill unless it's held, and a held sledge stays put.
4. I'm always warned before I release the last restraint, except by undo while it's aground, and saying no changes nothing.
5. No log, wedge or rope is ever lost or made.
6. The sledge, the carts and I never pass through a wall or each other. Houses, the church, hedges, water and trees are all walls, and so are two of them that touch at a corner.
7. Every village can be finished within its par.
8. No village has slopes that face each other.
9. An errand leaves the haul exactly as some sequence of ordinary actions would, minutes included, and never moves the sledge.
10. No errand releases the last restraint unwarned, and no key answers an errand's warning before it's been shown.
11. A refused errand changes nothing, and how fast I type never changes what an errand does.
12. What U puts back is exactly what undo took away, minutes included.
13. U never puts back anything from another village, or anything that I undid before doing something new.
14. No key, U included, lets the sledge run without first warning me, and the warning comes true.
15. No errand waits for a cart that isn't going to leave.

## Other rules
- The player calls each heave, and the village waits between keys.
- Enough rollers means two in a lane, and more on soft ground.
- A wedge or a rope on level ground is no restraint, so it comes away without a warning.
- The sledge can't squeeze between a cart and a wall, or two carts, that touch at a corner. A heave is refused until the cart has gone, and a runaway cracks the bell, even if the nose is already through.
- Going back round a bend, "end on" is along the tail, though the step back may be half a corner off that line.
- Undo doesn't warn when it takes the last hold from a sledge that's aground. Jacking it up does.
- A step takes a minute, or two into mud. A heave takes two, jacking up fifteen, and anything else one. A refused action and a runaway take none.
- A log that's jacked under the sledge goes in the free place that's nearest the nose.
- The founder refuses a heave that would leave too few rollers, so only a runaway can ground the sledge. He asks for a log if one would be enough, and otherwise says to back off and take on more.
- Only the ground under the bell counts, for slopes, for the rollers needed and for getting home. The pull goes along the line from the bell to the nose, so a sledge that points straight across a slope isn't pulled.
- A runaway has no momentum. It stops on the level, at a wedge or an end-on log, when a rope takes hold or when it's short of rollers. Reaching a cart or anything solid while still on the slope cracks the bell.
- The sledge can go at a slant round a single corner.
- A wall or an end-on log that the sledge already rests against holds it, as a wedge does. A cart doesn't.
- The warning also comes before heaving onto a slope unheld or past the tree that holds it, and before jacking up an unheld sledge. It takes only y, or n, q or Esc for no.
- A wedge doesn't follow the sledge, so a climb needs a rope. A descent can be made by letting it run onto a wedge.
- A rope passes over anything between the bell and its tree. It holds only if the next cell would take the bell further from that tree.
- A log is laid square to the dots, or anywhere else square to the nose, even behind the sledge. A cell holds one log or one wedge, and the player can walk over either but not over the sledge.
- A player in the sledge's path steps aside, or climbs over it if there's no room.
- Heaving back retraces the track, as far as the start.
- A cart goes a cell a minute. It turns at the end of its road, or after waiting three minutes. A log that it knocks aside is turned too.
- Each village keeps its haul and its best time until the program ends. Undo gives the minutes back. It never sets the sledge running.
- A runaway goes on behind the help and the menu, but waits while another village is chosen.
- In a window under 80 by 24 the game stands still, since a warning could be out of sight.
- On the map a carried log hides what's underfoot, so the status shows that instead.
- The side view gives the church, hedges, water and trees the shapes and colors that they have on the map. The map's edge is a hedge there, and a gap between two corners is a house's red wall.
- In 16 colors every wall, log, wedge and rope, and the ++, shows its mark on a different color, on the map and in the side view. Bold or bright doesn't count as different. Lanes don't share the houses' background.

### Redo
- U puts back the last action, whole errand or start over that undo took back, with no walk to watch. After several undos the latest comes first, and u takes back a U.
- Anything new that u could take back forgets all that's waiting, even R at the very start, or the same action done again by hand. A refusal, a warning that's declined, the help and the menu forget nothing.
- Each village keeps its own redo until the program ends.
- With nothing to put back, U says "There's nothing to redo.", even during a run or once the haul is over.
- U warns before it puts back an action that had a warning, however its run ended, and at no other time. It gives that same warning, however much of the run was watched.
- A start over during a run takes the place of the action that let the sledge go, so u and U go between the start and the haul before that action, with no warning.
- U's warning is answered like an ordinary action's. Its y is part of the U, so it forgets nothing. A run that was undone part way goes on from where it was.

### Errands
- f lifts the nearest spare log, unless one is being carried, and lays it on the first dot without a log. If the sledge is aground, it jacks that one log under it instead, from the nearest cell beside it.
- A log is spare unless it's on the dots or holds the sledge. It holds if it lies end on just downhill, even when a rope holds too. While the sledge is aground and no other log is spare, those on the dots are spare too, but never one that holds it.
- c goes to the cell just downhill of the sledge, and pulls the wedge that's there. Otherwise it sets one, first pulling the nearest if none is spare, and lifting any log in the way. That log stays in the player's hands.
- t numbers the trees within a rope's reach of the bell, in reading order, from 1 to 9. No village has more in reach at once. A tree's digit goes to the nearest of its eight neighbors where r would take that tree and no other, to tie or untie. Any other key only cancels, even ?, q or U.
- Nearest means fewest minutes' walk, mud included, ignoring carts. Ties go to the northmost, then the westmost. Between equally quick steps the order is north, east, south, west. All of it is chosen afresh before each action.
- If a cart is in the next cell, the player waits a minute, but only if that cell would come free within ten minutes of waiting there. It doesn't count if the sledge would start to run before then.
- Otherwise that one step, from the player's cell into that one, is ruled out for the rest of the errand, and nearest and quickest are chosen without it. If such steps are all that's in the way, the errand is refused: "A cart is shut in, and there's no way round it."
- An errand that can't be finished is refused whole, with the first reason that it meets: no spare log, bare dot, pull, wedge, rope, tree in reach or way there, a cart shut in, hands too full to lift a log, or over 300 minutes needed. An action that it stops to warn about doesn't count toward those. None starts during a run, or once the haul is over.
- An errand ends just before an action that needs a warning. y does that action alone, and n leaves the player there. One u takes back a whole errand, and a y is undone separately.
- An errand's warning has been shown once it's been drawn, so neither the key that cuts the walk short nor any that arrive with it can answer. An ordinary action's warning takes a y that's typed ahead.
- The walk is shown step by step, within three seconds. A key finishes it at once, and then acts as usual.
- Esc is never joined to a quick key after it, so Alt and a letter count as Esc and then that letter. Keys with Ctrl aren't the game's, and neither finish a walk nor cancel t.
