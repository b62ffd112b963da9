# Notes

## Open questions
None.

## Rules that must always hold
1. For every two cells that the sledge advances, the rollers beneath it advance exactly one.
2. The sledge never moves without enough rollers under it.
3. On a slope the sledge runs downhill unless it's held, and a held sledge stays put.
4. No action, errand or redo releases the last restraint or lets the sledge run without first warning me. The warning comes true, saying no changes nothing, and no key answers an errand's warning before it's been shown. Only undo can take the last restraint away unwarned, and only from a sledge that's aground.
5. No log, wedge or rope is ever lost or made.
6. The sledge, the carts and I never pass through a wall or each other. Houses, the church, hedges, water and trees are all walls, and so are two of them that touch at a corner.
7. Every village can be finished within its par.
8. No village has slopes that face each other.
9. An errand leaves the haul exactly as some sequence of ordinary actions would, minutes included, and never moves the sledge. A refused errand changes nothing, and how fast I type never changes what an errand does.
10. No errand waits for a cart that isn't going to leave.
11. U puts back exactly what undo took away, minutes included. It never puts back anything from another village, or anything that I undid before doing something new.

## Other rules

### Time
- The player calls each heave, and the village waits between keys.
- A step takes a minute, or two into mud. A heave takes two, jacking up fifteen, and anything else one. A refused action and a runaway take none, and undo gives the minutes back.
- A cart goes a cell a minute. It turns at the end of its road, or after waiting three minutes. A log that it knocks aside is turned too.

### The sledge and its logs
- Only the ground under the bell counts, for slopes, for the rollers needed and for getting home. The pull goes along the line from the bell to the nose, so a sledge that points straight across a slope isn't pulled.
- When the founder refuses a heave for lack of rollers, and one log wouldn't be enough, he says to back off and take on more.
- A log that's jacked under the sledge goes in the free place that's nearest the nose.
- A log is laid square to the dots, or anywhere else square to the nose, even behind the sledge.
- A player in the sledge's path steps aside, and only climbs over it if there's no room.
- Heaving back retraces the track, as far as the start. Round a bend, "end on" is then along the tail, though the step back may be half a corner off that line.
- The sledge can go at a slant round a single corner. Where a cart closes the gap, a heave is refused until the cart has gone, and a runaway cracks the bell, even if the nose is already through.

### Slopes and warnings
- A runaway has no momentum. It stops on the level, at a wedge or an end-on log, when a rope takes hold or when it's short of rollers.
- A wedge doesn't follow the sledge, so a climb needs a rope. A descent can be made by letting it run onto a wedge.
- A rope passes over anything between the bell and its tree.
- The warning also comes before heaving onto a slope unheld or past the tree that holds it, and before jacking up an unheld sledge. On level ground a wedge or a rope is no restraint, so it comes away without one.
- An ordinary action's warning takes a y that's typed ahead, and so does U's. An errand's has to be drawn first, so neither the key that cuts the walk short nor any that arrive with it can answer.

### Undo and redo
- U puts back an action, a whole errand or a start over, with no walk to watch. A run that was undone part way goes on from where it was.
- Even R at the very start, or the same action done again by hand, is something new, and forgets what U could have put back. The y that answers U's own warning is part of the U, and forgets nothing.
- With nothing to put back, U says "There's nothing to redo.", even during a run or once the haul is over.
- A start over during a run takes the place of the action that let the sledge go, so u and U go between the start and the haul before that action, with no warning.

### Errands
- f lifts the nearest spare log, unless one is being carried. If the sledge is aground, it jacks just that one log under it, from the nearest cell beside it.
- A log is spare unless it's on the dots or holds the sledge. It holds if it lies end on just downhill, even when a rope holds too. While the sledge is aground and no other log is spare, those on the dots are spare too, but never one that holds it.
- To set a wedge, c first pulls the nearest if none is spare, and lifts any log in the way. That log stays in the player's hands.
- t numbers the trees in reading order, from 1 to 9. No village has more in reach at once. A tree's digit goes to the nearest of its eight neighbors where r would take that tree and no other. Any other key only cancels, even ?, q or U.
- Nearest means fewest minutes' walk, mud included, ignoring carts. Ties go to the northmost, then the westmost. Between equally quick steps the order is north, east, south, west. All of it is chosen afresh before each action.
- If a cart is in the next cell, the player waits a minute, but only if that cell would come free within ten minutes of waiting there. It doesn't count if the sledge would start to run before then.
- Otherwise that one step, from the player's cell into that one, is ruled out for the rest of the errand, and nearest and quickest are chosen without it. If such steps are all that's in the way, the errand is refused: "A cart is shut in, and there's no way round it."
- A refused errand gives the first reason that it meets: no spare log, bare dot, pull, wedge, rope, tree in reach or way there, a cart shut in, hands too full to lift a log, or too many minutes needed. An action that it stops to warn about doesn't count toward those.
- An errand ends just before an action that needs a warning. y does that action alone, and is undone separately. n leaves the player there.

### The screen and the keys
- Each village keeps its haul, its redo and its best time until the program ends.
- A runaway goes on behind the help and the menu, but waits while another village is chosen.
- In a window that's too small the game stands still, since a warning could be out of sight.
- On the map a carried log hides what's underfoot, so the status shows that instead.
- The side view gives the church, hedges, water and trees the shapes and colors that they have on the map. The map's edge is a hedge there, and a gap between two corners is a house's red wall.
- In 16 colors, bold or bright isn't enough to set a mark apart from its background, and lanes don't share the houses' background.
- Esc is never joined to a quick key after it, so Alt and a letter count as Esc and then that letter. Keys with Ctrl aren't the game's, and neither finish a walk nor cancel t.
