# Notes

## Open questions
- **Is a wedge or rope on level ground a "last restraint"?** Decided no: it holds nothing back, so it comes away without a warning.
- **Who decides when the founder levers?** Decided that the player calls each heave, and that the village waits between keys.
- **How many rollers are "enough"?** Decided two in a lane, and more on soft ground.

## Rules that must always hold
1. For every two cells that the sledge advances, the rollers beneath it advance exactly one.
2. The sledge never moves without enough rollers under it.
3. On a slope the sledge runs downhill unless it's held, and a held sledge stays put.
4. I'm always warned before I release the last restraint, and saying no changes nothing.
5. No log, wedge or rope is ever lost or made.
6. The sledge, the carts and I never pass through a wall or each other.
7. Every village can be finished within its par.
