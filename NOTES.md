# Notes

## Open questions about the spec
- **May a locked figure be overtyped?** The spec says that locked figures never move, so it may not. The baker unlocks it first.
- **What moves, when several unlocked figures could?** The spec doesn't say. Typing a weight leaves the other weights alone, and typing anything else leaves the proportions alone.
- **Does starter that's kept back count toward the dough?** It's weighed, so it's in each ingredient's total. It isn't baked, so its flour and water are in no percentage of the dough.

## Rules that must always hold
1. An ingredient's grams across the stages add up exactly to its total, on the screen and on the cards.
2. Flour inside a starter is counted once: it's either in my dough or kept back for tomorrow.
3. A figure that I've locked never moves, and a figure that I type is the one that I get.
4. I'm never asked to weigh a negative amount, or to keep back more starter than I mixed.
5. A change that's refused changes nothing, and names the locks that are in its way.
6. My saved recipe is never lost or damaged.
