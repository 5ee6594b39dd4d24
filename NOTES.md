# Notes

## Open questions about the spec
- **May an early stage's own recipe change to keep the dough's wetness?** Sizing has to keep the wetness whenever flour and water can, so it may, as a last resort. With Water in Final dough locked, 13 loaves take a levain at 128% wetness.
- **Does a stage's recipe outrank the percentage of something that's only in that stage?** When sizing would lose the wetness, it doesn't. So with the loaves locked, a heavier soaker has the same seeds and more of the water.
- **Should sizing keep an answer that holds the wetness by dropping the milk?** Changes that already kept the wetness were to stay as they were, so it does. With the loaves locked, a 9000 g levain still gives 75% with no milk.

## Rules that must always hold
1. An ingredient's grams across the stages add up exactly to its total, on the screen and on the cards.
2. Flour inside a starter is counted once: it's either in my dough or kept back for tomorrow.
3. A figure that I've locked never moves, and a figure that I type is the one that I get.
4. I'm never asked to weigh a negative amount, or to keep back more starter than I mixed.
5. A change that's refused changes nothing, and names the locks that are in its way.
6. My saved recipe is never lost or damaged.
7. Sizing a batch never changes the dough's wetness when flour and the wettest ingredient could have kept it, and never changes it without telling me.

## Other rules
### What moves
- After typing an ingredient's grams, or changing the table's rows or stages, only what a lock forces moves. Ingredients whose percentage is locked give way first, then the dough's wettest ingredient, then the main flour, and last what's kept back.
- After typing any other figure, or the grams of an ingredient whose percentage is locked, these stay if they can, most important first: each early stage's own recipe, its share of the dough, the dough's percentages from the lightest ingredient up, its wetness, the size of the batch, and what's kept back.
- Typing Loaves, Loaf weight or a stage's Weight *sizes* the batch. If the order above would change how the dough's wetness reads, this holds instead:
  - The dough keeps its wetness whenever more or less of the unlocked flours and of its wettest ingredient can keep it. If they can't, the change still goes through, and the message gives the wetness before and after. That of a dough with no flour is given as "none".
  - What gives way is the percentage of an ingredient whose grams are locked, or the share of a stage whose grams are locked or typed. The heaviest unlocked flour makes up for a locked one.
  - Other ingredients with no flour in them keep their percentages where the locks allow, and a starter follows its stage. None of them is piled in to save the wetness.
  - A flour is anything with over three times as much flour as water. The wettest ingredient is the wettest that's weighed into the last stage, and after that any that nothing else in the recipe is wetter than.
- A locked figure can't be overtyped. It has to be unlocked first.
- A change is refused only if the locks or the empty cells rule it out. Short of that, unlocked figures give way, down to 0 g if they must.
- An empty cell stays empty until it's typed in, and can't be locked. A cell that holds 0 g may be filled by the solver.
- A loaf keeps its weight and the count follows the dough, unless the count is locked or typed. So the count can be a fraction, and the card then says how much dough is left over.
- A refusal names one set of conflicting locks. Unlocking one may bring another set to light.
- An ingredient, a stage or a cell can't be removed while one of its own figures is locked.

### Numbers
- Weights are shown and typed to 0.1 g, baker's percentages and loaves to two places, and wetness and shares to one. A lock holds a figure to the digits that are shown.
- Percentages, All flour and All water come from unrounded weights, so they can differ in the last digit from what the rounded weights would give.
- A rounded weight is within 0.1 g of its unrounded value, unless it makes up a locked total.
- Starter that's kept back is in each ingredient's total, and in no percentage of the dough.
- A percentage of less than 0.1 g of flour isn't shown.
- A batch weighs at most ten tonnes, which keeps the arithmetic accurate. A change whose rebalanced recipe would weigh more is refused. A loaf weighs at least 0.1 g.

### Stages and names
- The last stage is the dough, and can't be removed. Every other stage goes into one later stage, and any of them may have some kept back.
- Removing a stage removes its weights, and the stages that went into it go where it went.
- A new ingredient's flour and water are guessed from how its name ends, and are 0% if it isn't known.
- A name can't be given to two ingredients or to two stages.

### Files
- A new file is first written at the first change. Undo goes back only to the start of a session.
- A damaged file is refused and left alone, and a file that another program has changed isn't overwritten.
- After a failed save, the screen says so and the next change tries again. If it still fails at the end, the recipe is printed, and the exit code is 1.
