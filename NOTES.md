# Notes

## Rules that must always hold
1. An ingredient's grams across the stages add up exactly to its total, on the screen and on the cards. Each card counts as often as it's mixed, and starter is kept back only once.
2. Flour inside a starter is counted once: it's either in my dough or kept back for tomorrow.
3. A figure that I've locked never moves, and a figure that I type is the one that I get.
4. I'm never asked to weigh a negative amount, or to keep back more starter than I mixed.
5. A change that's refused changes nothing, and names the locks that are in its way.
6. My saved recipe is never lost or damaged.
7. When I type any figure but an ingredient's grams or the wettest ingredient's percentage, no other wetness changes when flour and the wettest ingredient could have kept them all.
8. Unless I typed it, or pressed undo or redo, I'm told of each wetness, number of loaves, loaf weight and count of loads that changes. When I type any figure but an ingredient's grams, I'm also told of each other share and baker's percentage that moves by over a quarter.
9. My milk isn't cut to reach a figure that flour and water could have given. When I type a figure as in rule 7, and flour and the wettest ingredient can give it with every other wetness kept, every other ingredient with no flour keeps its percentage, unless a lock on its own grams holds it.
10. No card asks me to mix more than that stage's mixer holds.
11. Every load is the same dough: no line is 0.1 g or more from its share.
12. Each of a stage's loads is on exactly one card, in order.
13. A typed percentage, share or wetness never leaves under a third of my dough, when the whole of it would do as well.
14. Salt, yeast and the like are never piled into a stage to keep a wetness. But if my locks leave only them to give a figure that I type, it's accepted.

## Other rules
These words have one meaning each.
- The *dough* is the last stage. The *batch* is all that's weighed, including what's kept back.
- An *ingredient's grams* are its cells and its Total.
- A *flour* is anything with over three times as much flour as water. The *wettest* ingredient is the wettest that's weighed into the dough, and after that any that nothing else in the recipe is wetter than.
- Something is *beyond its recipe* if an early stage's bowl has more of it than it had, and more than it had for each gram of the stage's flour. A stage with no flour goes by its weight.
- Something is *piled in* if there's more of it than both the dough's percentage and its stage's recipe call for.

### What moves
This is what a change holds on to, most important first. Steps 3 to 5 only apply after typing a figure as in rule 7.

1. **The locks, the typed figure and the empty cells.** A change is refused only if they rule it out, or if its result is past one of the limits in README.md. Short of that, unlocked figures give way, down to 0 g if they must.
2. **No more in an early stage than its recipe** (rule 14). Nothing but flour and the wettest ingredient goes beyond its recipe to keep a wetness, even if its percentage would stay. The wetness changes instead, and a locked one is kept another way if there is one.
   - It may go beyond for its own percentage, if the dough has no unlocked cell to make that up, and the early wetnesses could be kept without it.
   - What the typed figure or the locks leave no way around stays, and the stage isn't swollen to dilute it.
3. **The percentages of what has no flour,** if flour and the wettest ingredient can give the figure (rule 9). With the dough's flour locked, a wetness of 20% has all of its milk and a quarter of the levain. No batch short of ten tonnes is too large to keep the milk for.
   - They *can give* it if they do so at the unrounded wetnesses, with each starter at the grams that it has, or else in all its proportions. What's kept back may help if it's unlocked, short of tripling the batch.
   - A lock on one of an ingredient's cells holds its percentage only if that cell alone is too much.
   - If they can't give it, step 8 may cut the milk, or even leave it out, so long as that keeps every wetness, piles nothing in and doesn't needlessly triple the batch. With the loaves locked, a 9000 g levain gives 75% with no milk. But after typing the dough's wetness, what has no flour keeps its percentage for as long as the dough has liquid of its own.
4. **Nothing piled in.** Nothing but flour and the wettest ingredient is piled in to keep a wetness, or to reach a typed one, unless the locks leave no other way to give the typed figure.
5. **Each wetness that wasn't typed,** whenever more or less of the unlocked flours and of the wettest ingredient can keep it (rule 7). If they can't keep them all, the dough's comes first, and the change still goes through. An early stage's changes for the dough's sake only when changing its share won't do. Where step 8 alone would change how a wetness reads, or pile something in, it bends as follows.
   - What gives way is the percentage of an ingredient whose grams are locked, or a stage's share. A stage that can keep its whole recipe does so, ahead of its share. The heaviest unlocked flour makes up for a locked one.
   - Other ingredients with no flour keep their percentages where the locks allow, even ahead of a stage's recipe. So with the loaves locked, a heavier soaker has the same seeds and more of the water.
   - A starter follows its stage's flour, unless that would cost a wetness. Then it keeps its grams, or else its percentage. A stage grows for the water or flour that its starter brings only if flour and the wettest ingredient can't give the typed figure.
   - A stage with no flour has no wetness to keep. It gets no flour needlessly, but gets what the typed figure calls for.
6. **No stage spoiled for what's kept back.** A stage isn't watered or otherwise spoiled just to change the mixture that's kept back, if another weight can give way. So with Water's Total locked, the levain isn't made much stiffer to leave a little more water for the dough. An answer that doesn't do that wins if it piles no more in, and either keeps more wetnesses or saves the batch from tripling.
7. **A third of the dough** (rule 13). If a typed percentage, share or wetness would leave less, the dough keeps its old weight if that does as well.
   - It *does as well* if no wetness, and no percentage of an ingredient with no flour, is further from what it was. No starter's percentage may rise further either, and step 2 still holds.
   - The same goes for an answer that makes the dough wetter where the locks call for a higher percentage of starter, if the old weight can also keep the dough's wetness. So when the flours' percentages call for more starter, it's weighed in.
8. **The other weights, or the other proportions.**
   - After typing an ingredient's grams, or changing the table's rows or stages, only what a lock forces moves. Ingredients whose percentage is locked give way first, then the dough's wettest ingredient, then the main flour, and last what's kept back.
   - After typing any other figure, or the grams of an ingredient whose percentage is locked, these stay if they can, most important first: each early stage's own recipe, its share of the dough, the dough's percentages from the lightest ingredient up, its wetness, its weight, and what's kept back.

### Cells and locks
- A locked figure can't be overtyped. It has to be unlocked first.
- An empty cell stays empty until it's typed in, and can't be locked. A cell that holds 0 g may be filled by the solver.
- Emptying what's kept back moves the other figures just as typing 0 g there does, and gives the same warnings.
- An ingredient, a stage or a cell can't be removed while one of its own figures is locked.
- A loaf keeps its weight and the count follows the dough, unless the count is locked or typed. So the count can be a fraction, and the card then says how much dough is left over. If the count only rounds up to whole loaves, it says how much is short.
- A refusal names one set of locks that rule the change out, each of which is needed for that. Unlocking one may bring another set to light. It also gives an amount that would be negative, unless the solver only found one in a recipe with almost no flour, or ten times the size.

### Mixers and loads
- What a mixer holds is empty, for no limit, or more than 0 g. Neither it nor the count of loads can be locked.
- The fewest loads that fit are found by sharing a stage out as follows. Its whole Weight counts, including earlier stages and what's kept back.
  - An early stage's loads are equal to within 0.1 g, heavier first.
  - The dough's whole loaves are shared as evenly as possible, larger first. Each load but the last weighs its loaves times the unrounded loaf weight, to the nearest 0.1 g. The last has the rest, and may have no loaves. A count that would leave it negative is passed over.
- Each line of a stage's card is shared in proportion to the loads' weights, and may be rounded either way. A line's parts add up exactly to the line, and a load's lines to its weight.
- Only a stage's last card says to combine the loads, what to keep back and pass on, or what's left over or short. That's the whole dough's figure.
- A *run* is two or more of a stage's loads in a row with the same weight and loaves. A last load that tells of dough left over or short is in none.
  - A run has one card, which gives its first and last load, how often to mix it, and the lines of one load. An early stage's ends "Set each load aside.", unless it has the stage's last load.
  - The lines of a load that's in no run aren't rounded another way to suit a run.
  - A run's card may not be out by any amount. If no rounding of the runs' lines lets one card add up, the run is split. As many of a stage's runs stay whole as can. A split run's neighboring loads whose lines are the same still share a card, and its cards differ by 0.1 g at most in any line. They aren't always the fewest possible.
- A change is rebalanced as if there were no mixers. It's then refused, with no lock named, if the loaf weight as shown is above what the dough's mixer holds, or else if a stage takes over 50 loads. The first such stage is named. A file that breaks either limit is damaged.
- The key f types, for Loaves, the most whole loaves that fit in the dough's present Loads, at the present loaf weight. The last load takes up the others' rounding, so it may be a loaf short of them. If the locks then change the loaf weight, the loads follow that.

### Messages
- The message of rule 8 gives each figure before and after, in this order: the wetnesses, the loaves, the loaf weight, the counts of loads, the shares of flour and the baker's percentages. Stages and ingredients are in the table's order.
- A share or percentage is told of if it moved by more than a quarter of what it read, so any rise from 0% counts. One that isn't shown before or after is left out. Pressing f, emptying what's kept back and typing in the Flour and Water columns all count as typing a figure here.
- A stage that was just added or removed is left out. The wetness of a stage with no flour is given as "none".

### Numbers
- A lock holds a figure to the digits that are shown. A locked cell, total or stage weight allows whatever adds up with it as it's shown, short of tripling the batch. Any other lock is held at its unrounded value, so it can refuse a change that would only have moved its hidden digits.
- Typing what a figure already reads changes nothing, even if it was rounded to that.
- A rounded weight is within 0.1 g of its unrounded value, unless it makes up a locked total.
- Starter that's kept back is in each ingredient's total, and in no percentage of the dough.
- A percentage of less than 0.1 g of flour isn't shown.
- No figure is cut short by the screen's edge without an ellipsis.
- A change whose rebalanced batch would be past ten tonnes is refused, with no lock named, unless other proportions give it in under a tonne. That doesn't save an order for more than a tonne of loaves.

### Stages and names
- The last stage is the dough, and can't be removed. Every other stage goes into one later stage, and any of them may have some kept back.
- Enter on a stage's Goes into tries the next later stage. Pressed again with no other key between, it tries the one after that, even if the last was refused. Each is worked out from the recipe as it was before the first press, so going all the way round gives that back. The message tells what differs from the screen just before, and each accepted stop is a step to undo.
- Removing a stage removes its weights, and the stages that went into it go where it went.
- A new ingredient's flour and water are guessed from how its name ends, and are 0% if it isn't known. If the name has the whole word dry, dried, powdered or dehydrated, in any case, it has no water, and is 100% flour if it would have had any. Punctuation ends a word, so "Freeze-dried milk" is dry.
- On the line where a figure is typed, long names are shortened with an ellipsis, to leave room for the longest number.
- A name can't be given to two ingredients or to two stages.

### Files
- A new file is first written at the first change. Undo goes back only to the start of a session.
- A damaged file is refused and left alone, and a file that another program has changed isn't overwritten.
- After a failed save, the screen says so and the next change tries again. If it still fails at the end, the recipe is printed, and the exit code is 1.
