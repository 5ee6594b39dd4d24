# The Baker's Formula Table

This is a dough table for a baker's terminal. It counts the flour and water that are hidden in starters, milk and eggs. You lock the figures that matter and type over another, and it works out the remaining weights, including the starter that's kept back for tomorrow. Then it prints a weighing card for each stage.

## From a new file to the cards
Build the program, and open a file that doesn't exist yet.

    stet build
    tmp/main bread.json

A new file starts as this sourdough. Weights are in grams, and `*` marks a lock.

```
 Milk sourdough
                 Flour  Water   Levain  Final dough   Total  Baker's %
 Bread flour      100%      ·    600.0       4600.0  5200.0     85.49%
 Whole wheat      100%      ·    150.0        650.0   800.0     13.04%
 Water               ·   100%    750.0       2730.0  3480.0     56.53%
 Starter           50%    50%    200.0            ·   200.0      2.94%
 Milk                ·    87%        ·       1000.0  1000.0     16.67%
 Egg                 ·    75%        ·        200.0   200.0      3.33%
 Salt                ·      ·        ·        120.0   120.0      2.00%*
 ─────────────────────────────────────────────────────────────────────
 Earlier stages                      ·       1500.0
 Weight                         1700.0      10800.0
 Kept back                       200.0*
 Goes into                       dough
 All flour                       850.0       6000.0
 All water                       850.0       4500.0
 Wetness                        100.0%        75.0%
 Share of flour                  12.5%
 Loaves                                          12
 Loaf weight                                  900.0*
 Mixer holds                         ·            ·
```

To make 24 loaves of a wetter dough:
1. Press `n` to go to Loaves, type `24`, and press Enter. The dough doubles.
2. Press Space to lock the loaves.
3. Press `w` to go to the dough's wetness, type `80`, and press Enter.
4. Press `p` to quit and print these cards.

```
==================================================
Milk sourdough: Levain (stage 1 of 2)
==================================================
                                Weigh  Scale reads
[ ] Bread flour              1100.8 g     1100.8 g
[ ] Whole wheat               275.2 g     1376.0 g
[ ] Water                    1376.0 g     2752.0 g
[ ] Starter                   366.9 g     3118.9 g
--------------------------------------------------
Mixes to 3118.9 g, at 100% wetness.
Keep back 200.0 g for tomorrow.
Put 2918.9 g into Final dough.

==================================================
Milk sourdough: Final dough (stage 2 of 2)
==================================================
                                Weigh  Scale reads
[ ] Levain (mixed)           2918.9 g     2918.9 g
[ ] Bread flour              8951.4 g    11870.3 g
[ ] Whole wheat              1264.9 g    13135.2 g
[ ] Water                    5896.2 g    19031.4 g
[ ] Milk                     1945.9 g    20977.3 g
[ ] Egg                       389.2 g    21366.5 g
[ ] Salt                      233.5 g    21600.0 g
--------------------------------------------------
Mixes to 21600.0 g, at 80% wetness.
Divide into 24 loaves of 900.0 g.
```

Every change is saved at once, so `tmp/main bread.json --cards` prints the same cards again, to pipe to a printer. To start a recipe with no ingredients, run `tmp/main rye.json --blank`.

## Using the table
| Key | What it does |
|-|-|
| Arrows, or h j k l | Move. w goes to the dough's wetness, and n to the number of loaves |
| 0 to 9 | Overtype a figure. Enter rebalances, and Esc cancels |
| Space | Lock or unlock a figure |
| Enter | Rename an ingredient or a stage, or pick where a stage goes. Press it again for the next stage |
| a, s | Add an ingredient, or a stage |
| x, Delete | Empty a cell, or remove an ingredient or a stage |
| f | Type the most whole loaves that fit in the dough's present loads |
| t | Change the title |
| u, r | Undo, redo |
| c, p | See the cards, or print them and quit |
| ?, q | List the keys, quit |

The table keeps the bread as it was, as far as your locks allow, and its message says which wetnesses, loaves and loads had to change. If the locks rule a change out, it's refused, and they're named. NOTES.md says what gives way first.

The Flour and Water columns say how much of an ingredient counts as each. For a new ingredient they're only a guess from its name, so check them, and type over them if they're off.

If you type what a stage's mixer holds, the stage is split into the fewest loads that fit, and the dough's loads hold whole loaves. Loads that repeat share a card, which says how often to mix it. They take more than one card if a weight doesn't divide evenly among them.

## Limits
- **A forgotten lock can put 400 g of yeast in a poolish.** If your locks leave only salt, yeast or the like to give the figure that you type, it's accepted. Take a poolish of 6602 g with 2 g of yeast, lock its flour and its wetness, and type 7000 for its Weight. The yeast makes up the difference, and the message doesn't mention it. So look at the figures in cyan, which are the ones that moved, and press `u` to undo.
- A batch weighs at most ten tonnes, and a loaf at least 0.1 g. A stage takes at most 50 loads, and a loaf has to fit the dough's mixer.
- Weights are shown and typed to 0.1 g, baker's percentages and loaves to two places, and wetnesses and shares to one.
- On rare occasions the search misses an answer, mostly when some of a stage is kept back. It may then refuse a change that the locks allow, change a wetness, cut the milk, or take an early stage beyond its recipe. You're told of any wetness, but only of a percentage that moves by over a quarter.
- Under many locks, a small change can make the batch many times as heavy. You're only told if that changes the loaves, their weight or the loads.
- The negative amount in a refusal comes from just one way of trying, so take it as a guide.
- With 15 ingredients in 4 stages, a change or a refusal takes up to about a tenth of a second. With 40 in 6 stages and dozens of locks, it can take several seconds.

## What's proved
These rules are proved of the numbers and messages that the program works out.
- **Grams add up.** An ingredient's total is the sum of its cells. Its weights on the cards come to that total too, counting each card as often as it's mixed. For a stage in several loads, that rests on the check of the cards, below.
- **Flour is counted once.** It goes where the Goes into row says, and ends up either in the dough or kept back, which takes its fair share. The same holds for water, and for each ingredient.
- **The figures come from that count.** Each stage's flour, water, wetness and share, the baker's percentages and the loaves are right to the nearest digit, for the weights before they're rounded, so their last digit can differ from what the rounded weights would give. A stage's Weight is the sum of its rounded grams.
- **Every load fits its mixer.** A stage's loads come to its weight, there are at most 50, and each is on exactly one card, in order. Loads only share a card if they have the same weights. A loaf fits the dough's mixer, setting a mixer moves no weight, and starter is kept back just once.
- **A refusal changes nothing.** The recipe, its locks and the steps to undo only change along with a message that something was done. A refusal names each lock that it blames.
- **You're told what changed.** The message has a sentence for each wetness, number of loaves, loaf weight and count of loads that changes. When you type any figure but an ingredient's grams, press `f` or empty what's kept back, it also has one for each share and baker's percentage that moves by over a quarter. That leaves out undo and redo, the figure that you typed, a stage that was just added or removed, and a share or percentage that isn't shown before or after.
- **Only a save writes a file,** and it replaces the whole file at once.

The solver works in floating point and isn't proved, and nor is the sharing of weights among loads. Their answers are checked every time, and it's proved that none gets past its check.
- Every locked figure reads as it did, after any command. A figure reads as you typed it, unless you're told that it's refused.
- No amount is negative, and no stage has more kept back than is mixed. A file is checked for these too.
- A stage's weights are shared among its loads with nothing gained or lost, and each is less than 0.1 g from its fair share. A card's weights add up to its load. If that check failed, the program would stop and print no cards.

## What's only tested
- Which unlocked figures move is only tested. That includes keeping the wetnesses, the milk, the early stages' recipes and the dough's weight.
- Tests check that a change which the locks allow is accepted, and that a refusal blames the right locks.
- Tests check that the grams you weigh are close to the unrounded weights, that a stage takes the fewest loads, that the check of the cards passes, which loads share a card, the loaves on each, and what `f` types.
- The keys, reading your digits, the screen and the printed text of the cards are only tested. So are typing in the Flour and Water columns or the Mixer holds row, and the order and most of the wording of messages.
- Adding, removing, rerouting, undo and redo are tested in random sessions, and so is that the program doesn't crash.
- Saving is tested with a power cut, a failing disk and two windows on one file.

## The code
| In src/ | What it has |
|-|-|
| recipe, bowls, figures | A recipe, following it from bowl to bowl, and the figures that come from that |
| sheet, flaws | A recipe with its locks, and the check that every change passes |
| choice | Which of the solver's answers are tried, in which order, and why |
| balance, wishes, conflicts | What a change demands, what else should stay, and why one is refused |
| piles, scraps | Parts of balance, which keep an early stage within its recipe, and the dough whole |
| harms, excess, roles | What an answer can spoil, and which ingredients may move to keep a wetness |
| wetness, trials | A second search, for when the usual answer changes a wetness, piles something in or cuts the milk |
| solver, rescue, measures, region, rounding | Newton's method over the simplex method, what to try if it runs off, and rounding to tenths |
| loads, shares | The loads that a mixer can hold, and sharing a card's lines among them |
| drafts, pantry, sample | Changes to rows and stages, guesses for new ingredients, and the first recipe |
| app, editing, rerouting, view, grid, drawing, hints, messages, numbers | The interface |
| cards, storage, main | The cards, the file and the command line |

Run `stet prove` for the proofs, and `stet test --scripts` for the tests. A test that types figures uses the `Baker` in baker.tests. The files in src/rules/, refusals.tests and sessions.tests try the rules in NOTES.md on random recipes. They judge by the plain model in model.tests and the second solver in reference.tests, and the misses that they've found are noted beside each check. The scripts in test/ type into the built program.
