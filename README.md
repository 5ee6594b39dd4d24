# The Baker's Formula Table

A dough table for the terminal. It counts the flour and water hidden in starters, milk and eggs. Lock the figures that matter and overtype another, and it solves for the remaining weights, including starter kept back for tomorrow. Then it prints a weighing card for each stage, or for the loads that your mixer takes.

```
 Milk sourdough
                 Flour  Water   Levain  Final dough   Total  Baker's %
 Bread flour      100%      ·    600.0       4600.0  5200.0     85.49%
 Whole wheat      100%      ·    150.0        650.0   800.0     13.04%
 Water               ·   100%    750.0       2730.0  3480.0     56.53%
 Starter           50%    50%    200.0            ·   200.0      2.94%
 Milk                ·    87%        ·       1000.0  1000.0     16.67%
 Egg                 ·    75%        ·        200.0   200.0      3.33%
 Salt                ·      ·        ·        120.0   120.0      2.00%*
 ─────────────────────────────────────────────────────────────────────
 Earlier stages                      ·       1500.0
 Weight                         1700.0      10800.0
 Kept back                       200.0*
 Goes into                       dough
 All flour                       850.0       6000.0
 All water                       850.0       4500.0
 Wetness                        100.0%        75.0%
 Share of flour                  12.5%
 Loaves                                          12
 Loaf weight                                  900.0*
 Mixer holds                         ·            ·
```

## Running it

    stet build                      # writes tmp/main
    tmp/main bread.json             # opens the table. A new file starts as the sourdough above
    tmp/main rye.json --blank       # starts a new file with no ingredients
    tmp/main bread.json --cards     # prints the cards, to pipe to a printer

Every change is saved at once. Weights are in grams, and `*` marks a lock. The Flour and Water columns say how much of an ingredient counts as each, and you can type over them too. For a new ingredient they're only a guess from its name, so check them: "Milk" is taken to be 87% water, and anything dry, dried, powdered or dehydrated to have none.

| Key | What it does |
|-|-|
| Arrows, or h j k l | Move. w goes to the dough's wetness, and n to the number of loaves |
| 0 to 9 | Overtype a figure. Enter rebalances, and Esc cancels |
| Space | Lock or unlock a figure |
| Enter | Rename an ingredient or a stage, or pick where a stage goes. Press it again for the next stage |
| a, s | Add an ingredient, or a stage |
| x, Delete | Empty a cell, or remove an ingredient or a stage |
| f | Type the most whole loaves that fit in the dough's present loads |
| t | Change the title |
| u, r | Undo, redo |
| c, p | See the cards, or print them and quit |
| ?, q | List the keys, quit |

To try it, open a new file and type `n`, `24`, Enter. The dough doubles, and the levain grows to 3200 g, of which 200 g is still kept back. Now lock the milk's percentage and type `w`, `10`, Enter:

    Refused: Final dough wetness at 10% would need -3662.6 g of Water in Final
    dough. Conflicting lock: Milk percentage (16.67%).

Lock the day's order and what you have on hand, and then type any other figure. Every stage keeps its wetness if flour and the wettest ingredient can keep it, and nothing else is piled in. Whenever those two can give the figure at the same wetnesses, the milk and all else with no flour keep their percentages, unless a lock on their own grams holds them. With Loaves and the egg's Total locked, a wetness of 70% is the same bread with less water. With the starter locked, a heavier levain is fed flour and water. If the locks leave no way to keep a wetness, the change goes through and you're told. Here the levain's water is locked:

    Set Levain weight at 2500 g. Levain's wetness went from 100% to 59.7%. Loaves
    went from 12 to 23.05.

Typing an ingredient's grams, or the wettest ingredient's percentage, is a way to change a wetness, so it's left to change. Whatever you change, you're told of each wetness, the loaves, the loaf weight and each count of loads that moved with it. Only undo and redo don't list them.

Salt, yeast and the like don't go into an early stage beyond its recipe to keep a wetness. The wetness changes instead. And a typed percentage, share or wetness doesn't cut the dough to under a third of its weight, if the whole batch does as well.

After you type any figure but an ingredient's grams, you're also told of each share of flour and baker's percentage that moved by over a quarter. Lock Bread flour's Total in a new file, and type `n`, `10.2`, Enter:

    Set Loaves at 10.2. Whole wheat went from 13.04% to 0%. Starter went from
    2.94% to 0%.

## Mixing in loads
Type what a stage's mixer holds, or press x there for no limit. With 20000 for the dough's and 37 loaves, the table ends:

     Loaves                                          37
     Loaf weight                                  900.0*
     Mixer holds                         ·      20000.0
     Loads                               1            2

A stage takes the fewest loads that fit, and each has its own card unless it repeats. The dough's loads hold whole loaves, here 19 and 18, and the last has anything that's left over. An early stage's loads are equal, and are combined before any is kept back.

    ==================================================
    Milk sourdough: Final dough (stage 2 of 2, load 1 of 2)
    ==================================================
                                    Weigh  Scale reads
    [ ] Levain (mixed)           2375.0 g     2375.0 g
    [ ] Bread flour              7283.4 g     9658.4 g
    [ ] Whole wheat              1029.2 g    10687.6 g
    [ ] Water                    4322.5 g    15010.1 g
    [ ] Milk                     1583.3 g    16593.4 g
    [ ] Egg                       316.6 g    16910.0 g
    [ ] Salt                      190.0 g    17100.0 g
    --------------------------------------------------
    Mixes to 17100.0 g, at 75% wetness.
    Divide into 19 loaves of 900.0 g.

Press f to fill both loads, which sets Loaves at 44. A mixer never moves a weight. A change is refused if it would leave a loaf too heavy for the dough's mixer, or take a stage past 50 loads.

Loads in a row with the same weight and loaves share one card, which says how often to mix it. Its weights are for one load. A last load with dough left over or short keeps a card of its own. This is a new file with 6000 for the dough's mixer:

    ==================================================
    Milk sourdough: Final dough (stage 2 of 2, loads 1 to 2 of 2)
    ==================================================
    Mix this 2 times.
                                    Weigh  Scale reads
    [ ] Levain (mixed)            750.0 g      750.0 g
    [ ] Bread flour              2300.0 g     3050.0 g
    [ ] Whole wheat               325.0 g     3375.0 g
    [ ] Water                    1365.0 g     4740.0 g
    [ ] Milk                      500.0 g     5240.0 g
    [ ] Egg                       100.0 g     5340.0 g
    [ ] Salt                       60.0 g     5400.0 g
    --------------------------------------------------
    Mixes to 5400.0 g, at 75% wetness.
    Divide each load into 6 loaves of 900.0 g.

The cards always add up to the table's totals, so such a run takes more than one card if a line doesn't divide evenly among its loads. With 20000 for the mixer, 220 loaves have 84333.3 g of bread flour in ten loads. Loads 1 to 3 get a card with 8433.4 g, and loads 4 to 10 get one with 8433.3 g.

## What's proved
These rules are proved of the numbers and messages that the program works out. Drawing them on the screen and printing them on cards are only tested, and so is that the program doesn't crash.
- **Grams add up.** An ingredient's total is the sum of its cells. Its weights on the cards come to that total too, counting each card as often as it's mixed. For a stage in several loads, that rests on the check of the cards, below.
- **Flour is counted once.** The flour in the ingredients is either in the dough or kept back, through any chain of stages. It goes where the Goes into row says, and what's kept back takes its fair share. The same holds for water, and for each ingredient.
- **The figures come from that count.** Each stage's flour, water, wetness and share, the baker's percentages and the loaves are right to the nearest digit, for the weights before they're rounded. That the grams you weigh are close to those weights is only tested. A stage's Weight is the sum of the rounded grams that go into it.
- **Every load fits its mixer.** A stage's loads come to its weight, there are at most 50, and none is heavier than the table says its mixer holds. A loaf fits the dough's mixer. Setting a mixer moves no weight, and a stage's cards keep its starter back just once.
- **Each of a stage's loads is on exactly one card, in order.** Loads only share a card if they have the same weight of everything on it. Which loads share one, and the loaves that a card gives, are only tested.
- **A refusal changes nothing.** The recipe, its locks and the steps to undo stay as they are unless the message says that something was done. If a refusal blames some locks, its message names each one. Finding the right locks, and wording their names, are only tested.
- **No wetness, number of loaves, loaf weight or count of loads changes in silence.** If a command changes how one of them reads, the message has a sentence about it. That leaves out undo and redo, the figure that you typed, and a stage that was just added or removed. For a wetness, the sentence gives the stage's name and the figure before and after. The other sentences' wording, and the order of them all, are only tested.
- **No share of flour or baker's percentage moves by over a quarter in silence,** when you type any figure but an ingredient's grams, press f or empty what's kept back. The message has a sentence about each one, going by the figures as they're shown. That leaves out the figure that you typed, and any that isn't shown before or after. The sentences' wording and order, and that smaller moves go unmentioned, are only tested.
- **Only a save writes a file,** and it replaces the whole file at once. What it writes, and that it spares another window's work, are only tested.

## What's checked on every change
The solver works in floating point and isn't proved. Its answer is checked in whole numbers, and it's proved that no change gets past that check.
- Every locked figure reads as it did, after any command, including undo and redo.
- A figure reads as you typed it, unless you're told that it's refused. Reading your digits is only tested, and so is typing in the Flour and Water columns or the Mixer holds row.
- No amount is negative, and no stage has more kept back than is mixed. A file is checked for these too.

The cards are checked too, each time that they're made, and it's proved that no card gets past that check. When a stage is in several loads, each thing that's weighed into it is shared among them with nothing gained or lost, and each load is less than 0.1 g from its fair share. A card's weights add up to its load, so they fit the mixer. That the check always passes is only tested. If it failed, the program would stop, and you'd get no cards.

## What's only tested
- The locks that a refusal names rule the change out, and each is needed for that. The negative amount that it gives is from just one way of trying, so take it as a guide.
- The loaves on the dough's cards, with what's left over or short, come to the dough.
- A stage takes the fewest loads, with the weights and loaves that NOTES.md gives, and f fills them without adding one. A change gives the same weights as it would with no mixers, and a mixer refuses it only if those don't fit.
- Loads that repeat share a card. A run of them is only split if no rounding of the runs' lines keeps more runs whole, and a load that's in no run isn't rounded to suit one.
- Which unlocked figures move, how weights are rounded, and the keys and the screen. No figure is cut short by the screen's edge without an ellipsis.
- Adding, removing and rerouting do what they say, and undo and redo lead to the right step. Random sessions mix all of those with locks. Each Enter on a Goes into does what going straight to that stage would.
- Every wetness is kept when flour and the wettest ingredient can keep it, and nothing else is piled in. The next section has the limits.
- What has no flour keeps its percentage whenever flour and the wettest ingredient can give the typed figure at the same wetnesses. Where they can't, the milk may still be cut, and you're only told if that's by over a quarter.
- Nothing but flour and the wettest ingredient goes into an early stage, beyond its recipe, to keep a wetness. The next section has the limits.
- A typed percentage, share or wetness leaves at least a third of the dough, if the whole batch would do as well. There was no miss in 60,000 random tries.
- The guess for a new ingredient, and that a long name leaves room for what you type.
- Saving, including a power cut, a failing disk and two windows on one file.
- A change that the locks allow is accepted. This isn't guaranteed: starter that's kept back makes the problem nonlinear, and the search can miss an answer. Of 25,800 random refusals, 2 were found to be wrong, both on wild recipes (seed 128089 of `reshapes_fairly` and 154976 of `types_fairly`). Of 27,900 changes that add up with rounded weights, 1 was refused (seed 12466 of `allows_what_adds_up`).
- A small change doesn't swamp a levain with water or anything else, if it can be made with every wetness as it was. But a batch can still swell, and you're only told if that changes the loaves or their weight: 11 of 195,000 small changes to the sourdough under random locks made it over 30 times as heavy, and the locks didn't force them all.

Refusals and wetnesses are judged by a reference that shares no code with the solver. When some of a stage is kept back, it misses answers too: 3% of those that the table found on wild recipes, and 9% on the sourdough. So the counts of misses here may be a little low.

With 15 ingredients in 4 stages, a change takes about 0.01 s and a refusal 0.1 s. With 40 in 6 stages and 44 locks, they take 0.05 s and 1.6 s, and a change that can't keep the dough's wetness takes 1 s. With every early stage's water and share locked, one took 7 s, and with a cell locked in each of a dozen ingredients, 2 to 6 s. With all 6 stages in 50 loads, the cards for the 300 loads take 0.01 s.

## Where the table can miss a way to keep a wetness
If it misses one, you're still told that the wetness changed.
- **When some of a stage is kept back,** the search can miss an answer.
- **It doesn't spoil an early stage just to change the mixture that's kept back.** With Water's Total locked, a much stiffer levain would leave a little more water for the dough. The table keeps the levain as it is instead.
- **It may pass over a way that shrinks an early stage** and leaves all of its salt or the like in it.
- **A wetness of over 100,000%** that ends on an exact half can tip over in its last digit.

The search can also miss a way to keep a percentage, or to keep a stage within its recipe. The message only mentions that if a percentage moves by over a quarter. These are the misses in the first 20,000 seeds of each check, under random locks, with some of their seeds. An enriched bread is the sourdough with some salt, milk, egg, yeast or seeds in its early stages.

| Check | Sourdough | Enriched | Wild |
|-|-|-|-|
| `keeps_wetnesses` | 0 | 11 (2674, 4425) | 13 (3999, 6060) |
| `keeps_percentages` | 0 | 2 (511, 6073) | 4 (2039, 3658) |
| `piles_nothing_in` | 0 | 2 (6073, 13292) | 1 (7843) |
| `keeps_stage_recipes` | 0 | 1 (18341) | 14 (1888, 2974) |

Some in the last row are the check's own mistakes. In seed 18341, the salt that it objects to is the salt that was typed.

## The code
| In src/ | What it has |
|-|-|
| recipe, bowls, figures | A recipe, following it from bowl to bowl, and the figures that come from that |
| sheet, flaws | A recipe with its locks, and the check that every change passes |
| balance, wishes, conflicts | What a change demands, what else should stay, and why one is refused |
| piles, scraps | Parts of balance, which keep an early stage within its recipe, and the batch whole |
| harms, roles | What an answer can spoil, and which ingredients may move to keep a wetness |
| wetness, trials | A second search, for when the usual answer changes a wetness, piles something in or cuts the milk |
| solver, rescue, measures, region, rounding | Newton's method over the simplex method, what to try if it runs off, and rounding to tenths |
| loads, shares | The loads that a mixer can hold, and sharing a card's lines among them |
| drafts, pantry, sample | Changes to rows and stages, guesses for new ingredients, and the first recipe |
| app, editing, view, grid, drawing, hints, messages, numbers | The interface |
| cards, storage, main | The cards, the file and the command line |

rules.tests, refusals.tests and sessions.tests try the rules in NOTES.md on the random recipes of wild.tests. They judge by the plain model in model.tests and the second solver in reference.tests. The scripts in test/ type into the built program.
