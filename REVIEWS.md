# Reviews

## 2027-01-09, at 9124e5b
Two bugs. Every input starts from a new file's sourdough, and was typed into the built program.

### Bug 1: giving flour to a stage that has none shrinks the whole batch to under a gram
- **Input.** Add a stage named Poolish, and type 0 for its Bread flour and 0 for its Water, so that the table may fill those cells. Type 20 for its Share of flour.
- **Right answer.** Still 12 loaves, with 1200 g of the bread flour in the Poolish. The table gives just that if Loaves is locked first, so no lock forces a smaller batch. NOTES.md lists the size of the batch among what stays if it can. Rule 7 might be read as keeping the Poolish's wetness at "none", but no baker would give up the day's bread for that.
- **What it did.** "Set Poolish share of flour at 20%. Loaves went from 12 to 0." The dough weighs 0.2 g, the Poolish 0.0 g, and the milk, egg and salt 0.0 g each. That's saved at once, and u brings the recipe back. Typing 12 for Loaves instead drops the share from 20% to 0% and puts 1200 g of plain water in the Poolish, and the message is only "Set Loaves at 12."
- **Other ways to it.**
  - Unlock and empty the levain's Kept back. Type 0 for its Share of flour, and then 12.5: "Loaves went from 12 to 0."
  - Add a stage named Scald and an ingredient named Rye flour. Empty the rye's cell in the dough, and type 0 for it and 500 for Water in the Scald. Type 10 for the rye's percentage: "Loaves went from 12.56 to 0."
  - Lock Loaves and unlock Loaf weight. Add the Poolish, and type 0 for its Bread flour and 20 for its share: "Poolish's wetness went from none to 0%. Loaf weight went from 900 g to 0.1 g." Here the shrinking doesn't even keep a wetness.

### Bug 2: sending a stage past another one loses its weights, or can't be done
- **Input.** Add a stage named Soaker before the Levain, and one named Scald after it. Type 1000 for the Soaker's Water, and lock the Levain's wetness. Now send the Soaker into the Scald, which takes Enter twice on its Goes into.
- **Right answer.** The Soaker goes into the Scald with its 1000 g of water, as it does without that lock. README.md says that Enter picks where a stage goes, and NOTES.md that only what a lock forces then moves. The levain's lock has no bearing on the route that was picked.
- **What it did.** The Soaker goes into the Scald with 0.0 g of water. The first Enter, which can't be skipped, says "Mixing Soaker into Levain. Final dough's wetness went from 91.7% to 75%. Loaves went from 13.11 to 12." The second says only "Mixing Soaker into Scald." Undo restores the water only along with the old route.
- With the Soaker's Water and the Levain's All flour locked too, every Enter gives "Refused: mixing Soaker into Levain would need -250 g of Water in Levain", and the Scald is never offered. A levain's mixer that would go past 50 loads blocks it in the same way.

### For the owner to decide
The first three follow NOTES.md or a gap that README.md names, but could spoil a bake.
1. **Should you be told when the leavening changes?** No message mentions a stage's share or the starter.
   - Type 0 for Whole wheat's percentage. The levain keeps its own recipe, so none of it may go into the dough, and its card ends "Put 0.0 g into Final dough." The message is only "Set Whole wheat percentage at 0%." Typing 13.04 there again doesn't bring the levain back.
   - Lock Bread flour's Total, and type 10.2 for Loaves. The levain is mixed with 0.0 g of starter, and the message is only "Set Loaves at 10.2."
   - Lock Water's percentage, and type 78 for the dough's wetness. The levain's share goes from 12.5% to 38%, unmentioned.
2. **Should you be told when the locks move the milk?** Lock Loaves and the dough's All flour, and type 70 for its wetness. The milk goes from 1000 g to 3307.7 g, and the message is only "Set Final dough wetness at 70%."
3. **Most orders still split a run,** as the open question in NOTES.md says. Of the 377 orders from 23 to 399 loaves in a 20000 g mixer, 53 get just the cards that the ticket asks for, 277 get one more, and 47 get two more.
4. **What should Loaves do before a recipe has any weights?** With --blank, add Flour, Water and Salt, and type 10 for Loaves. The card has 9000 g of salt and nothing else. Typing a wetness and the salt's percentage then puts it right.

### What else was tried, with no bug found
- 1,600 random sessions, with 19,600 accepted changes to figures, locks, rows, stages, routes and mixers. A separate model checked that typed figures read as typed, and that refusals left the file alone. It checked that the cards add up, fit their mixers, and cover the loads in order. Nothing crashed or took over 4 s.
- Each of the sourdough's figures typed 15% up and down, under each single extra lock, with and without Loaves locked: 4,500 changes. The large swings and a sample of the refusals were read by eye.
- Files that were cut short, empty, removed while open, reached through a link or in a missing folder. Two windows on one file, Ctrl-C, and a hangup after a failed save.
- Odd numbers, wide and very long names, pasted text, screens down to one cell, and the 40 ingredients in 6 stages of test/large.py.

## 2027-01-09, at 97f284b
Two more bugs. The code is as it was for the review above, so that review's bugs and questions still stand. This one looked mostly at recipes other than the sourdough. Unless it gives another recipe, each input starts from a new file's sourdough, and was typed into the built program.

### Bug 3: salt or yeast in an early stage is piled in to keep that stage's wetness
- **Input.** Type 15 for Salt in the Levain. Lock Loaves and the levain's All flour, and type 1800 for the levain's Weight.
- **Right answer.** A wetter levain with about its 15 g of salt, and a sentence about the wetness. Flour and water can't keep that wetness, and README.md says that "nothing else is piled in", and that the change then "goes through and you're told". With no salt in the levain and Loaves unlocked, the table does say "Levain's wetness went from 100% to 111.8%." NOTES.md's "piled in" doesn't cover this, since the dough's percentage holds, but a levain with 12% salt won't rise.
- **What it did.** The levain has 101.8 g of salt, taken from the dough's bowl. The whole message is "Set Levain weight at 1800 g.", and every wetness and the salt's 2% read as before, so nothing warns the baker.
- **If the dough has none to spare, the batch swells to match.**
  - This is README.md's own example, with a pinch of yeast. Add Yeast, and type 2 for it in the Levain. Lock the levain's Water, and type 2500 for its Weight: "Set Levain weight at 2500 g. Loaves went from 12 to 5004.94." The levain has 800 g of yeast, and the dough weighs 4.5 tonnes. With the yeast's Total locked first, it gives the right answer: 23.02 loaves, and a levain at 59.7%.
  - An ordinary poolish does it too. Take 3300 g each of flour and water with 2 g of yeast, going into 6700 g of flour, 3300 g of water, 35 g of yeast and 200 g of salt, in 350 g loaves. Lock the poolish's flour cell, and type 7000 for its Weight of 6602. It gets 400 g of yeast, and "Loaves went from 48.11 to 520.06."

### Bug 4: with a levain in two builds, a small change to a percentage leaves no dough, or soup
- **Input.** Add a stage named First build before the Levain, and send it into the Levain. Type 100 for its Bread flour, 100 for its Water and 20 for its Starter, and empty the Levain's Starter. Lock Whole wheat's percentage, and type 84 for Bread flour's, which reads 86.83%.
- **Right answer.** Still about 12 loaves, at the same wetnesses, with more starter in a larger first build. The locks allow it: typing 12 for Loaves after the wrong answer gives that recipe, with 84%, every wetness as it was, and the milk, egg and salt at their percentages. NOTES.md lists the wetnesses and the size of the batch among what stays if it can.
- **What it did.** "Set Bread flour percentage at 84%. Loaves went from 12.02 to 0." The dough weighs 0.2 g. With Loaves locked first, it's "Final dough's wetness went from 75% to 2795.6%.", with 10092.8 g of water and 99.5 g of bread flour in the last bowl. Either is saved at once, and u brings the recipe back.
- Typing 85 gives 15.2 loaves, 82 and 80 give 0, and 75 gives 12.07. Unlike in bug 1, every stage has flour to begin with. A rye in three builds, with 40 g kept back from the last, also went to 0 loaves when its wetness was locked and Water's percentage went from 73.16 to 71.

### For the owner to decide
These follow NOTES.md or a gap that README.md names, but could spoil a bake.

5. **Should eggs count as "the wettest ingredient"?** In a dough with no water they do, so they're used like water, unmentioned. Take a brioche with a sponge of 1000 g of flour, 700 g of milk and 20 g of yeast. Its dough adds 4000 g of flour, 2500 g each of egg and butter, 600 g of sugar, 50 g of yeast and 100 g of salt. Lock Loaves and Loaf weight, and type 5150 for the dough's All flour of 5000. The egg goes from 2500 g to 80.3 g, the sponge is four times as heavy, and the message is only "Set Dough flour at 5150 g."
6. **Is a wetness worth any batch, and any bread?** Lock Water's percentage and the Totals of Bread flour and Egg, and type 20.83 for Milk's percentage. The wetness stays at 75%, as rule 7 asks, by making 86 loaves that are 88% whole wheat and have no levain. Only the loaves are mentioned. With just Whole wheat's percentage locked, typing 80 for Bread flour's gives 2.53 loaves, where 12 would only have taken the levain's wetness to 98%.
7. **Should typing a percentage keep the flour that you just typed?** With --blank, add Flour and type 1000 g. Add Water and type 70%, and Salt and 2%. The batch stays at 1000 g, so the flour drops to 581.4 g, unmentioned. A baker would expect 1000, 700 and 20 g.

### What else was tried, with no bug found
- Seven other recipes: a brioche, a rye in three builds, a seed soaker, a poolish, a one-bowl sourdough, a tangzhong and a panettone. Each figure was typed 10% up and down, with and without Loaves locked.
- 49,800 changes to those and the sourdough under one to three random extra locks, including the Flour and Water columns, emptied cells and removed rows. The largest swings were read by eye, which found the bugs above. Nothing crashed or took over 0.2 s, and none was refused for its last digit.
- The cards of 4,000 files with random mixers, against the program as it was before the ticket (b4d0100). Every load kept its weight and loaves, and each one that's in no run kept its card to the letter.
- Recipes built from --blank with the percentages first, a second water, and pressing f again and again. The extra load that NOTES.md says f can add did come up, and the message told of it.
- A file's permissions, a dangling link, reading from a pipe, a full disk for the cards, and files with a byte-order mark, CRLF, an unknown field or a cell given twice. Look-alike names, resizing while typing, SIGTERM, many keys at once, and scrolling the cards at 80 by 24.
- Not tried: saving as a user who may not write the file.
