# Reviews

## 2027-01-09, at 9124e5b
Two bugs. Every input starts from a new file's sourdough, and was typed into the built program.

### Bug 1: giving flour to a stage that has none shrinks the whole batch to under a gram
- **Input.** Add a stage named Poolish, and type 0 for its Bread flour and 0 for its Water, so that the table may fill those cells. Type 20 for its Share of flour.
- **Right answer.** Still 12 loaves, with 1200 g of the bread flour in the Poolish. The table gives just that if Loaves is locked first, so no lock forces a smaller batch. NOTES.md lists the size of the batch among what stays if it can. Rule 7 might be read as keeping the Poolish's wetness at "none", but no baker would give up the day's bread for that.
- **What it did.** "Set Poolish share of flour at 20%. Loaves went from 12 to 0." The dough weighs 0.2 g, the Poolish 0.0 g, and the milk, egg and salt 0.0 g each. That's saved at once, and u brings the recipe back. Typing 12 for Loaves instead drops the share from 20% to 0% and puts 1200 g of plain water in the Poolish, and the message is only "Set Loaves at 12."
- **Other ways to it.**
  - Unlock and empty the levain's Kept back. Type 0 for its Share of flour, and then 12.5: "Loaves went from 12 to 0."
  - Add a stage named Scald and an ingredient named Rye flour. Empty the rye's cell in the dough, and type 0 for it and 500 for Water in the Scald. Type 10 for the rye's percentage: "Loaves went from 12.56 to 0."
  - Lock Loaves and unlock Loaf weight. Add the Poolish, and type 0 for its Bread flour and 20 for its share: "Poolish's wetness went from none to 0%. Loaf weight went from 900 g to 0.1 g." Here the shrinking doesn't even keep a wetness.

### Bug 2: sending a stage past another one loses its weights, or can't be done
- **Input.** Add a stage named Soaker before the Levain, and one named Scald after it. Type 1000 for the Soaker's Water, and lock the Levain's wetness. Now send the Soaker into the Scald, which takes Enter twice on its Goes into.
- **Right answer.** The Soaker goes into the Scald with its 1000 g of water, as it does without that lock. README.md says that Enter picks where a stage goes, and NOTES.md that only what a lock forces then moves. The levain's lock has no bearing on the route that was picked.
- **What it did.** The Soaker goes into the Scald with 0.0 g of water. The first Enter, which can't be skipped, says "Mixing Soaker into Levain. Final dough's wetness went from 91.7% to 75%. Loaves went from 13.11 to 12." The second says only "Mixing Soaker into Scald." Undo restores the water only along with the old route.
- With the Soaker's Water and the Levain's All flour locked too, every Enter gives "Refused: mixing Soaker into Levain would need -250 g of Water in Levain", and the Scald is never offered. A levain's mixer that would go past 50 loads blocks it in the same way.

### For the owner to decide
The first three follow NOTES.md or a gap that README.md names, but could spoil a bake.
1. **Should you be told when the leavening changes?** No message mentions a stage's share or the starter.
   - Type 0 for Whole wheat's percentage. The levain keeps its own recipe, so none of it may go into the dough, and its card ends "Put 0.0 g into Final dough." The message is only "Set Whole wheat percentage at 0%." Typing 13.04 there again doesn't bring the levain back.
   - Lock Bread flour's Total, and type 10.2 for Loaves. The levain is mixed with 0.0 g of starter, and the message is only "Set Loaves at 10.2."
   - Lock Water's percentage, and type 78 for the dough's wetness. The levain's share goes from 12.5% to 38%, unmentioned.
2. **Should you be told when the locks move the milk?** Lock Loaves and the dough's All flour, and type 70 for its wetness. The milk goes from 1000 g to 3307.7 g, and the message is only "Set Final dough wetness at 70%."
3. **Most orders still split a run,** as the open question in NOTES.md says. Of the 377 orders from 23 to 399 loaves in a 20000 g mixer, 53 get just the cards that the ticket asks for, 277 get one more, and 47 get two more.
4. **What should Loaves do before a recipe has any weights?** With --blank, add Flour, Water and Salt, and type 10 for Loaves. The card has 9000 g of salt and nothing else. Typing a wetness and the salt's percentage then puts it right.

### What else was tried, with no bug found
- 1,600 random sessions, with 19,600 accepted changes to figures, locks, rows, stages, routes and mixers. A separate model checked that typed figures read as typed, and that refusals left the file alone. It checked that the cards add up, fit their mixers, and cover the loads in order. Nothing crashed or took over 4 s.
- Each of the sourdough's figures typed 15% up and down, under each single extra lock, with and without Loaves locked: 4,500 changes. The large swings and a sample of the refusals were read by eye.
- Files that were cut short, empty, removed while open, reached through a link or in a missing folder. Two windows on one file, Ctrl-C, and a hangup after a failed save.
- Odd numbers, wide and very long names, pasted text, screens down to one cell, and the 40 ingredients in 6 stages of test/large.py.
