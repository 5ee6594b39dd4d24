import ./baker { Baker, cell, typing }
import ./sample { bread_flour, dough, egg, levain, milk, salt, starter, water, whole_wheat }

test "the message ends with each share and percentage that moved by over a quarter" {
  expect typing([:total(bread_flour)], :loaves, "10.2").told()
    == "Set Loaves at 10.2. Whole wheat went from 13.04% to 0%. Starter went from 2.94% to 0%."
  expect typing([], :percent(whole_wheat), "0").told()
    == "Set Whole wheat percentage at 0%. Levain's share of flour went from 12.5% to 0%. "
      + "Starter went from 2.94% to 0%."
  expect typing([:loaves, :flour(dough)], :wetness(dough), "70").told()
    == "Set Final dough wetness at 70%. Water went from 56.53% to 18.07%. "
      + "Milk went from 16.67% to 55.13%."
}

test "it leaves out the figure that was typed, and one that moved by less" {
  expect typing([], :flour_share(levain), "20").told()
    == "Set Levain share of flour at 20%. Starter went from 2.94% to 4.71%."
  expect typing([], :wetness(dough), "80").told() == "Set Final dough wetness at 80%."
}

test "exactly a quarter isn't over a quarter, and any rise from 0% is" {
  eggs = [Figure.total(egg)]
  expect typing([:total(salt), :percent(salt)], :flour(dough), each("4800", "8000"))
      .told()
      .count("Salt")
    == 0
  expect typing([:total(salt), :percent(salt)], :flour(dough), "4780")
    .told()
    .ends_with("Salt went from 2% to 2.51%.")
  expect typing(eggs, :loaves, "24").told().ends_with("Egg went from 3.33% to 1.66%.")

  var baker = Baker()
  rye = baker.add_ingredient("Rye flour")
  baker.toggle_locks([:percent(whole_wheat), :percent(starter)])
  baker.overtype(:percent(bread_flour), "85.48")
  expect baker.told().ends_with("Rye flour went from 0% to 0.01%.")
    and baker.sees([:total(rye)]) != "0 g"
}

test "an ingredient's grams aren't followed by percentages, but the flour that's in one is" {
  expect not typing([], each(cell(milk, dough), :total(milk)), "3000").told().contains("Milk went")

  var baker = Baker()
  baker.type_at(:content(bread_flour, :flour), "50")
  expect baker.told().contains("Milk went from 16.67% to 29.11%.")
}

test "f and emptying what's kept back tell of them too, after the loads" {
  var filled = Baker(sample.starting_sheet().with_mixer(dough, 20_000_0).with_mixer(levain, 2000_0))
  filled.toggle_locks([:total(egg)])
  filled.app.fill_mixer()
  expect filled.told()
    == "Set Loaves at 22. Levain's loads went from 1 to 2. Egg went from 3.33% to 1.81%."

  (kept, weight) = (Figure.amount(:kept(levain)), Figure.weight(levain))
  var emptied = Baker()
  emptied.toggle_locks([kept, :loaves])
  emptied.overtype(kept, "1500")
  emptied.toggle_locks([weight])
  emptied.empty(kept)
  expect emptied.told()
    == "Emptied Levain kept back. Levain's share of flour went from 12.5% to 25%. "
      + "Starter went from 2.94% to 5.88%."
}

test "a brioche doesn't lose its egg in silence" {
  var baker = Baker(sample.blank_sheet())
  sponge = baker.add_stage("Sponge")
  for (name, early, late) in [
    ("Flour", 1000, 4000),
    ("Milk", 700, 0),
    ("Yeast", 20, 50),
    ("Egg", 0, 2500),
    ("Butter", 0, 2500),
    ("Sugar", 0, 600),
    ("Salt", 0, 100),
  ] {
    id = baker.add_ingredient(name)
    if early > 0 { baker.overtype(cell(id, sponge), "{early}") }
    if late > 0 { baker.overtype(cell(id, dough), "{late}") } else { baker.empty(cell(id, dough)) }
  }

  baker.toggle_locks([:loaves, :loaf_weight])
  baker.overtype(:flour(dough), "5150")
  expect baker.told()
    == "Set Final dough flour at 5150 g. Sponge's share of flour went from 20% to 79.7%. "
      + "Milk went from 14% to 55.76%. Egg went from 50% to 1.56%."
}

test "a wetness comes first, then the loaves, the loads and a percentage" {
  var baker = Baker()
  baker.set_mixer(dough, "12000")
  baker.toggle_locks([cell(water, levain), :total(egg)])
  baker.overtype(:weight(levain), "2500")
  expect baker.told()
    == "Set Levain weight at 2500 g. Levain's wetness went from 100% to 59.7%. "
      + "Loaves went from 12 to 23. Final dough's loads went from 1 to 2. "
      + "Egg went from 3.33% to 1.74%."
}

test "typing a starter's own water and flour tells of each wetness" {
  var baker = Baker()
  baker.type_at(:content(starter, :water), "37.5")
  expect baker.told()
    == "Set Starter's own water at 37.5%. Levain's wetness went from 100% to 97.1%. "
      + "Final dough's wetness went from 75% to 74.6%."
  baker.type_at(:content(starter, :flour), "62.5")
  expect baker.told()
    == "Set Starter's own flour at 62.5%. Levain's wetness went from 97.1% to 94.3%. "
      + "Final dough's wetness went from 74.6% to 74.4%."
  expect baker.sees([:flour(levain), :water(levain), :total(salt)]) == "875 g, 825 g, 120.4 g"
}
