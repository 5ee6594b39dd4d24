import ./baker { Baker, cell, mixing, typing }
import ./grid { Spot }
import ./helpers
import ./sample { bread_flour, dough, egg, levain, milk, salt, starter, water, whole_wheat }

test "sizing says so when the locks make it change the wetness" {
  expect typing([:flour(dough)], :loaves, "13")
    .told()
    .starts_with("Set Loaves at 13. Final dough's wetness went from 75% to 90%.")
}

test "the message names each stage whose wetness changed, with what it was and is" {
  expect typing([cell(water, levain)], :weight(levain), "2500").told()
    == "Set Levain weight at 2500 g. Levain's wetness went from 100% to 59.7%. "
      + "Loaves went from 12 to 23.05."
  expect typing([:loaves], :flour(dough), "6500").told()
    == "Set Final dough flour at 6500 g. Final dough's wetness went from 75% to 61.2%."
  expect typing([:loaves, :weight(levain)], :flour_share(levain), "20").told()
    == "Set Levain share of flour at 20%. Levain's wetness went from 100% to 25%. "
      + "Starter went from 2.94% to 4.71%."
}

test "the screen shows the wetness of two stages at once" {
  expect typing([:loaves, cell(water, levain), cell(water, dough)], :weight(levain), "2500")
    .told()
    .starts_with(
      "Set Levain weight at 2500 g. Levain's wetness went from 100% to 59.7%. "
        + "Final dough's wetness went from 75% to 77.7%."
    )
}

test "a wetness isn't mentioned if it was typed, but is if it follows from grams or the water's percentage" {
  expect typing([:loaves, :total(egg)], :wetness(dough), "70").told()
    == "Set Final dough wetness at 70%."
  expect typing([], cell(water, levain), "900").told()
    == "Set Water in Levain at 900 g. Levain's wetness went from 100% to 117.6%. "
      + "Final dough's wetness went from 75% to 77.3%. Loaves went from 12 to 12.17."
  expect typing([], :total(milk), "2000").told()
    == "Set Milk total at 2000 g. Final dough's wetness went from 75% to 89.5%. "
      + "Loaves went from 12 to 13.11."
  expect typing([], :percent(water), "60").told()
    == "Set Water percentage at 60%. Final dough's wetness went from 75% to 78.5%."
}

// Types a figure under each lock in turn, beside those on the size of the batch. Returns the stages
// whose wetness changed.
fn told_under_each_lock(typed: Figure, answer: Str) -> List<Text> {
  fixed: List<Figure> = [:loaves, :loaf_weight, :amount(:kept(levain))]
  start = helpers.sample_with(fixed.filter(figure => figure != typed))
  var told = List<Text>()
  for lock in figures.all(start.recipe) {
    var baker = Baker(start.with_lock_toggled(lock) catch :no_reading { continue })
    baker.try_typing(:figure(typed), answer)
    some(:done(text)) = baker.app.notice else continue
    for stage in start.recipe.stages {
      wetness = Figure.wetness(stage.id)
      was = helpers.shown(start.recipe, [wetness])
      now = baker.sees([wetness])
      if now == was or wetness == typed {
        expect not text.contains("{stage.name}'s wetness")
      } else {
        expect text.contains("{stage.name}'s wetness went from {was} to {now}.")
        told.push_unique(stage.name)
      }
    }
  }

  told.sorted()
}

test "whichever figure is locked, the message mentions a wetness just when it changes" {
  set_time_limit(120s)
  expect told_under_each_lock(:loaves, "13").has("Final dough")
  expect told_under_each_lock(:loaf_weight, "800").has("Final dough")
  expect told_under_each_lock(:weight(levain), "2500") == ["Levain"]
  expect told_under_each_lock(:flour_share(levain), "20") == ["Final dough", "Levain"]
  expect told_under_each_lock(:flour(levain), "1200").has("Levain")
  expect told_under_each_lock(:amount(:kept(levain)), "600").has("Final dough")
  expect told_under_each_lock(:percent(milk), "25").has("Final dough")
  expect told_under_each_lock(:wetness(levain), "60") == ["Final dough"]
  expect not told_under_each_lock(:wetness(dough), "80").has("Final dough")
}

test "typed grams say what they did to each wetness, and then to the loaves" {
  expect typing([:loaves], cell(salt, dough), "130").told()
    == "Set Salt in Final dough at 130 g. Final dough's wetness went from 75% to 61.2%."
  expect typing([:total(salt)], cell(bread_flour, dough), "4500").told()
    == "Set Bread flour in Final dough at 4500 g. Levain's wetness went from 100% to 88.9%. "
      + "Final dough's wetness went from 75% to 75.1%. Loaves went from 12 to 12.01."
}

test "a change to the order is mentioned, unless it's what was typed" {
  expect typing([:flour(dough)], :percent(milk), "25").told()
    == "Set Milk percentage at 25%. Loaves went from 12 to 12.07."
  expect typing([:loaves, :loaf_weight], cell(water, dough), "3000").told()
    == "Set Water in Final dough at 3000 g. Final dough's wetness went from 75% to 79.5%. "
      + "Loaf weight went from 900 g to 922.5 g."
  expect typing([:wetness(dough), :total(egg), :loaves, :loaf_weight], :loaf_weight, "890").told()
    == "Set Loaf weight at 890 g."
  expect typing([:total(water)], :loaves, "12.2").told()
    == "Set Loaves at 12.2. Final dough's wetness went from 75% to 73.7%."
}

test "removing an ingredient says what else changed, but undo and redo don't" {
  var baker = Baker()
  baker.remove(:ingredient(milk))
  expect baker.told()
    == "Removed Milk. Press u to undo. Final dough's wetness went from 75% to 60.5%. "
      + "Loaves went from 12 to 10.89."
  expect baker.after("u").told() == "Undone." and baker.after("ur").told() == "Redone."

  baker.app.undo()
  baker.overtype(:loaves, "24")
  expect baker.told() == "Set Loaves at 24."
}

test "a stage that was just added or removed isn't said to have changed its wetness" {
  var adding = Baker()
  _ = adding.add_stage("Soaker")
  expect adding.told() == "Added Soaker. Type grams in its column."

  var removing = Baker()
  removing.toggle_locks([:amount(:kept(levain))])
  removing.remove(:stage(levain))
  expect removing.told()
    == "Removed Levain. Press u to undo. Final dough's wetness went from 75% to 71.4%. "
      + "Loaves went from 12 to 10.32."
}

test "dry milk isn't counted as wet" {
  var baker = Baker()
  dry_milk = baker.add_ingredient("Dry milk")
  expect baker.told().starts_with("Added Dry milk, as 0% flour and 0% water.")
  baker.overtype(cell(dry_milk, dough), "240")
  expect baker.sees([:wetness(levain), :wetness(dough)]) == "100%, 75%"
  expect baker.told() == "Set Dry milk in Final dough at 240 g. Loaves went from 12 to 12.27."
}

test "the message ends with each count of loads that changed" {
  var baker = Baker()
  for grams in ["10800", "10799.9"] { baker.set_mixer(dough, grams) }
  expect baker.told() == "Set Final dough mixer at 10799.9 g. Final dough's loads went from 1 to 2."
  baker.remove(:mixer(dough))
  expect baker.told() == "Emptied Final dough mixer. Final dough's loads went from 2 to 1."
  expect mixing(levain, "1600").told()
    == "Set Levain mixer at 1600 g. Levain's loads went from 1 to 2."

  var ordering = mixing(dough, "20000")
  ordering.overtype(:loaves, "37")
  expect ordering.told() == "Set Loaves at 37. Final dough's loads went from 1 to 2."
}

test "the loads come after the wetnesses and the loaves, in the table's order" {
  var watering = mixing(dough, "10800")
  watering.overtype(cell(water, dough), "3000")
  expect watering.told()
    == "Set Water in Final dough at 3000 g. Final dough's wetness went from 75% to 79.5%. "
      + "Loaves went from 12 to 12.3. Final dough's loads went from 1 to 2."

  var ordering = mixing(levain, "2000")
  ordering.set_mixer(dough, "20000")
  ordering.overtype(:loaves, "37")
  expect ordering.told()
    == "Set Loaves at 37. Levain's loads went from 1 to 3. Final dough's loads went from 1 to 2."
}

test "removing an ingredient tells of the loads, but undo and redo don't" {
  var baker = mixing(dough, "10000")
  baker.remove(:ingredient(milk))
  expect baker.told().ends_with("to 10.89. Final dough's loads went from 2 to 1.")
  expect baker.after("u").told() == "Undone." and baker.after("ur").told() == "Redone."
}

test "the message ends with each share and percentage that moved by over a quarter" {
  expect typing([:total(bread_flour)], :loaves, "10.2").told()
    == "Set Loaves at 10.2. Whole wheat went from 13.04% to 0%. Starter went from 2.94% to 0%."
  expect typing([], :percent(whole_wheat), "0").told()
    == "Set Whole wheat percentage at 0%. Levain's share of flour went from 12.5% to 0%. "
      + "Starter went from 2.94% to 0%."
  expect typing([:loaves, :flour(dough)], :wetness(dough), "70").told()
    == "Set Final dough wetness at 70%. Water went from 56.53% to 18.07%. "
      + "Milk went from 16.67% to 55.13%."
}

test "it leaves out the figure that was typed, and one that moved by less" {
  expect typing([], :flour_share(levain), "20").told()
    == "Set Levain share of flour at 20%. Starter went from 2.94% to 4.71%."
  expect typing([], :wetness(dough), "80").told() == "Set Final dough wetness at 80%."
}

test "exactly a quarter isn't over a quarter, and any rise from 0% is" {
  eggs = [Figure.total(egg)]
  expect typing([:total(salt), :percent(salt)], :flour(dough), each("4800", "8000"))
      .told()
      .count("Salt")
    == 0
  expect typing([:total(salt), :percent(salt)], :flour(dough), "4780")
    .told()
    .ends_with("Salt went from 2% to 2.51%.")
  expect typing(eggs, :loaves, "24").told().ends_with("Egg went from 3.33% to 1.66%.")

  var baker = Baker()
  rye = baker.add_ingredient("Rye flour")
  baker.toggle_locks([:percent(whole_wheat), :percent(starter)])
  baker.overtype(:percent(bread_flour), "85.48")
  expect baker.told().ends_with("Rye flour went from 0% to 0.01%.")
    and baker.sees([:total(rye)]) != "0 g"
}

test "an ingredient's grams aren't followed by percentages, but the flour that's in one is" {
  expect not typing([], each(cell(milk, dough), :total(milk)), "3000").told().contains("Milk went")

  var baker = Baker()
  baker.type_at(:content(bread_flour, :flour), "50")
  expect baker.told().contains("Milk went from 16.67% to 29.11%.")
}

test "f and emptying what's kept back tell of them too, after the loads" {
  var filled = Baker(sample.starting_sheet().with_mixer(dough, 20_000_0).with_mixer(levain, 2000_0))
  filled.toggle_locks([:total(egg)])
  filled.app.fill_mixer()
  expect filled.told()
    == "Set Loaves at 22. Levain's loads went from 1 to 2. Egg went from 3.33% to 1.81%."

  (kept, weight) = (Figure.amount(:kept(levain)), Figure.weight(levain))
  var emptied = Baker()
  emptied.toggle_locks([kept, :loaves])
  emptied.overtype(kept, "1500")
  emptied.toggle_locks([weight])
  emptied.empty(kept)
  expect emptied.told()
    == "Emptied Levain kept back. Levain's share of flour went from 12.5% to 25%. "
      + "Starter went from 2.94% to 5.88%."
}

test "a brioche doesn't lose its egg in silence" {
  var baker = Baker(sample.blank_sheet())
  sponge = baker.add_stage("Sponge")
  for (name, early, late) in [
    ("Flour", 1000, 4000),
    ("Milk", 700, 0),
    ("Yeast", 20, 50),
    ("Egg", 0, 2500),
    ("Butter", 0, 2500),
    ("Sugar", 0, 600),
    ("Salt", 0, 100),
  ] {
    id = baker.add_ingredient(name)
    if early > 0 { baker.overtype(cell(id, sponge), "{early}") }
    if late > 0 { baker.overtype(cell(id, dough), "{late}") } else { baker.empty(cell(id, dough)) }
  }

  baker.toggle_locks([:loaves, :loaf_weight])
  baker.overtype(:flour(dough), "5150")
  expect baker.told()
    == "Set Final dough flour at 5150 g. Sponge's share of flour went from 20% to 79.7%. "
      + "Milk went from 14% to 55.76%. Egg went from 50% to 1.56%."
}

test "a wetness comes first, then the loaves, the loads and a percentage" {
  var baker = Baker()
  baker.set_mixer(dough, "12000")
  baker.toggle_locks([cell(water, levain), :total(egg)])
  baker.overtype(:weight(levain), "2500")
  expect baker.told()
    == "Set Levain weight at 2500 g. Levain's wetness went from 100% to 59.7%. "
      + "Loaves went from 12 to 23. Final dough's loads went from 1 to 2. "
      + "Egg went from 3.33% to 1.74%."
}

test "typing a starter's own water and flour tells of each wetness" {
  var baker = Baker()
  baker.type_at(:content(starter, :water), "37.5")
  expect baker.told()
    == "Set Starter's own water at 37.5%. Levain's wetness went from 100% to 97.1%. "
      + "Final dough's wetness went from 75% to 74.6%."
  baker.type_at(:content(starter, :flour), "62.5")
  expect baker.told()
    == "Set Starter's own flour at 62.5%. Levain's wetness went from 97.1% to 94.3%. "
      + "Final dough's wetness went from 74.6% to 74.4%."
  expect baker.sees([:flour(levain), :water(levain), :total(salt)]) == "875 g, 825 g, 120.4 g"
}

test "a message about thirty ingredients is on the screen in full" {
  var baker = Baker()
  for at in 0..30 {
    baker.overtype(cell(baker.add_ingredient("Seed {at}"), dough), "60")
  }

  baker.type_at(:content(bread_flour, :flour), "50")
  expect baker.told().count(" went from 1% to ") == 30
}

test "a refusal with no lock behind it says so" {
  var baker = Baker()
  baker.try_typing(:figure(:flour_share(levain)), "101")
  expect baker.refusal().contains("No lock is in the way")
}

test "an empty stage's wetness can't be typed" {
  var baker = Baker()
  baker.try_typing(:figure(:wetness(baker.add_stage("Poolish"))), "90")
  expect baker.refusal().contains("can't be reached with the cells that are filled in")
}

fn expect_misfit(before: Baker, spot: Spot, text: Str, expected: Str) {
  var baker = copy before
  baker.try_typing(spot, text)
  expect baker.refusal() == "Refused: {expected}"
  expect (baker.app.sheet, baker.app.past) == (before.app.sheet, before.app.past)
  expect baker.app.blocking == []
}

test "a change that doesn't suit a mixer is refused, with no lock named" {
  expect_misfit(
    Baker(),
    :mixer(dough),
    "899.9",
    "Final dough mixer at 899.9 g would leave a loaf too heavy for the mixer.",
  )
  expect_misfit(
    mixing(levain, "34"),
    :mixer(levain),
    "33.9",
    "Levain mixer at 33.9 g would take Levain past 50 loads.",
  )

  var full = mixing(dough, "20000")
  full.overtype(:loaves, "1100")
  expect_misfit(
    full,
    :figure(:loaves),
    "1101",
    "Loaves at 1101 would take Final dough past 50 loads.",
  )
}
