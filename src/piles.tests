import ./baker { Baker, cell }
import ./sample { bread_flour, dough, egg, levain, milk, salt, starter, water }

test "a salted levain gets wetter, and doesn't take the dough's salt" {
  var baker = Baker()
  baker.overtype(cell(salt, levain), "15")
  baker.toggle_locks([:loaves, :flour(levain)])
  baker.overtype(:weight(levain), "1800")
  expect baker.sees([cell(salt, levain), :wetness(dough), :percent(salt), :percent(milk)])
    == "15 g, 75%, 2%, 16.67%"
  expect baker.told() == "Set Levain weight at 1800 g. Levain's wetness went from 100% to 110.2%."
}

test "a weight that the locks leave only salt to give is accepted, and refused if there's no salt" {
  locks: [Figure] = [:flour(levain), :wetness(levain)]
  var plain = Baker()
  plain.toggle_locks(locks)
  plain.try_typing(:figure(:weight(levain)), "1800")
  expect plain.refusal()
    == "Refused: Levain weight at 1800 g would move a locked figure. "
      + "Conflicting locks: Levain flour (850 g), Levain wetness (100%)."

  var salted = Baker()
  salted.overtype(cell(salt, levain), "15")
  salted.toggle_locks(locks)
  salted.overtype(:weight(levain), "1800")
  expect salted.sees([cell(salt, levain)]) == "101.8 g"
  expect salted.told() == "Set Levain weight at 1800 g. Loaves went from 12 to 12.08."
}

test "a yeasted levain gets stiffer, and the batch doesn't swell to make room for yeast" {
  var baker = Baker()
  yeast = baker.add_ingredient("Yeast")
  baker.overtype(cell(yeast, levain), "2")
  baker.toggle_locks([cell(water, levain)])
  baker.overtype(:weight(levain), "2500")
  expect baker.sees([cell(yeast, levain)]) == "3.7 g"
  expect baker.told()
    == "Set Levain weight at 2500 g. Levain's wetness went from 100% to 59.8%. "
      + "Loaves went from 12 to 23."
}

// A poolish with 2 g of yeast, and a dough of 350 g loaves. Returns the poolish and its cells too.
fn yeasted_poolish() -> (Baker, StageId, List<Figure>) {
  var baker = Baker(sample.blank_sheet())
  baker.overtype(:loaf_weight, "350")
  poolish = baker.add_stage("Poolish")
  var cells = List<Figure>()
  for (name, early, late) in [("Flour", 3300, 6700), ("Water", 3300, 3300), ("Yeast", 2, 35)] {
    id = baker.add_ingredient(name)
    baker.overtype(cell(id, poolish), "{early}")
    baker.overtype(cell(id, dough), "{late}")
    cells.push(cell(id, poolish))
  }

  baker.overtype(cell(baker.add_ingredient("Salt"), dough), "200")
  (baker, poolish, cells)
}

test "a poolish whose flour is locked gets wetter, and keeps its pinch of yeast" {
  (start, poolish, cells) = yeasted_poolish()
  var baker = copy start
  baker.toggle_locks([cells[0]])
  baker.overtype(:weight(poolish), "7000")
  expect baker.sees(cells + [:loaves]) == "3300 g, 3698 g, 2 g, 48.11"
  expect baker.told() == "Set Poolish weight at 7000 g. Poolish's wetness went from 100% to 112.1%."
}

test "with its wetness locked too, only yeast can make a poolish heavier" {
  (start, poolish, cells) = yeasted_poolish()
  var baker = copy start
  baker.toggle_locks([cells[0], :wetness(poolish)])
  baker.overtype(:weight(poolish), "7000")
  expect baker.sees(cells) == "3300 g, 3300 g, 400 g"
  expect baker.told()
    == "Set Poolish weight at 7000 g. Loaves went from 48.11 to 520.06. "
      + "Poolish's share of flour went from 33% to 3.1%."
}

test "a starter isn't piled in either, though its percentage is locked" {
  var baker = Baker()
  baker.toggle_locks([:percent(starter), cell(water, levain)])
  baker.overtype(:weight(levain), "2500")
  expect baker.sees([cell(starter, levain), :wetness(levain), :loaves]) == "368.4 g, 59.7%, 23.05"
}

test "a locked wetness is kept with water, and not with the dough's milk" {
  var baker = Baker()
  baker.overtype(cell(milk, levain), "100")
  baker.toggle_locks([:percent(milk), :wetness(levain)])
  baker.overtype(cell(bread_flour, levain), "700")
  expect baker.sees([cell(milk, levain), cell(water, levain)]) == "100 g, 860.2 g"
}

test "water takes the place of an egg that's taken out of the levain, if its wetness is locked" {
  var baker = Baker()
  for id in [milk, egg] { baker.overtype(cell(id, levain), "100") }
  baker.toggle_locks([:percent(milk), :wetness(levain)])
  baker.empty(cell(egg, levain))
  expect baker.sees([cell(milk, levain), cell(water, levain)]) == "100 g, 825 g"
}

test "a starter that the typed figure calls for isn't diluted with flour" {
  var baker = Baker()
  baker.toggle_locks([:flour(dough), cell(water, levain)])
  baker.overtype(:water(levain), "1317.5")
  expect baker.sees([cell(starter, levain), :wetness(levain)]) == "1135 g, 100%"
}

test "seeds that are typed into the levain aren't diluted either" {
  var baker = Baker()
  (seeds, soaker) = (baker.add_ingredient("Seeds"), baker.add_stage("Soaker", before: levain))
  baker.reroute(soaker)
  baker.overtype(cell(seeds, soaker), "400")
  baker.toggle_locks([:wetness(dough), :weight(levain)])
  baker.overtype(cell(seeds, levain), "100")
  expect baker.sees([:flour(levain), cell(seeds, soaker)]) == "850 g, 400 g"
}

test "seeds go into a soaker beyond its recipe to keep their percentage" {
  var baker = Baker()
  (seeds, soaker) = (baker.add_ingredient("Seeds"), baker.add_stage("Soaker"))
  baker.empty(cell(seeds, dough))
  baker.overtype(cell(seeds, soaker), "500")
  baker.overtype(cell(water, soaker), "500")
  baker.toggle_locks([:loaves])
  baker.overtype(:weight(soaker), "900")
  expect baker.sees([cell(seeds, soaker), cell(water, soaker)]) == "500 g, 400 g"

  baker.toggle_locks([:loaves, :weight(soaker)])
  baker.overtype(:loaves, "15")
  expect baker.sees([cell(seeds, soaker), :percent(seeds), :wetness(dough)])
    == "572 g, 8.33%, 83.3%"
}
