import ./baker { Baker, cell }
import ./sample { dough, levain, milk, salt, water }
import ./figures

test "a salted levain gets wetter, and doesn't take the dough's salt" {
  var baker = Baker()
  baker.overtype(cell(salt, levain), "15")
  baker.toggle_locks([:loaves, :flour(levain)])
  baker.overtype(:weight(levain), "1800")
  expect baker.sees([cell(salt, levain), :wetness(dough), :percent(salt), :percent(milk)])
    == "15 g, 75%, 2%, 16.67%"
  expect baker.told() == "Set Levain weight at 1800 g. Levain's wetness went from 100% to 110.2%."
}

test "a yeasted levain gets stiffer, and the batch doesn't swell to make room for yeast" {
  var baker = Baker()
  yeast = baker.add_ingredient("Yeast")
  baker.overtype(cell(yeast, levain), "2")
  baker.toggle_locks([cell(water, levain)])
  baker.overtype(:weight(levain), "2500")
  expect baker.sees([cell(yeast, levain)]) == "3.7 g"
  expect baker.told()
    == "Set Levain weight at 2500 g. Levain's wetness went from 100% to 59.8%. "
      + "Loaves went from 12 to 23."
}

test "a poolish whose flour is locked gets wetter, and keeps its pinch of yeast" {
  var baker = Baker(sample.blank_sheet())
  baker.overtype(:loaf_weight, "350")
  poolish = baker.add_stage("Poolish")
  var cells = List<figures.Figure>()
  for (name, early, late) in [("Flour", 3300, 6700), ("Water", 3300, 3300), ("Yeast", 2, 35)] {
    id = baker.add_ingredient(name)
    baker.overtype(cell(id, poolish), "{early}")
    baker.overtype(cell(id, dough), "{late}")
    cells.push(cell(id, poolish))
  }

  baker.overtype(cell(baker.add_ingredient("Salt"), dough), "200")
  baker.toggle_locks([cells[0]])
  baker.overtype(:weight(poolish), "7000")
  expect baker.sees(cells + [:loaves]) == "3300 g, 3698 g, 2 g, 48.11"
  expect baker.told() == "Set Poolish weight at 7000 g. Poolish's wetness went from 100% to 112.1%."
}
