import ./baker { Baker, cell, two_builds }
import ./figures { Figure }
import ./helpers { shown }
import ./sample { bread_flour, dough, egg, levain, milk, salt, starter, water, whole_wheat }

const order: List<Figure> = [:loaves, :loaf_weight]

test "a new poolish can have a share of the flour, in the same batch" {
  var baker = Baker()
  baker.toggle_locks(each([], order))
  poolish = baker.add_stage("Poolish")
  for id in [bread_flour, water] { baker.overtype(cell(id, poolish), "0") }
  baker.overtype(:flour_share(poolish), "20")
  expect baker.sees(order + [:wetness(dough), cell(bread_flour, poolish)])
    == "12, 900 g, 75%, 1200 g"
}

test "a new poolish can have its share and then its wetness, and the dough gives up the water" {
  var baker = Baker()
  poolish = baker.add_stage("Poolish")
  for id in [bread_flour, water] { baker.overtype(cell(id, poolish), "0") }
  baker.overtype(:flour_share(poolish), "20")
  baker.overtype(:wetness(poolish), "100")
  expect baker.sees([cell(bread_flour, poolish), cell(water, poolish), cell(water, dough), :loaves])
    == "1200 g, 1200 g, 1530 g, 12"
  expect baker.told() == "Set Poolish wetness at 100%."
}

test "a scald of plain water keeps its weight when it's given a wetness" {
  var baker = Baker()
  scald = baker.add_stage("Scald")
  baker.overtype(cell(whole_wheat, scald), "0")
  baker.overtype(cell(water, scald), "500")
  baker.overtype(:wetness(scald), "200")
  expect baker.sees([:weight(scald), cell(whole_wheat, scald), cell(water, scald)])
    == "500 g, 166.7 g, 333.3 g"
  expect baker.sees([cell(whole_wheat, dough), cell(water, dough)]) == "483.3 g, 2896.7 g"
  expect baker.told() == "Set Scald wetness at 200%. Scald's share of flour went from 0% to 2.8%."
}

test "a levain can be taken out and brought back, in the same batch" {
  var baker = Baker()
  baker.toggle_locks([:amount(:kept(levain))])
  baker.empty(:amount(:kept(levain)))
  for share in ["0", "12.5"] { baker.overtype(:flour_share(levain), share) }
  expect baker.sees(order + [:wetness(dough)]) == "12, 900 g, 75%"
}

test "a scald can be given its rye by a percentage, in the same batch" {
  var baker = Baker()
  (scald, rye) = (baker.add_stage("Scald"), baker.add_ingredient("Rye flour"))
  baker.empty(cell(rye, dough))
  baker.overtype(cell(rye, scald), "0")
  baker.overtype(cell(water, scald), "500")
  baker.overtype(:percent(rye), "10")
  expect baker.sees([:loaves, :wetness(dough), cell(rye, scald)]) == "12.56, 83.3%, 600 g"
}

test "with a levain in two builds, less bread flour leaves the same batch at the same wetnesses" {
  (start, first) = two_builds()
  var baker = copy start
  baker.toggle_locks([:percent(whole_wheat)] + each([], [Figure.loaves]))
  baker.overtype(:percent(bread_flour), each("84", "82"))
  expect baker.sees(order + [first, levain, dough].map(stage => Figure.wetness(stage)))
    == "12.02, 900 g, 100%, 100%, 75%"
  expect baker.sees([milk, egg, salt].map(id => Figure.percent(id))) == "16.64%, 3.33%, 2%"
}

test "however much starter the flours call for, the dough is no soup and no scrap" {
  start = each(sample.starting_sheet(), two_builds().0.app.sheet)
  var sheet = start.with_lock_toggled(:percent(whole_wheat))
  if each(false, true) { sheet = sheet.with_lock_toggled(:loaves) }
  for reading in 60_00..85_40 by 25 {
    recipe = sheet.overtyped(:percent(bread_flour), reading).recipe
    expect shown(recipe, [:wetness(dough)]) == "75%" and recipe.weight(dough) >= 3600_0
  }
}

test "a starter that the flours call for doesn't have to keep its grams" {
  var baker = Baker()
  baker.toggle_locks([:percent(whole_wheat)])
  baker.overtype(:percent(bread_flour), "80")
  expect baker.sees([:loaves, :wetness(levain), :wetness(dough)]) == "12, 100%, 75%"
}

test "the batch still shrinks for a wetness that the whole of it would lose" {
  var baker = Baker()
  baker.toggle_locks([cell(water, levain)])
  baker.overtype(:flour_share(levain), "50")
  expect baker.sees([:loaves, :wetness(levain), :wetness(dough)]) == "3, 100%, 75%"
}

test "a dough that's a little wetter is no soup, and doesn't cost the levain its starter" {
  var baker = Baker()
  baker.toggle_locks([:total(water), :flour(levain), :loaves])
  baker.overtype(:percent(egg), "4.09")
  expect baker.sees([cell(starter, levain), :wetness(dough)]) == "200 g, 75.9%"
}
