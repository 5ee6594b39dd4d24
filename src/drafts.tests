import ./baker { Baker }
import ./figures { Figure }
import ./helpers { sample_with, shown }
import ./sample { bread_flour, dough, egg, levain, milk, salt, starter, water }

const dough_water = Figure.amount(:cell(water, dough))

test "a new ingredient's water is counted as soon as its percentage is typed" {
  start = sample_with([:wetness(dough), :flour(dough)])
  added = start.reshaped(add_ingredient(start.recipe, "Honey"))
  honey = added.recipe.ingredients[7].id
  expect shown(added.overtyped(:percent(honey), 10_00).recipe, [:total(honey), dough_water])
    == "600 g, 2628 g"
}

test "water takes the place of an ingredient that's removed, if the wetness is locked" {
  start = sample_with([:wetness(dough), :percent(salt)])
  expect shown(start.reshaped(remove_ingredient(start.recipe, egg)).recipe, [dough_water])
    == "2880 g"
  expect start.reshaped(remove_ingredient(start.recipe, salt)) fails :locked(:percent(_))
}

test "removing the only water is refused while the wetness is locked" {
  start = sample_with([:wetness(levain), :total(starter), :flour(levain)])
  expect start.reshaped(remove_ingredient(start.recipe, water)) fails :conflict(_)
}

test "changing what an ingredient holds keeps the locks" {
  start = sample_with([:wetness(dough)])
  draft = set_content(start.recipe, milk, :water, 900) else panic("that fits")
  expect shown(start.reshaped(draft).recipe, [dough_water]) == "2700 g"
  expect set_content(start.recipe, milk, :flour, 131) is none
}

test "a starter can be built in two stages, and scales as one" {
  var baker = Baker(sample_with([]))
  first = baker.add_first_build()
  sheet = baker.app.sheet
  expect shown(sheet.recipe, [:weight(levain), :flour(dough)]) == "1900 g, 6100 g"
  doubled = sheet.overtyped(:weight(dough), 22_000_0).recipe

  // Twice 189.47 g, each weighed as 189.5 g.
  expect shown(doubled, [:weight(levain), :weight(first)]) == "3600 g, 379 g"
}

test "what went into a stage that's removed goes on to the next" {
  var baker = Baker(sample_with([]))
  first = baker.add_first_build()
  sheet = baker.app.sheet
  after = sheet.reshaped(remove_stage(sheet.recipe, levain) else panic("it isn't the dough")).recipe
  expect after.stage(first).into == dough
    and shown(after, [:total(starter), :weight(dough)]) == "0 g, 9500 g"
  expect remove_stage(after, dough) is none and reroute(after, first) is none
}

test "keeping nothing back makes a smaller levain and the same dough" {
  start = sample_with([])
  after = start.keeping_nothing_back(levain)
  expect shown(after.recipe, [:weight(levain), :weight(dough), :amount(:kept(levain))])
    == "1500 g, 10800 g, none"
}
