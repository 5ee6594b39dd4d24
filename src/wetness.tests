import ./baker { Baker, cell, typing }
import ./drafts
import ./helpers { shown }
import ./recipe { IngredientId, Recipe, StageId }
import ./sample { bread_flour, dough, egg, levain, milk, salt, starter, water, whole_wheat }
import ./sheet { Sheet }

const wetness_and_flour: List<Figure> = [:wetness(dough), :flour(dough)]
const levain_column = [bread_flour, whole_wheat, water, starter].map(id => cell(id, levain))

test "with the eggs locked, more loaves have a little less egg in each" {
  baker = typing([:total(egg)], :loaves, "13")
  expect baker.sees(wetness_and_flour) == "75%, 6502.3 g"
  expect baker.sees([:total(egg), :percent(egg), :total(milk), :percent(milk), :total(salt)])
    == "200 g, 3.08%, 1083.7 g, 16.67%, 130 g"
  expect baker.sees([:flour_share(levain)]) == "12.5%"
  expect typing([:total(egg)], :loaves, "24").sees([:wetness(dough)]) == "75%"
}

test "with the starter locked, the levain stays as it is and its share gives way" {
  baker = typing([cell(starter, levain)], :loaves, "24")
  expect baker.sees(wetness_and_flour) == "75%, 12000 g"
  expect baker.sees([:total(milk), :total(egg), :total(salt)]) == "2000 g, 400 g, 240 g"
  expect baker.sees(levain_column) == "600 g, 150 g, 750 g, 200 g"
  expect baker.sees([:flour_share(levain), :percent(whole_wheat)]) == "6.3%, 13.04%"
}

test "with one flour locked, the other makes it up" {
  baker = typing([:total(bread_flour)], :loaves, "24")
  expect baker.sees(wetness_and_flour) == "75%, 12000 g"
  expect baker.sees([:total(bread_flour), :total(whole_wheat), :total(milk), :total(egg)])
    == "5200 g, 6711.8 g, 2000 g, 400 g"
  expect baker.sees([:weight(levain), :wetness(levain), :flour_share(levain)])
    == "3200 g, 100%, 12.5%"
}

test "a larger levain for the same loaves makes the same bread" {
  baker = typing([:loaves], :weight(levain), "2500")
  expect baker.sees(wetness_and_flour) == "75%, 6000 g"
  expect baker.sees([:total(milk), :total(egg), cell(water, dough)]) == "1000 g, 200 g, 2330 g"
  expect baker.sees([:wetness(levain), :flour_share(levain)]) == "100%, 19.2%"
}

test "heavier loaves from the same levain have a smaller share of it" {
  baker = typing([:loaves, :weight(levain), :loaf_weight], :loaf_weight, "1000")
  expect baker.sees(wetness_and_flour) == "75%, 6666.7 g"
  expect baker.sees([:total(milk), :flour_share(levain)]) == "1111.1 g, 11.3%"
}

// A blank sheet with these ingredients in its dough. Their ids count from 1.
fn sheet_of(weights: [(Str, Int)]) -> Sheet {
  var sheet = sample.blank_sheet()
  for at, (name, tenths) in weights {
    sheet = sheet.reshaped(drafts.add_ingredient(sheet.recipe, name))
      .overtyped(cell(IngredientId(at + 1), dough), tenths)
  }

  sheet
}

test "milk keeps the wetness when it's the wettest ingredient" {
  sheet = sheet_of([("Bread flour", 1000_0), ("Milk", 400_0), ("Eggs", 200_0), ("Salt", 20_0)])
  totals = [1, 2, 3, 4].map(id => Figure.total(IngredientId(id)))
  recipe = sheet.with_lock_toggled(totals[2]).overtyped(:weight(dough), 3240_0).recipe
  expect shown(sheet.recipe, [:wetness(dough)]) == "49.8%"
  expect shown(recipe, [:wetness(dough)]) == "49.8%"

  // The flour is 2017.35 g unrounded, and goes up so that the four come to 3240 g.
  expect shown(recipe, totals) == "2017.4 g, 982.3 g, 200 g, 40.3 g"
}

test "with the flour locked, more loaves can only be wetter" {
  baker = typing([:flour(dough)], :loaves, "13")
  expect baker.sees([cell(water, dough), :total(milk), :total(egg), :wetness(dough)])
    == "3630 g, 1000 g, 200 g, 90%"
}

test "the wetness follows the water's percentage" {
  expect typing([:total(egg)], :percent(water), "60").sees([:wetness(dough), :percent(milk)])
    == "78.5%, 16.67%"
}

test "with the water locked, neither milk nor starter is piled in, and the levain keeps its recipe" {
  watched = [:percent(milk), :percent(egg), :flour_share(levain), Figure.wetness(levain)]
  expect typing([:total(water)], :loaves, each("10", "12.2", "13", "24")).sees(watched)
    == "16.67%, 3.33%, 12.5%, 100%"
}

test "where the wetness can't be kept, a locked ingredient's percentage still gives way" {
  baker = typing([:total(water), :total(egg)], :loaves, "24")
  expect baker.sees([:percent(milk), :total(egg), :flour_share(levain)]) == "16.67%, 200 g, 12.5%"
}

test "the levain gets wetter or stiffer only if neither the dough's water nor its share will do" {
  watched = [:wetness(dough), :percent(milk), :wetness(levain), cell(water, dough)]
  expect typing([cell(water, dough)], :loaves, "13").sees(watched) == "75%, 16.67%, 100%, 2730 g"
  expect typing([cell(water, dough), :flour_share(levain)], :loaves, "13").sees(watched)
    == "75%, 16.67%, 128%, 2730 g"
  expect typing([:loaves], :weight(levain), "8000").sees(watched) == "75%, 16.67%, 80.6%, 0 g"
}

test "a change that keeps the wetness anyway keeps the percentages too" {
  baker = typing([:total(egg), :loaf_weight], :loaves, "24")
  expect baker.sees([:wetness(dough), :percent(egg), :loaf_weight]) == "75%, 3.33%, 450 g"
}

test "milk in a locked levain keeps its percentage until the dough has none left to give" {
  sheet = sample.starting_sheet()
    .with_lock_toggled(:total(milk))
    .overtyped(cell(milk, levain), 800_0)
    .with_lock_toggled(:total(milk))
    .with_lock_toggled(cell(milk, levain))
  unmoved = [Figure.wetness(dough), Figure.percent(milk)]
  expect shown(sheet.overtyped(:loaves, each(10_00, 24_00)).recipe, unmoved)
    == shown(sheet.recipe, unmoved)
  expect shown(sheet.overtyped(:loaves, 8_00).recipe, [:wetness(dough), cell(milk, dough)])
    == shown(sheet.recipe, [:wetness(dough)]) + ", 0 g"
}

test "water keeps the wetness when it all goes into an earlier stage" {
  var draft = sample.sourdough()
  for id in [water, milk, egg] { draft = drafts.empty_slot(draft, :cell(id, dough)) }
  sheet = Sheet.new(draft, [:loaf_weight, cell(salt, dough)])
  expect shown(sheet.overtyped(:loaves, 24_00).recipe, [:wetness(dough), :wetness(levain)])
    == shown(draft, [:wetness(dough), :wetness(levain)])
}

test "a dough with no flour can be sized, and so can one down to nothing" {
  sheet = sheet_of([("Water", 100_0)])
  expect sheet.overtyped(:weight(dough), 300_0).recipe.total(IngredientId(1)) == 300_0
  bread = sheet_of([("Bread flour", 100_0), ("Water", 70_0)])
  expect shown(bread.overtyped(:weight(dough), 0).recipe, wetness_and_flour) == "none, 0 g"
}

test "whichever figure is locked, the milk and the egg keep their percentages unless it's theirs" {
  start = sample.starting_sheet().with_lock_toggled(:loaves)
  (figure, reading) = each(
    (Figure.loaves, 13_00),
    (Figure.loaves, 24_00),
    (Figure.weight(levain), 1400_0),
    (Figure.weight(levain), 1900_0),
  )
  for lock in figures.all(start.recipe) {
    if lock == figure or start.locks.has(lock) or lock.reading(start.recipe) is none { continue }
    sheet = if figure is :loaves { sample.starting_sheet() } else { start }
    recipe = sheet.with_lock_toggled(lock).overtyped(figure, reading).recipe catch :conflict(_) {
      continue
    }

    for id in [milk, egg] {
      if lock == :total(id) or lock == cell(id, dough) { continue }
      expect shown(recipe, [:percent(id)]) == shown(start.recipe, [:percent(id)])
    }
  }
}

const soaker = StageId(3)
const seeds = IngredientId(8)

// The starting sourdough, with a soaker and with its loaves locked.
fn seeded() -> Sheet {
  start = sample.starting_sheet()
  draft = drafts.add_stage(drafts.add_ingredient(start.recipe, "Seeds"), "Soaker", dough)
  start.reshaped(drafts.empty_slot(draft, :cell(seeds, dough)))
    .overtyped(cell(seeds, soaker), 500_0)
    .overtyped(cell(water, soaker), 500_0)
    .with_lock_toggled(:loaves)
}

test "a heavier soaker for the same loaves has the same seeds, and more of the water" {
  sheet = seeded()
  recipe = sheet.overtyped(:weight(soaker), 1100_0).recipe
  expect shown(recipe, wetness_and_flour) == shown(sheet.recipe, wetness_and_flour)
  expect shown(recipe, [cell(seeds, soaker), cell(water, soaker), cell(water, dough)])
    == "500 g, 600 g, 2630 g"
}

const both_wetnesses: List<Figure> = [:wetness(dough), :wetness(levain)]
const kept = Figure.amount(:kept(levain))

test "a larger share from the same starter is fed flour and water" {
  baker = typing([:loaves, cell(starter, levain)], :flour_share(levain), "20")
  expect baker.sees(both_wetnesses) == "75%, 100%"
  expect baker.sees([:flour(dough), :total(milk), :weight(levain)]) == "6000 g, 1000 g, 2600 g"
  expect baker.sees([cell(water, levain), cell(water, dough)]) == "1200 g, 2280 g"
}

test "keeping more back from the same starter leaves the levain as it is, with a smaller share" {
  baker = typing([:loaves, cell(starter, levain), kept], kept, "600")
  expect baker.sees(both_wetnesses) == "75%, 100%"
  expect baker.sees(levain_column) == Baker().sees(levain_column)
  expect baker.sees([:flour(dough), :flour_share(levain), cell(water, dough)])
    == "6000 g, 9.2%, 2930 g"
}

test "more flour in the levain for the same loaves makes the same bread" {
  baker = typing([:loaves], :flour(levain), "1200")
  expect baker.sees(both_wetnesses) == "75%, 100%"
  expect baker.sees([:flour(dough), :total(milk), :weight(levain), :flour_share(levain)])
    == "6000 g, 1000 g, 2400 g, 18.3%"
}

test "a heavier or lighter levain from the same starter is as wet as it was" {
  watched = [:flour(levain), cell(water, levain), :flour_share(levain), Figure.loaves]
  heavier = typing([cell(starter, levain)], :weight(levain), "2500")
  expect heavier.sees(both_wetnesses + watched) == "75%, 100%, 1250 g, 1150 g, 12.5%, 18.4"
  lighter = typing([cell(starter, levain)], :weight(levain), "1000")
  expect lighter.sees(both_wetnesses + watched) == "75%, 100%, 500 g, 400 g, 12.5%, 6.4"
}

test "with the dough's own water locked, a larger share of the same levain brings the rest" {
  baker = typing([cell(water, dough)], :loaves, "13")
  expect baker.sees(both_wetnesses) == "75%, 100%"
  expect baker.sees([:flour(dough), :total(milk), :weight(levain), :flour_share(levain)])
    == "6500 g, 1083.3 g, 2280 g, 16%"
  expect baker.sees(levain_column) == "804.7 g, 201.2 g, 1005.9 g, 268.2 g"
}

test "with the levain's water locked, a heavier levain is stiffer, and its starter follows its flour" {
  baker = typing([cell(water, levain)], :weight(levain), "2500")
  expect baker.sees(both_wetnesses + [cell(starter, levain), :flour_share(levain)])
    == "75%, 59.7%, 368.4 g, 12.5%"
}

test "more flour in the same loaves can only be stiffer" {
  baker = typing([:loaves], :flour(dough), "6500")
  expect baker.sees(both_wetnesses + [:total(milk)]) == "61.2%, 100%, 1083.3 g"
}

test "a starter doesn't follow its levain where that would cost a wetness" {
  watched = both_wetnesses + [cell(starter, levain)]
  expect typing([:loaves, :total(water)], :weight(levain), "2500").sees(watched)
    == "75%, 100%, 200 g"
  expect typing([:loaves, :percent(water)], :weight(levain), "2500").sees(watched)
    == "75%, 100%, 191.8 g"
  expect typing([:loaves, :percent(water)], :flour_share(levain), "20").sees(watched)
    == "75%, 100%, 191.2 g"
}

test "a levain that leaves no room for the milk takes its place" {
  baker = typing([:loaves], :weight(levain), "9000")
  expect baker.sees(both_wetnesses + [:total(milk)]) == "75%, 100%, 0 g"
}

test "with the eggs locked, a stiffer dough is the same bread with less water" {
  baker = typing([:loaves, :total(egg)], :wetness(dough), "70")
  expect baker.sees([:flour(dough), :total(milk), :percent(milk), :total(egg), :percent(egg)])
    == "6172.2 g, 1028.7 g, 16.67%, 200 g, 3.24%"
  expect baker.sees([:total(salt), :flour_share(levain), :wetness(levain)])
    == "123.4 g, 12.5%, 100%"
}

test "with the eggs locked, a wetter dough keeps its milk" {
  baker = typing([:loaves, :total(egg)], :wetness(dough), each("76", "77", "80"))
  expect baker.sees([:percent(milk), :flour_share(levain), :wetness(levain)])
    == "16.67%, 12.5%, 100%"
}

test "milk isn't piled in to keep a wetness that's locked" {
  baker = typing([:wetness(dough), :total(egg)], :loaves, "12.2")
  expect baker.sees([:percent(milk), :flour_share(levain)]) == "16.67%, 12.5%"
}

test "with the dough's own water locked, the levain's share gives a typed wetness" {
  watched = [:percent(milk), :wetness(levain), Figure.flour_share(levain)]
  locks = [:loaves, cell(water, dough)]
  expect typing(locks, :wetness(dough), "80").sees(watched) == "16.67%, 100%, 16.2%"
  expect typing(locks, :wetness(dough), "70").sees(watched) == "16.67%, 100%, 8.8%"
}

test "seeds aren't piled in for the water in their soaker" {
  var sheet = seeded()
  for lock in [cell(water, dough), :total(milk), :total(egg), :flour_share(levain)] {
    sheet = sheet.with_lock_toggled(lock)
  }

  recipe = sheet.overtyped(:wetness(dough), 90_0).recipe
  expect shown(recipe, [:percent(seeds), :wetness(levain)]) == "8.33%, 100%"
}

test "milk is piled in when the locks leave no other way" {
  locks = [:flour(dough), :total(water), :total(starter), Figure.percent(egg)]
  baker = typing(locks, :wetness(dough), "89.5")
  expect baker.sees([:total(milk), :wetness(levain)]) == "2000 g, 100%"
}

test "an answer that can't be bettered stays as it was" {
  baker = typing([:loaves, :total(water)], :wetness(dough), "70")
  expect baker.sees([:total(milk), :flour_share(levain), :wetness(levain)])
    == "798.4 g, 12.5%, 100%"
}

test "once a typed wetness has taken all the dough's own water, the levain gives way before the milk" {
  watched = [cell(water, dough), :total(milk), :flour_share(levain)]
  expect typing([:flour(dough)], :wetness(dough), "20").sees(watched) == "0 g, 1000 g, 3%"

  // The milk and the eggs alone come to 17%.
  expect typing([:flour(dough)], :wetness(dough), "16").sees(watched) == "0 g, 69 g, 12.5%"
}

test "a starter that keeps its percentage isn't piled in, so it spares the milk" {
  locks = [:wetness(dough), :percent(water), Figure.total(salt)]
  baker = typing(locks, :flour_share(levain), "7.5")
  expect baker.sees([:percent(milk), :percent(starter), :wetness(levain)]) == "16.67%, 2.94%, 100%"
}

test "when the flours' percentages force more starter in, the dough keeps its wetness" {
  locks = [kept, cell(milk, dough), :percent(whole_wheat)]
  expect typing(locks, :percent(bread_flour), "64.11").sees([:wetness(dough)]) == "75%"
}

test "with all the water locked, a wetter dough has less flour, and no more milk, egg or starter" {
  locks = [:percent(salt), :total(salt), :weight(levain), :flour_share(levain), Figure.total(water)]
  expect typing(locks, :wetness(dough), "82.5")
      .sees([:percent(milk), :percent(egg), :total(starter)])
    == "16.67%, 3.33%, 175.9 g"
}

test "a little more salt doesn't drown a levain whose share is locked" {
  baker = typing([cell(bread_flour, levain), :flour_share(levain)], cell(salt, dough), "136.8")
  expect baker.sees(both_wetnesses + [:weight(levain), :loaves]) == "75%, 100%, 1910 g, 13.68"
}

test "flours that leave room for more starter don't bring 400 kg of water with it" {
  baker = typing([cell(salt, dough), :percent(whole_wheat)], :percent(bread_flour), "64.11")
  expect baker.sees(both_wetnesses + [:weight(levain), :loaves]) == "75%, 100%, 7160 g, 12"
}

test "a salted levain isn't filled with salt to keep its wetness" {
  salted = sample.starting_sheet().overtyped(cell(salt, levain), 30_0)
  recipe = salted.with_lock_toggled(cell(water, levain)).overtyped(:flour(levain), 840_0).recipe
  expect recipe.total(salt) < 150_0 and recipe.weight(dough) < 12_000_0
}

// Once these are toggled, the order is for 12 loaves at 75%, of any weight.
const any_loaf_weight: List<Figure> = [:wetness(dough), :loaves, :loaf_weight]

test "lighter loaves keep their milk, with the wetness and the eggs locked" {
  baker = typing(any_loaf_weight + [:total(egg)], :loaf_weight, "890")
  expect baker.sees([:flour(dough), :total(milk), :percent(milk), :total(egg), :wetness(levain)])
    == "5933 g, 988.8 g, 16.67%, 200 g, 100%"
}

test "lighter loaves keep their milk, with the wetness and the starter or the levain locked" {
  lock = each(Figure.total(starter), Figure.weight(levain))
  baker = typing(any_loaf_weight + [lock], :loaf_weight, "890")
  expect baker.sees([:flour(dough), :total(milk), :total(egg), :wetness(levain)])
    == "5933.3 g, 988.9 g, 197.8 g, 100%"
}

test "fewer loaves or more salt keep the milk, with the wetness and the eggs locked" {
  locks = [:wetness(dough), Figure.total(egg)]
  expect typing(locks, :loaves, "11.9").sees([:total(milk)]) == "991.6 g"
  saltier = typing(locks + [:loaves, :percent(salt)], :percent(salt), "2.5")
  expect saltier.sees([:total(milk), :total(salt)]) == "997.2 g, 149.6 g"
}

test "fewer loaves keep their milk, when a lock on one of the egg's cells holds its percentage up" {
  var sheet =
    sample.starting_sheet().overtyped(cell(egg, dough), 0).overtyped(cell(egg, levain), 200_0)
  for lock in [cell(egg, levain), :weight(levain), :wetness(dough)] {
    sheet = sheet.with_lock_toggled(lock)
  }

  unmoved = [:percent(milk), :total(egg), Figure.wetness(levain)]
  expect shown(sheet.overtyped(:loaves, 11_90).recipe, unmoved) == shown(sheet.recipe, unmoved)
}

test "the milk still gives way where it would take less starter to spare it" {
  baker = typing([:wetness(dough), :total(water)], :flour(dough), "5994")
  expect baker.sees([:total(milk), :total(starter)]) == "995.1 g, 199.8 g"
}

test "100 kg of levain isn't kept back to spare the eggs" {
  locks = [:percent(whole_wheat), :percent(water), :total(salt), cell(bread_flour, dough)]
  baker = typing(locks + [:wetness(dough), kept], :percent(milk), "18.33")
  expect baker.sees([kept, :total(egg)]) == "200 g, 84.2 g"
}
