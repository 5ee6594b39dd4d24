// The numbers that a baker can read, lock and overtype.
import ./numbers { Places }
import ./recipe { IngredientId, Recipe, Slot, StageId, nanograms_per_tenth }

pub type Figure =
  | amount(Slot)
  | total(IngredientId)
  | weight(StageId)
  | flour(StageId)
  | water(StageId)
  | percent(IngredientId)  // what reaches the dough, against the dough's flour
  | wetness(StageId)       // water against flour
  | flour_share(StageId)   // how much of the dough's flour has been through the stage
  | loaves
  | loaf_weight

pub table Unit | places: Places | suffix: Str | hint: Str {
  grams        | 1              | " g"        | " (g)"
  fine_percent | 2              | "%"         | " (%)"
  percent      | 1              | "%"         | " (%)"
  count        | 2              | ""          | ""
}

pub fn Figure.unit(self) -> Unit {
  match self {
    :amount(_) | :total(_) | :weight(_) | :flour(_) | :water(_) | :loaf_weight => :grams
    :percent(_) => :fine_percent
    :wetness(_) | :flour_share(_) => :percent
    :loaves => :count
  }
}

// The figure as it's shown, as a count of its last decimal place. An empty cell has none, and nor
// has a percentage of no flour.
pub fn Figure.reading(self, recipe: Recipe) -> Int? {
  // **It adds up.** The total that's shown is the sum of the cells that are shown.
  claim if self is :total(id) {
    result
      == some(recipe.stages.sum(stage => recipe.amounts.get(:cell(id, stage.id))?.tenths else 0))
  }

  claim if self is :amount(slot) { result == recipe.amounts.get(slot)?.tenths }

  dough = recipe.dough()
  match self {
    :amount(slot) => (try recipe.amounts.get(slot)).tenths
    :total(ingredient) => recipe.total(ingredient)
    :weight(stage) => recipe.weight(stage)
    :flour(stage) => to_tenths(recipe.part_in(:flour, stage))
    :water(stage) => to_tenths(recipe.part_in(:water, stage))
    :percent(id) =>
      ratio(recipe.part_in(:ingredient(id), dough), recipe.part_in(:flour, dough), 100_00)
    :wetness(stage) => ratio(recipe.part_in(:water, stage), recipe.part_in(:flour, stage), 100_0)
    :flour_share(stage) => ratio(recipe.flour_through(stage), recipe.part_in(:flour, dough), 100_0)
    :loaves => ratio(recipe.exact_weight(dough), recipe.loaf, 1_00)
    :loaf_weight => to_tenths(recipe.loaf)
  }
}

pub fn to_tenths(nanograms: Int) -> Int { rounded(nanograms, nanograms_per_tenth) }

// Nothing is measured against less than a tenth of a gram, give or take the solver's last digits.
fn ratio(part: Int, whole: Int, scale: Int) -> Int? {
  if whole < nanograms_per_tenth - 1000 { return none }
  rounded(i128(part) * scale, whole)
}

// Rounds up from 0.499 and not from 0.5. Recipes are full of exact halves, such as 2.125%, and the
// solver's last digits would tip those back and forth.
fn rounded(part: i128, whole: Int) -> Int {
  Int((part * 1000 + i128(whole) * 501) / (i128(whole) * 1000))
}

// A reading with its unit, as in "72.5%" or "900 g".
pub fn Figure.quantity(self, reading: Int) -> Text {
  "{numbers.format_short(reading, @unit().places)}{@unit().suffix}"
}

// What messages call the figure.
pub fn Figure.name(self, recipe: Recipe) -> Text {
  match self {
    :amount(:cell(id, stage)) => "{recipe.ingredient(id).name} in {recipe.stage(stage).name}"
    :amount(:kept(stage)) => "{recipe.stage(stage).name} kept back"
    :total(id) => "{recipe.ingredient(id).name} total"
    :weight(stage) => "{recipe.stage(stage).name} weight"
    :flour(stage) => "{recipe.stage(stage).name} flour"
    :water(stage) => "{recipe.stage(stage).name} water"
    :percent(id) => "{recipe.ingredient(id).name} percentage"
    :wetness(stage) => "{recipe.stage(stage).name} wetness"
    :flour_share(stage) => "{recipe.stage(stage).name} share of flour"
    :loaves => "Loaves"
    :loaf_weight => "Loaf weight"
  }
}

// Every figure of a recipe, including its empty cells.
pub fn all(recipe: Recipe) -> List<Figure> {
  var figures: List<Figure> = [:loaves, :loaf_weight]
  for ingredient in recipe.ingredients {
    for stage in recipe.stages { figures.push(:amount(:cell(ingredient.id, stage.id))) }
    figures.extend([:total(ingredient.id), :percent(ingredient.id)])
  }

  for stage in recipe.stages {
    figures.extend([:weight(stage.id), :flour(stage.id), :water(stage.id), :wetness(stage.id)])
    if stage.into is not none {
      figures.extend([:amount(:kept(stage.id)), :flour_share(stage.id)])
    }
  }

  figures
}
