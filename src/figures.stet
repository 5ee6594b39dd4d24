// The numbers that a baker can read, lock and overtype.
import ./numbers { Places }
import ./recipe { IngredientId, Recipe, Slot, StageId, nanograms_per_tenth }

pub type Figure =
  | amount(Slot)
  | total(IngredientId)
  | weight(StageId)
  | flour(StageId)
  | water(StageId)
  | percent(IngredientId)  // what reaches the dough, against the dough's flour
  | wetness(StageId)       // water against flour
  | flour_share(StageId)   // how much of the dough's flour has been through the stage
  | loaves
  | loaf_weight

pub table Unit | places: Places | suffix: Str | hint: Str {
  grams        | 1              | " g"        | " (g)"
  fine_percent | 2              | "%"         | " (%)"
  percent      | 1              | "%"         | " (%)"
  count        | 2              | ""          | ""
}

pub fn Figure.unit(self) -> Unit {
  match self {
    :amount(_) | :total(_) | :weight(_) | :flour(_) | :water(_) | :loaf_weight => :grams
    :percent(_) => :fine_percent
    :wetness(_) | :flour_share(_) => :percent
    :loaves => :count
  }
}

// The ingredient whose grams this figure is, if it's one of its cells or its Total.
pub fn Figure.grams_of(self) -> IngredientId? {
  if self is :amount(:cell(id, _)) | :total(id) { id } else { none }
}

pub fn Figure.is_ingredient_grams(self) -> Bool { @grams_of() is not none }

// Whether a reading is `part / whole` to the nearest whole number, as `rounded` explains. A part is
// only negative if more is kept back than is mixed, which no sheet allows.
spec fn is_nearest(reading: Int?, part: Int, whole: Int) -> Bool {
  reading is some(shown)
    and (part < 0 or -499 * whole < 1000 * (shown * whole - part) <= 501 * whole)
}

// The same for a percentage or a count, of which there's none if the whole is under 0.1 g.
spec fn is_ratio(reading: Int?, part: Int, whole: Int) -> Bool {
  if whole < 99_999_000 { reading is none } else { is_nearest(reading, part, whole) }
}

// The figure as it's shown, as a count of its last decimal place. An empty cell has none, and nor
// has a percentage of no flour.
pub fn Figure.reading(self, recipe: Recipe) -> Int? {
  // **It adds up.** The total that's shown is the sum of the cells that are shown.
  claim if self is :total(id) {
    result
      == some(recipe.stages.sum(stage => recipe.amounts.get(:cell(id, stage.id))?.tenths else 0))
  }

  claim if self is :amount(slot) { result == recipe.amounts.get(slot)?.tenths }

  // **What's shown is what was followed,** from bowl to bowl.
  spec last = recipe.stages.size - 1
  claim every at, stage in recipe.stages {
    if recipe.has_distinct_stages() {
      match self {
        :weight(id) if id == stage.id =>
          result == some(recipe.follow_weight(:tenths)[at].mixed.weight)
        :flour(id) if id == stage.id =>
          is_nearest(result, recipe.follow(:flour)[at].mixed.part, 100_000_000)
        :water(id) if id == stage.id =>
          is_nearest(result, recipe.follow(:water)[at].mixed.part, 100_000_000)
        :wetness(id) if id == stage.id => is_ratio(
          result,
          100_0 * recipe.follow(:water)[at].mixed.part,
          recipe.follow(:flour)[at].mixed.part,
        )
        :flour_share(id) if id == stage.id => is_ratio(
          result,
          100_0 * recipe.follow_flour_of(at)[last].mixed.part,
          recipe.follow(:flour)[last].mixed.part,
        )
        :percent(id) => is_ratio(
          result,
          100_00 * recipe.follow(:ingredient(id))[last].mixed.part,
          recipe.follow(:flour)[last].mixed.part,
        )
        :loaves =>
          is_ratio(result, 1_00 * recipe.follow_weight(:nanograms)[last].mixed.weight, recipe.loaf)
        :loaf_weight => is_nearest(result, recipe.loaf, 100_000_000)
        else => true
      }
    }
  }

  dough = recipe.dough()
  match self {
    :amount(slot) => (try recipe.amounts.get(slot)).tenths
    :total(ingredient) => recipe.total(ingredient)
    :weight(stage) => recipe.weight(stage)
    :flour(stage) => to_tenths(recipe.part_in(:flour, stage))
    :water(stage) => to_tenths(recipe.part_in(:water, stage))
    :percent(id) =>
      ratio(recipe.part_in(:ingredient(id), dough), recipe.part_in(:flour, dough), 100_00)
    :wetness(stage) => ratio(recipe.part_in(:water, stage), recipe.part_in(:flour, stage), 100_0)
    :flour_share(stage) => ratio(recipe.flour_through(stage), recipe.part_in(:flour, dough), 100_0)
    :loaves => ratio(recipe.exact_weight(dough), recipe.loaf, 1_00)
    :loaf_weight => to_tenths(recipe.loaf)
  }
}

pub fn to_tenths(nanograms: Int) -> Int { rounded(nanograms, nanograms_per_tenth) }

// Nothing is measured against less than a tenth of a gram, give or take the solver's last digits.
fn ratio(part: Int, whole: Int, scale: Int) -> Int? {
  claim is_ratio(result, scale * part, whole)

  if whole < nanograms_per_tenth - 1000 { return none }
  rounded(i128(part) * scale, whole)
}

// Rounds up from 0.499 and not from 0.5. Recipes are full of exact halves, such as 2.125%, and the
// solver's last digits would tip those back and forth.
fn rounded(part: i128, whole: Int) -> Int {
  claim if whole > 0 { is_nearest(result, part, whole) }

  Int((part * 1000 + i128(whole) * 501) / (i128(whole) * 1000))
}

// A reading with its unit, as in "72.5%" or "900 g".
pub fn Figure.quantity(self, reading: Int) -> Text {
  "{numbers.format_short(reading, @unit().places)}{@unit().suffix}"
}

// What messages call the figure.
pub fn Figure.name(self, recipe: Recipe) -> Text {
  match self {
    :amount(:cell(id, stage)) => "{recipe.ingredient(id).name} in {recipe.stage(stage).name}"
    :amount(:kept(stage)) => "{recipe.stage(stage).name} kept back"
    :total(id) => "{recipe.ingredient(id).name} total"
    :weight(stage) => "{recipe.stage(stage).name} weight"
    :flour(stage) => "{recipe.stage(stage).name} flour"
    :water(stage) => "{recipe.stage(stage).name} water"
    :percent(id) => "{recipe.ingredient(id).name} percentage"
    :wetness(stage) => "{recipe.stage(stage).name} wetness"
    :flour_share(stage) => "{recipe.stage(stage).name} share of flour"
    :loaves => "Loaves"
    :loaf_weight => "Loaf weight"
  }
}

// Every figure of a recipe, including its empty cells.
pub fn all(recipe: Recipe) -> List<Figure> {
  var figures: List<Figure> = [:loaves, :loaf_weight]
  for ingredient in recipe.ingredients {
    for stage in recipe.stages { figures.push(:amount(:cell(ingredient.id, stage.id))) }
    figures.extend([:total(ingredient.id), :percent(ingredient.id)])
  }

  for stage in recipe.stages {
    figures.extend([:weight(stage.id), :flour(stage.id), :water(stage.id), :wetness(stage.id)])
    if stage.into is not none {
      figures.extend([:amount(:kept(stage.id)), :flour_share(stage.id)])
    }
  }

  figures
}
