// A line about the spot under the cursor, which above all shows where flour and water are hidden.
import ./figures { Figure, to_tenths }
import ./grid { Spot }
import ./numbers
import ./recipe { Part, Recipe, StageId }

pub fn about(spot: Spot, recipe: Recipe) -> Text {
  match spot {
    :blank | :label(_) => ""
    :ingredient(_) => "Enter renames this ingredient, and x removes it."
    :stage(_) => "Enter renames this stage, and x removes it."
    :content(id, part) =>
      "How much of the weight of {recipe.ingredient(id).name} counts as {noun(part)}."
    :carried_in(_) => "What earlier stages bring to this one, after any is kept back."
    :destination(_) => "The stage that this one is mixed into. Enter picks another."
    :mixer(id) => "The most of {recipe.stage(id).name} that you can mix at once. Type its grams, or x for no limit."
    :loads(id) =>
      "How many loads {recipe.stage(id).name} is mixed in. Loads that repeat share a card."
    :figure(figure) => about_figure(figure, recipe)
  }
}

fn about_figure(figure: Figure, recipe: Recipe) -> Text {
  match figure {
    :flour(stage) => sources(:flour, stage, recipe)
    :water(stage) | :wetness(stage) => sources(:water, stage, recipe)
    :total(id) | :percent(id) => {
      baked = grams(recipe.part_in(:ingredient(id), recipe.dough()))
      flour = grams(recipe.part_in(:flour, recipe.dough()))
      "{baked} of {recipe.ingredient(id).name} reaches the dough, which has {flour} of flour."
    }
    :amount(:cell(_, _)) => "{figure.name(recipe)}. Type its grams, or x to empty the cell."
    :amount(:kept(stage)) =>
      "Grams of {recipe.stage(stage).name} kept for tomorrow. They don't count in the dough."
    :weight(stage) => "All that's mixed in {recipe.stage(stage).name}."
    :flour_share(stage) => "How much of the dough's flour comes through {recipe.stage(stage).name}."
    :loaves | :loaf_weight => "The dough is the number of loaves times their weight."
  }
}

fn sources(part: Part, stage: StageId, recipe: Recipe) -> Text {
  found = recipe.ingredients.filter_map(ingredient => {
    if ingredient.share_of(part) == 0 { return none }
    nanograms = recipe.part_in(:ingredient(ingredient.id), stage) / 1000 * ingredient.share_of(part)
    if to_tenths(nanograms) == 0 { none } else { "{grams(nanograms)} from {ingredient.name}" }
  })

  name = recipe.stage(stage).name
  if found.is_empty() {
    "{name} has no {noun(part)}."
  } else {
    "The {noun(part)} in {name}: {found.join(", ")}."
  }
}

pub fn noun(part: Part) -> Str {
  match part {
    :flour => "flour"
    :water => "water"
    :ingredient(_) => "itself"
  }
}

fn grams(nanograms: Int) -> Text { "{numbers.format_short(to_tenths(nanograms), 1)} g" }
