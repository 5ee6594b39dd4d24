// A weighing card for each stage, to print and pin up by the scale.
import extra/tui
import ./figures { Figure }
import ./numbers
import ./recipe { Recipe, Stage, Tenths }

// `weights` has a place for each of the recipe's ingredients, which is none if its cell is empty.
type Card { stage: Stage, weights: List<Tenths?> }

fn cards(recipe: Recipe) -> List<Card> {
  claim result.size == recipe.stages.size
  claim every card in result { card.weights.size == recipe.ingredients.size }

  // **It adds up.** An ingredient's grams on all the cards come to the total in the table.
  claim every at, ingredient in recipe.ingredients {
    result.sum(card => card.weights[at] else 0) == recipe.total(ingredient.id)
  }

  recipe.stages.map(stage => Card {
    stage,
    weights: recipe.ingredients.map(each => recipe.amounts.get(:cell(each.id, stage.id))?.tenths),
  })
}

pub fn text(recipe: Recipe) -> Text { cards(recipe).map(card => card.text(recipe)).join("\n") }

const least_name_width = 20
const number_width = 13

fn Card.text(self, recipe: Recipe) -> Text {
  var lines =
    recipe.feeders(@stage.id).map(each => ("{each.name} (mixed)", recipe.passed_on(each.id)))
  for at, ingredient in recipe.ingredients {
    if @weights[at] is some(tenths) { lines.push((ingredient.name, tenths)) }
  }

  name_width = max(lines.map(((name, _)) => tui.display_width(name)).max() else 0, least_name_width)
  width = "[ ] ".size + name_width + 2 * number_width
  position = "stage {recipe.position(@stage.id) + 1} of {recipe.stages.size}"
  var card =
    "{"=".repeat(width)}\n{recipe.title}: {@stage.name} ({position})\n{"=".repeat(width)}\n"
  card.add("{"Weigh".pad_start(width - number_width)}{"Scale reads".pad_start(number_width)}\n")

  // The second column is for weighing it all into one bowl without zeroing the scale.
  var scale = 0
  for (name, tenths) in lines {
    scale += tenths
    padding = " ".repeat(name_width - tui.display_width(name))
    card.add(
      "[ ] {name}{padding}{grams(tenths).pad_start(number_width)}{grams(scale).pad_start(number_width)}\n"
    )
  }

  card.add("{"-".repeat(width)}\nMixes to {grams(scale)}")
  wetness = Figure.wetness(@stage.id)
  if wetness.reading(recipe) is some(reading) {
    card.add(", at {wetness.quantity(reading)} wetness")
  }

  card + ".\n" + what_next(recipe, @stage)
}

fn what_next(recipe: Recipe, stage: Stage) -> Text {
  into = stage.into else return division(recipe)
  kept = recipe.tenths(:kept(stage.id))
  keeping = if kept > 0 { "Keep back {grams(kept)} for tomorrow.\n" } else { "" }
  "{keeping}Put {grams(recipe.passed_on(stage.id))} into {recipe.stage(into).name}.\n"
}

fn division(recipe: Recipe) -> Text {
  hundredths = Figure.loaves.reading(recipe) else panic("a loaf weighs something")
  count = hundredths / 100
  loaf = figures.to_tenths(recipe.loaf)
  loaves = "Divide into {count.with_noun("loaf", "loaves")} of {grams(loaf)}"
  spare = recipe.weight(recipe.dough()) - count * loaf

  // Each loaf's own weight may have been rounded, by up to half a tenth.
  if hundredths % 100 == 0 and 2 * spare.abs() <= count { return "{loaves}.\n" }
  if spare < 0 { return "{loaves}, which leaves you {grams(-spare)} short.\n" }
  "{loaves}, with {grams(spare)} left over.\n"
}

fn grams(tenths: Int) -> Text { "{numbers.format(tenths, 1)} g" }
