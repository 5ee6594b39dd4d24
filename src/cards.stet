// A weighing card for each load of each stage, to print and pin up by the scale.
import extra/tui
import ./figures { Figure }
import ./loads
import ./numbers
import ./recipe { Recipe, Stage }
import ./shares

// The card for load `number` of `load_count`. `weights` has a place for each of the recipe's
// ingredients, even if its cell is empty, and then one for each stage that goes into this one.
type Card { stage: Stage, number: Int, load_count: Int, weights: List<Int>, loaves: Int, kept: Int }

fn cards(recipe: Recipe) -> List<Card> {
  claim every card in result { card.weights.size >= recipe.ingredients.size }

  // **It adds up.** An ingredient's grams on all the cards come to the sum of its cells, which
  // `Figure.reading` claims is the total in the table.
  claim every at, ingredient in recipe.ingredients {
    result.sum(card => card.weights[at]) == recipe.stages.sum(
      stage => recipe.amounts.get(:cell(ingredient.id, stage.id))?.tenths else 0
    )
  }

  // **Kept back once,** however many loads there are.
  claim result.sum(card => card.kept) == recipe.stages.sum(stage => recipe.tenths(:kept(stage.id)))

  // **The mixer is never overfilled.**
  claim every card in result { fits_mixer(card, recipe) }

  var all = List<Card>()
  for stage in recipe.stages {
    invariant every card in all {
      card.weights.size >= recipe.ingredients.size and fits_mixer(card, recipe)
    }

    all += stage_cards(recipe, stage)
  }

  all
}

spec fn fits_mixer(card: Card, recipe: Recipe) -> Bool {
  recipe.stages.has(card.stage)
    and if card.stage.mixer is some(holds) { card.weights.sum() <= holds } else { true }
}

fn stage_cards(recipe: Recipe, stage: Stage) -> List<Card> {
  proved require recipe.stages.has(stage)

  claim every card in result {
    card.weights.size >= recipe.ingredients.size and fits_mixer(card, recipe)
  }

  claim every at, ingredient in recipe.ingredients {
    result.sum(card => card.weights[at]) == recipe.tenths(:cell(ingredient.id, stage.id))
  }

  claim result.sum(card => card.kept) == recipe.tenths(:kept(stage.id))

  // **The same dough.** Each load has its share of every line.
  claim shares.is_fair(
    result.map(card => card.weights),
    whole_lines(recipe, stage),
    loads.planned(recipe, stage).map(load => load.tenths),
  )

  batches = loads.planned(recipe, stage)
  parts = shares.among(whole_lines(recipe, stage), batches.map(load => load.tenths))
  List.filled_by(batches.size, at => Card {
    stage,
    number: at + 1,
    load_count: batches.size,
    weights: parts[at],
    loaves: batches[at].loaves,
    kept: if at + 1 == batches.size { recipe.tenths(:kept(stage.id)) } else { 0 },
  })
}

// The `weights` of a stage that's mixed in one load.
fn whole_lines(recipe: Recipe, stage: Stage) -> List<Int> {
  recipe.ingredients.map(each => Int(recipe.tenths(:cell(each.id, stage.id))))
    + recipe.feeders(stage.id).map(each => recipe.passed_on(each.id))
}

pub fn text(recipe: Recipe) -> Text { cards(recipe).map(card => card.text(recipe)).join("\n") }

const least_name_width = 20
const number_width = 13

fn Card.text(self, recipe: Recipe) -> Text {
  var lines = List<(Text, Int)>()
  for at, feeder in recipe.feeders(@stage.id) {
    lines.push(("{feeder.name} (mixed)", @weights[recipe.ingredients.size + at]))
  }

  for at, each in recipe.ingredients {
    if recipe.amounts.has(:cell(each.id, @stage.id)) { lines.push((each.name, @weights[at])) }
  }

  name_width = max(lines.map(((name, _)) => tui.display_width(name)).max() else 0, least_name_width)
  width = "[ ] ".size + name_width + 2 * number_width
  load = if @load_count > 1 { ", load {@number} of {@load_count}" } else { "" }
  position = "stage {recipe.position(@stage.id) + 1} of {recipe.stages.size}{load}"
  var card =
    "{"=".repeat(width)}\n{recipe.title}: {@stage.name} ({position})\n{"=".repeat(width)}\n"
  card.add("{"Weigh".pad_start(width - number_width)}{"Scale reads".pad_start(number_width)}\n")

  // The second column is for weighing it all into one bowl without zeroing the scale.
  var scale = 0
  for (name, tenths) in lines {
    scale += tenths
    padding = " ".repeat(name_width - tui.display_width(name))
    card.add(
      "[ ] {name}{padding}{grams(tenths).pad_start(number_width)}{grams(scale).pad_start(number_width)}\n"
    )
  }

  card.add("{"-".repeat(width)}\nMixes to {grams(scale)}")
  wetness = Figure.wetness(@stage.id)
  if wetness.reading(recipe) is some(reading) {
    card.add(", at {wetness.quantity(reading)} wetness")
  }

  card + ".\n" + @what_next(recipe)
}

fn Card.what_next(self, recipe: Recipe) -> Text {
  is_last = @number == @load_count
  into = @stage.into else {
    loaf = grams(figures.to_tenths(recipe.loaf))
    spare = if is_last { remainder(recipe) } else { "" }
    return "Divide into {@loaves.with_noun("loaf", "loaves")} of {loaf}{spare}.\n"
  }

  if not is_last { return "Set aside.\n" }
  combining = if @load_count > 1 { "Combine all {@load_count} loads.\n" } else { "" }
  keeping = if @kept > 0 { "Keep back {grams(@kept)} for tomorrow.\n" } else { "" }
  "{combining}{keeping}Put {grams(recipe.passed_on(@stage.id))} into {recipe.stage(into).name}.\n"
}

// What all of the dough's loaves leave over or short, worded to end a sentence.
fn remainder(recipe: Recipe) -> Text {
  count = loads.whole_loaves(recipe)
  spare = recipe.weight(recipe.dough()) - count * figures.to_tenths(recipe.loaf)

  // Each loaf's own weight may have been rounded, by up to half a tenth.
  if Figure.loaves.reading(recipe) == some(count * 100) and 2 * spare.abs() <= count { return "" }
  if spare < 0 { return ", which leaves you {grams(-spare)} short" }
  ", with {grams(spare)} left over"
}

fn grams(tenths: Int) -> Text { "{numbers.format(tenths, 1)} g" }
