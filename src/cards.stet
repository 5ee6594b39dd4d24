// The weighing cards for each stage, to print and pin up by the scale. Loads that repeat share one.
import extra/tui
import ./figures { Figure }
import ./loads
import ./numbers
import ./recipe { Recipe, Stage }
import ./shares { Run }

// The card for loads `first` to `last` of `load_count`, counted from 1. `weights` and `loaves` are
// for one load. `weights` has a place for each of the recipe's ingredients, even if its cell is
// empty, and then one for each stage that goes into this one.
type Card {
  stage: Stage,
  first: Int,
  last: Int,
  load_count: Int,
  weights: List<Int>,
  loaves: Int,
  kept: Int,
}

// How often the card is mixed.
fn Card.times(self) -> Int { @last - @first + 1 }

fn cards(recipe: Recipe) -> List<Card> {
  claim every card in result { card.weights.size >= recipe.ingredients.size }

  // **It adds up.** An ingredient's grams on all the cards, each as often as it's mixed, come to
  // the sum of its cells, which `Figure.reading` claims is the total in the table.
  claim every at, ingredient in recipe.ingredients {
    result.sum(card => card.weighed(at)) == recipe.stages.sum(
      stage => recipe.amounts.get(:cell(ingredient.id, stage.id))?.tenths else 0
    )
  }

  // **Kept back once,** however many loads there are.
  claim result.sum(card => card.kept) == recipe.stages.sum(stage => recipe.tenths(:kept(stage.id)))

  // **The mixer is never overfilled.**
  claim every card in result { fits_mixer(card, recipe) }

  var all = List<Card>()
  for stage in recipe.stages {
    invariant every card in all {
      card.weights.size >= recipe.ingredients.size and fits_mixer(card, recipe)
    }

    all += stage_cards(recipe, stage)
  }

  all
}

// What's weighed for one line, over all of the card's loads.
spec fn Card.weighed(self, line: Int) -> Int { (@last - @first + 1) * (@weights.get(line) else 0) }

spec fn fits_mixer(card: Card, recipe: Recipe) -> Bool {
  recipe.stages.has(card.stage)
    and if card.stage.mixer is some(holds) { card.weights.sum() <= holds } else { true }
}

fn stage_cards(recipe: Recipe, stage: Stage) -> List<Card> {
  proved require recipe.stages.has(stage)

  claim every card in result {
    card.weights.size >= recipe.ingredients.size and fits_mixer(card, recipe)
  }

  claim every at, ingredient in recipe.ingredients {
    result.sum(card => card.weighed(at)) == recipe.tenths(:cell(ingredient.id, stage.id))
  }

  claim result.sum(card => card.kept) == recipe.tenths(:kept(stage.id))

  // **Each load is on exactly one card, in order,** which has the lines that were shared out to it.
  claim covers(result, loads.planned(recipe, stage).size)
  claim every card in result { has_lines_of(card, load_cards(recipe, stage)) }

  joined(load_cards(recipe, stage), runs_of(recipe, stage))
}

// Whether the cards are for loads 1 to `count`, with no gap or overlap.
spec fn covers(all: [Card], count: Int) -> Bool {
  (all.last()?.last else 0) == count and every at, card in all {
    card.first == (if at == 0 { 1 } else { all[at - 1].last + 1 }) and card.first <= card.last
  }
}

// Whether a card has the lines of each load that it's for, and is for their stage.
spec fn has_lines_of(card: Card, singles: [Card]) -> Bool {
  1 <= card.first <= card.last <= singles.size
    and every at in card.first - 1..card.last { card.weights == singles[at].weights }
    and card.stage == singles[card.last - 1].stage
}

// Makes one card of the neighbors in each run that have the same lines. A run whose lines don't
// divide evenly stays split, since one card for it wouldn't add up.
fn joined(singles: [Card], runs: [Run]) -> List<Card> {
  proved require every at, card in singles { card.first == at + 1 and card.last == at + 1 }

  claim covers(result, singles.size)
  claim every card in result { has_lines_of(card, singles) }
  claim result.sum(card => card.kept) == singles.sum(card => card.kept)
  claim every line: Int {
    result.sum(card => card.weighed(line)) == singles.sum(card => card.weighed(line))
  }

  var all = List<Card>()
  for at, single in singles {
    invariant covers(all, at) and every card in all { has_lines_of(card, singles) }
    invariant every line: Int {
      all.sum(card => card.weighed(line)) == singles[..at].sum(card => card.weighed(line))
    }

    is_repeat = runs.any(run => run.start < at < run.end)
    if is_repeat and single.weights == all[all.size - 1].weights {
      before = all.pop() else panic("a run starts with a card")
      all.push(Card { ..single, first: before.first, kept: before.kept + single.kept })
    } else {
      all.push(single)
    }
  }

  all
}

// A card for each one of a stage's loads.
fn load_cards(recipe: Recipe, stage: Stage) -> List<Card> {
  proved require recipe.stages.has(stage)

  claim result.size == loads.planned(recipe, stage).size
  claim every at, card in result { card.first == at + 1 and card.last == at + 1 }
  claim every card in result {
    card.weights.size >= recipe.ingredients.size and fits_mixer(card, recipe)
  }

  claim every at, ingredient in recipe.ingredients {
    result.sum(card => card.weighed(at)) == recipe.tenths(:cell(ingredient.id, stage.id))
  }

  claim result.sum(card => card.kept) == recipe.tenths(:kept(stage.id))

  // **The same dough.** Each load has its share of every line.
  claim shares.is_fair(
    result.map(card => card.weights),
    whole_lines(recipe, stage),
    loads.planned(recipe, stage).map(load => load.tenths),
  )

  planned = loads.planned(recipe, stage)
  parts = shares.among(
    whole_lines(recipe, stage),
    planned.map(load => load.tenths),
    runs_of(recipe, stage),
  )
  List.filled_by(planned.size, at => Card {
    stage,
    first: at + 1,
    last: at + 1,
    load_count: planned.size,
    weights: parts[at],
    loaves: planned[at].loaves,
    kept: if at + 1 == planned.size { recipe.tenths(:kept(stage.id)) } else { 0 },
  })
}

// Each run of two or more loads with the same weight and loaves. A last load that tells of dough
// left over or short is in none.
fn runs_of(recipe: Recipe, stage: Stage) -> List<Run> {
  planned = loads.planned(recipe, stage)
  has_remainder = stage.into is none and remainder(recipe) != ""
  sharing = if has_remainder { planned[..planned.size - 1] } else { planned }
  var runs = List<Run>(), start = 0
  for alike in sharing.chunks_by(load => load) {
    if alike.size > 1 { runs.push(Run { start, end: start + alike.size }) }
    start += alike.size
  }

  runs
}

// The `weights` of a stage that's mixed in one load.
fn whole_lines(recipe: Recipe, stage: Stage) -> List<Int> {
  recipe.ingredients.map(each => Int(recipe.tenths(:cell(each.id, stage.id))))
    + recipe.feeders(stage.id).map(each => recipe.passed_on(each.id))
}

pub fn text(recipe: Recipe) -> Text { cards(recipe).map(card => card.text(recipe)).join("\n") }

const least_name_width = 20
const number_width = 13

fn Card.text(self, recipe: Recipe) -> Text {
  var lines = List<(Text, Int)>()
  for at, feeder in recipe.feeders(@stage.id) {
    lines.push(("{feeder.name} (mixed)", @weights[recipe.ingredients.size + at]))
  }

  for at, each in recipe.ingredients {
    if recipe.amounts.has(:cell(each.id, @stage.id)) { lines.push((each.name, @weights[at])) }
  }

  name_width = max(lines.map(((name, _)) => tui.display_width(name)).max() else 0, least_name_width)
  width = "[ ] ".size + name_width + 2 * number_width
  position = "stage {recipe.position(@stage.id) + 1} of {recipe.stages.size}{@which_loads()}"
  var card =
    "{"=".repeat(width)}\n{recipe.title}: {@stage.name} ({position})\n{"=".repeat(width)}\n"
  if @times() > 1 { card.add("Mix this {@times()} times.\n") }
  card.add("{"Weigh".pad_start(width - number_width)}{"Scale reads".pad_start(number_width)}\n")

  // The second column is for weighing it all into one bowl without zeroing the scale.
  var scale = 0
  for (name, tenths) in lines {
    scale += tenths
    padding = " ".repeat(name_width - tui.display_width(name))
    card.add(
      "[ ] {name}{padding}{grams(tenths).pad_start(number_width)}{grams(scale).pad_start(number_width)}\n"
    )
  }

  card.add("{"-".repeat(width)}\nMixes to {grams(scale)}")
  wetness = Figure.wetness(@stage.id)
  if wetness.reading(recipe) is some(reading) {
    card.add(", at {wetness.quantity(reading)} wetness")
  }

  card + ".\n" + @what_next(recipe)
}

// The end of the heading.
fn Card.which_loads(self) -> Text {
  if @times() > 1 { return ", loads {@first} to {@last} of {@load_count}" }
  if @load_count > 1 { ", load {@first} of {@load_count}" } else { "" }
}

fn Card.what_next(self, recipe: Recipe) -> Text {
  each_load = if @times() > 1 { " each load" } else { "" }
  is_last = @last == @load_count
  into = @stage.into else {
    loaf = grams(figures.to_tenths(recipe.loaf))
    spare = if is_last { remainder(recipe) } else { "" }
    return "Divide{each_load} into {@loaves.with_noun("loaf", "loaves")} of {loaf}{spare}.\n"
  }

  if not is_last { return "Set{each_load} aside.\n" }
  combining = if @load_count > 1 { "Combine all {@load_count} loads.\n" } else { "" }
  keeping = if @kept > 0 { "Keep back {grams(@kept)} for tomorrow.\n" } else { "" }
  "{combining}{keeping}Put {grams(recipe.passed_on(@stage.id))} into {recipe.stage(into).name}.\n"
}

// What all of the dough's loaves leave over or short, worded to end a sentence.
fn remainder(recipe: Recipe) -> Text {
  count = loads.whole_loaves(recipe)
  spare = recipe.weight(recipe.dough()) - count * figures.to_tenths(recipe.loaf)

  // Each loaf's own weight may have been rounded, by up to half a tenth.
  if Figure.loaves.reading(recipe) == some(count * 100) and 2 * spare.abs() <= count { return "" }
  if spare < 0 { return ", which leaves you {grams(-spare)} short" }
  ", with {grams(spare)} left over"
}

fn grams(tenths: Int) -> Text { "{numbers.format(tenths, 1)} g" }
