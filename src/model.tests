// A plain model of the table, written from the spec. It reads a recipe's fields, and shares none of
// the program's arithmetic.
import ./cards
import ./figures { Figure }
import ./recipe { Ingredient, IngredientId, Recipe, Slot, Stage, StageId }

// `cells` has the grams that are weighed into each stage, for each ingredient. `kept_shares` has
// the fraction of each stage that's kept back. Both are in the recipe's order.
pub data Model { recipe: read Recipe, cells: List<List<F64>>, kept_shares: List<F64>, loaf: F64 }

pub fn Model.of(recipe: Recipe) -> Model {
  var model = Model {
    recipe,
    cells: recipe.stages.map(stage => {
      recipe.ingredients.map(each => grams_at(recipe, :cell(each.id, stage.id)))
    }),
    kept_shares: recipe.stages.map(_ => 0.0),
    loaf: F64(recipe.loaf) / 1e9,
  }

  for at, stage in recipe.stages {
    weight = model.mixed(stage.id, _ => 1000)
    if weight > 0 {
      model.kept_shares[at] = grams_at(recipe, :kept(stage.id)) / weight
    }
  }

  model
}

fn grams_at(recipe: Recipe, slot: Slot) -> F64 {
  F64(recipe.amounts.get(slot)?.nanograms else 0) / 1e9
}

fn Model.column(self, id: StageId) -> Size {
  @recipe.stages.find_where(stage => stage.id == id) else panic("there's such a stage")
}

fn Model.row(self, id: IngredientId) -> Size {
  @recipe.ingredients.find_where(each => each.id == id) else panic("there's such an ingredient")
}

// The fraction of one stage that ends up in another, which is 0 if it doesn't lead there.
fn Model.reaching(self, from: StageId, to: StageId) -> F64 {
  if from == to { return 1 }
  at = @column(from)
  next = @recipe.stages[at].into else return 0
  (1 - @kept_shares[at]) * @reaching(next, to)
}

// The grams of something that are mixed in a stage, given its thousandths of each ingredient.
pub fn Model.mixed(self, stage: StageId, share: fn(Ingredient) -> Int) -> F64 {
  var sum = 0.0
  for column, from in @recipe.stages {
    reaching = @reaching(from.id, stage)
    for row, ingredient in @recipe.ingredients {
      sum += @cells[column][row] * reaching * F64(share(ingredient)) / 1000
    }
  }

  sum
}

pub fn Model.grams_in(self, id: IngredientId, stage: StageId) -> F64 {
  @mixed(stage, each => if each.id == id { 1000 } else { 0 })
}

// The grams that a figure is about. For a percentage, those are what's measured against its `base`.
pub fn Model.grams(self, figure: Figure) -> F64 {
  dough = @recipe.dough()
  match figure {
    :amount(:cell(id, stage)) => @cells[@column(stage)][@row(id)]
    :amount(:kept(stage)) => @mixed(stage, _ => 1000) * @kept_shares[@column(stage)]
    :total(id) => @cells.sum(column => column[@row(id)])
    :weight(stage) => @mixed(stage, _ => 1000)
    :flour(stage) => @mixed(stage, each => each.flour)
    :water(stage) | :wetness(stage) => @mixed(stage, each => each.water)
    :percent(id) => @grams_in(id, dough)
    :flour_share(stage) => @mixed(stage, each => each.flour) * @reaching(stage, dough)
    :loaves => @mixed(dough, _ => 1000)
    :loaf_weight => @loaf
  }
}

// The figure that another is measured against, or none if it's a weight.
pub fn base(figure: Figure, recipe: Recipe) -> Figure? {
  match figure {
    :amount(_) | :total(_) | :weight(_) | :flour(_) | :water(_) | :loaf_weight => none
    :percent(_) | :flour_share(_) => :flour(recipe.dough())
    :wetness(stage) => :flour(stage)
    :loaves => :loaf_weight
  }
}

// What a figure reads for each gram, or when it's equal to its base.
pub fn scale(figure: Figure) -> F64 {
  match figure {
    :amount(_) | :total(_) | :weight(_) | :flour(_) | :water(_) | :loaf_weight => 10
    :percent(_) => 100_00
    :wetness(_) | :flour_share(_) => 100_0
    :loaves => 1_00
  }
}

// A figure before it's rounded, in grams or as a fraction of its base.
pub fn Model.value(self, figure: Figure) -> F64 {
  if base(figure, @recipe) is some(whole) { @grams(figure) / @grams(whole) } else { @grams(figure) }
}

// What a stage comes to on the scale, from the rounded weights.
fn weighed(recipe: Recipe, id: StageId) -> Int {
  var sum = 0
  for slot, amount in recipe.amounts {
    if slot is :cell(_, stage) and stage == id { sum += amount.tenths }
  }

  for stage in recipe.stages {
    if stage.into != some(id) { continue }
    sum += weighed(recipe, stage.id) - (recipe.amounts.get(:kept(stage.id))?.tenths else 0)
  }

  sum
}

// Deals things out like cards, so that the first hands get any that are over.
fn dealt(total: Int, hands: Int) -> List<Int> {
  List.filled_by(hands, hand => (total - hand).ceil_div(hands))
}

// The tenths of a gram in some loaves. Like any figure, a half that's a hair short rounds up.
pub fn weight_of_loaves(recipe: Recipe, count: Int) -> Int {
  (count * recipe.loaf + 50_100_000) / 100_000_000
}

// The weight and the loaves of each of a stage's loads, or none if it would take over 50.
pub fn loads(recipe: Recipe, stage: Stage) -> List<(Int, Int)>? {
  weight = weighed(recipe, stage.id)
  loaves = (try Figure.loaves.reading(recipe)) / 100
  for count in 1..=50 {
    var shared = dealt(weight, count).map(tenths => (tenths, 0))
    if stage.into is none {
      shared = dealt(loaves, count).map(each => (weight_of_loaves(recipe, each), each))
      shared[count - 1].0 += weight - shared.sum(load => load.0)
    }

    if shared.all(load => 0 <= load.0 <= (stage.mixer else weight)) { return shared }
  }

  none
}

// The most loaves that go into so many loads or fewer, with the last taking the rest of the dough.
pub fn most_loaves(recipe: Recipe, count: Int, holds: Int) -> Int {
  var in_one = 0
  while weight_of_loaves(recipe, in_one + 1) <= holds { in_one += 1 }
  for loaves in reverse 1..count * in_one + 1 {
    for hands in 1..=count {
      others = dealt(loaves, hands)[..hands - 1].map(each => weight_of_loaves(recipe, each))
      last = weight_of_loaves(recipe, loaves) - others.sum()
      if (others + [last]).all(load => 0 <= load <= holds) { return loaves }
    }
  }

  panic("a loaf fits the mixer")
}

fn Model.agrees_on(self, figure: Figure) -> Bool {
  reading = figure.reading(@recipe)
  if figure is :amount(_) | :total(_) { return true }  // Their claims say what they read.
  if figure is :weight(stage) { return reading == some(weighed(@recipe, stage)) }

  // Nothing is measured against less than 0.1 g, give or take a microgram or two.
  if base(figure, @recipe) is some(whole) {
    if reading is none { return @grams(whole) < 0.1 }
    if @grams(whole) < 0.099_998 { return false }
  }

  expected = @value(figure) * scale(figure)
  reading is some(shown) and (F64(shown) - expected).abs() < 0.502 + expected * 1e-7
}

// Every figure of every stage is the model's, and nothing is negative or goes missing.
pub fn expect_sound(recipe: Recipe) {
  model = Model.of(recipe)
  expect figures.all(recipe).filter(figure => not model.agrees_on(figure)) == []
  for stage in recipe.stages {
    expect model.grams(:weight(stage.id)) - grams_at(recipe, :kept(stage.id)) > -1e-6
    expect weighed(recipe, stage.id) >= recipe.tenths(:kept(stage.id))
  }

  expect recipe.ingredients.all(each => model.grams(:percent(each.id)) > -1e-6)

  // All that's weighed is either baked or kept.
  expect recipe.ingredients.sum(each => recipe.total(each.id))
    == recipe.weight(recipe.dough()) + recipe.stages.sum(stage => recipe.tenths(:kept(stage.id)))
}

// The sum of the first number on each printed line that starts this way. A weight is in tenths of a
// gram.
pub fn printed_sum(printed: Str, start: Str) -> Int {
  printed.lines().filter_map(line => line.strip_prefix(start)).sum(rest => {
    number_in(rest.trim().cut(' ').0) else panic("no number in {rest}")
  })
}

fn number_in(word: Str) -> Int? { word.replace(",", "").replace(".", "").to_int() }

// The first and last load in a card's heading, and how many its stage has.
pub fn loads_on(card: Str) -> (Int, Int, Int) {
  match card.lines()[1].cut_last('(').1?.trim_suffix(")").words().filter_map(number_in) {
    some([_, _]) => (1, 1, 1)
    some([_, _, load, count]) => (load, load, count)
    some([_, _, first, last, count]) => (first, last, count)
    else => panic("can't read the heading of {card}")
  }
}

// What a baker who follows the printed cards does: the card for each load in turn, with what it
// says to do at the very end left for its last load.
pub fn followed(printed: Str) -> List<Text> {
  printed.trim_end().split_text("\n\n").flat_map(card => {
    times = max(printed_sum(card, "Mix this "), 1)
    once = card.replace("Divide each load into ", "Divide into ")
    List.filled(times - 1, "{once.cut_text("\nCombine all ").0}") + [once]
  })
}

pub fn expect_cards_add_up(recipe: Recipe) {
  pinned_up = cards.text(recipe)
  for stage in recipe.stages { expect_a_card_for_each_load(pinned_up, recipe, stage) }
  printed = followed(pinned_up).join("\n\n")
  expect not printed.contains(" -")
  for each in recipe.ingredients {
    expect printed_sum(printed, "[ ] {each.name} ") == recipe.total(each.id)
  }

  expect printed_sum(printed, "Mixes to ") == recipe.stages.sum(stage => recipe.weight(stage.id))
  expect printed_sum(printed, "Keep back ")
    == recipe.stages.sum(stage => recipe.tenths(:kept(stage.id)))
  expect_loaves_add_up(printed, recipe.weight(recipe.dough()))
  for stage in recipe.stages { expect_loads_are_printed(printed, recipe, stage) }
}

fn cards_of(stage: Stage, printed: Str) -> List<Str> {
  printed.trim_end().split_text("\n\n").filter(card => card.contains(": {stage.name} (stage "))
}

// Each load is on one card, in order, and no card is the same mix as the one before it.
fn expect_a_card_for_each_load(printed: Str, recipe: Recipe, stage: Stage) {
  count = loads(recipe, stage)?.size else panic("{stage.name} takes too many loads")
  var done = 0, mix_before = ""
  for card in cards_of(stage, printed) {
    (first, last, of) = loads_on(card)
    expect first == done + 1 and first <= last and of == count
    expect printed_sum(card, "Mix this ") == if last > first { last - first + 1 } else { 0 }

    as_one = followed(card)[0]
    mix = "{as_one.lines().filter(line => line.starts_with("[ ] "))} {printed_sum(as_one, "Divide into ")}"
    has_remainder = card.ends_with(" left over.") or card.ends_with(" short.")
    expect if has_remainder { first == count } else { mix != mix_before }
    done = last
    mix_before = mix
  }

  expect done == count
}

// The loaves and what's left over come to the dough. If the cards mention nothing but the loaves,
// each is its share of the dough, to the nearest tenth of a gram.
fn expect_loaves_add_up(printed: Str, dough: Int) {
  count = printed_sum(printed, "Divide into ")
  line = printed.lines().last() else panic("a card has lines")
  match line.words().filter_map(number_in) {
    [_, loaf] => { expect 2 * (dough - count * loaf).abs() <= count }
    [_, loaf, rest] => {
      expect count * loaf + (if line.ends_with("short.") { -rest } else { rest }) == dough
    }
    else => panic("can't read {line}")
  }
}

// The name and weight of each line that a single card for the stage would have.
fn lines_of(recipe: Recipe, id: StageId) -> List<(Text, Int)> {
  mixtures = recipe.stages.filter(stage => stage.into == some(id)).map(stage => {
    ("{stage.name} (mixed)", weighed(recipe, stage.id) - recipe.tenths(:kept(stage.id)))
  })

  mixtures + recipe.ingredients.map(each => ("{each.name}", Int(recipe.tenths(:cell(each.id, id)))))
}

// Each load has a card that fits the mixer, and has every line to within 0.1 g of its share.
fn expect_loads_are_printed(printed: Str, recipe: Recipe, stage: Stage) {
  expected = loads(recipe, stage) else panic("{stage.name} takes too many loads")
  own = cards_of(stage, printed)
  expect own.map(card => (printed_sum(card, "Mixes to "), printed_sum(card, "Divide into ")))
    == expected

  total = weighed(recipe, stage.id)
  for (name, whole) in lines_of(recipe, stage.id) {
    parts = own.map(card => printed_sum(card, "[ ] {name} "))
    expect parts.sum() == whole
    for at, (weight, _) in expected {
      expect (parts[at] * total - whole * weight).abs() < max(total, 1)
    }
  }
}
