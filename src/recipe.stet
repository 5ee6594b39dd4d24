// A recipe: its ingredients, its mixing stages, and how much of each ingredient goes into each.
import ./bowls { Bowl, Portion, Step }

pub type IngredientId = distinct Int
pub type StageId = distinct Int

// Ten tonnes. A batch has to end somewhere for the solver's arithmetic to stay accurate.
pub const max_tenths = 100_000_000
pub const nanograms_per_tenth = 100_000_000

pub type Tenths = Int where 0 <= it <= max_tenths
pub type Nanograms = Int where 0 <= it <= max_tenths * nanograms_per_tenth
pub type PerThousand = Int where 0 <= it <= 1000

// Names are printed on cards, so they can't hold anything that would control a terminal or printer.
pub type Name = Text where is_name(it), "a name is one line of printable text"

pub fn is_name(text: Str) -> Bool {
  not text.is_blank() and text.chars.all(char => char != '\t' and not char.is_unsafe_to_print())
}

// `tenths` is what the baker sees and weighs, in tenths of a gram. `nanograms` is the same weight
// before rounding, so that a recipe which is scaled down and up again keeps its proportions.
pub data Amount { tenths: Tenths, nanograms: Nanograms }

pub fn Amount.of_tenths(tenths: Tenths) -> Amount {
  Amount { tenths, nanograms: tenths * nanograms_per_tenth }
}

// `flour` and `water` say how much of its weight counts as each.
pub data Ingredient { id: IngredientId, name: Name, flour: PerThousand, water: PerThousand }
  where flour + water <= 1000, "its flour and water come to more than 100%"

// The tenths of a gram that a mixer holds.
pub type Capacity = Int where 1 <= it <= max_tenths

// Each stage goes into a later one, apart from the last, which is the dough. With no `mixer`,
// there's no limit on what it mixes at once.
pub data Stage { id: StageId, name: Name, into: StageId?, mixer: Capacity? = none }

pub type Stages = List<Stage> where it.size > 0, "a recipe needs a stage"

// A place for an amount: an ingredient that's weighed into a stage, or the part of a stage that's
// kept back for tomorrow.
pub type Slot = cell(IngredientId, StageId) | kept(StageId)

pub data Recipe {
  title: Name,
  ingredients: List<Ingredient>,
  stages: Stages,
  // A slot that isn't here is empty, and the solver never fills it.
  amounts: Map<Slot, Amount>,
  loaf: Nanograms,
}

pub fn Recipe.tenths(self, slot: Slot) -> Tenths { @amounts.get(slot)?.tenths else 0 }

// A total is never stored, so it can't disagree with its cells.
pub fn Recipe.total(self, ingredient: IngredientId) -> Int {
  @stages.sum(stage => @tenths(:cell(ingredient, stage.id)))
}

pub fn Recipe.nanograms(self, slot: Slot) -> Nanograms { @amounts.get(slot)?.nanograms else 0 }

pub fn Recipe.dough(self) -> StageId { @stages[@stages.size - 1].id }

pub fn Recipe.dough_mixer(self) -> Capacity? { @stages[@stages.size - 1].mixer }

pub fn Recipe.position(self, stage: StageId) -> Size {
  @stages.find_where(each => each.id == stage) else panic("the recipe has that stage")
}

pub fn Recipe.stage(self, id: StageId) -> read Stage { @stages[@position(id)] }

pub fn Recipe.ingredient(self, id: IngredientId) -> read Ingredient {
  @ingredients.first_where(each => each.id == id) else panic("the recipe has that ingredient")
}

// Something that can be followed from the bowl that it's weighed into, through to the dough.
pub type Part = flour | water | ingredient(IngredientId)

pub fn Ingredient.share_of(self, part: Part) -> PerThousand {
  match part {
    :flour => @flour
    :water => @water
    :ingredient(id) => if id == @id { 1000 } else { 0 }
  }
}

// The nanograms of a part in the ingredients that are weighed straight into a stage.
fn Recipe.part_added(self, part: Part, stage: StageId) -> Int {
  claim result == @ingredients.sum(each => {
    nanograms = @amounts.get(:cell(each.id, stage))?.nanograms else 0
    match part {
      :flour => nanograms * each.flour / 1000
      :water => nanograms * each.water / 1000
      :ingredient(id) => if each.id == id { nanograms } else { 0 }
    }
  })

  @ingredients.sum(
    each => Int(i128(@nanograms(:cell(each.id, stage))) * each.share_of(part) / 1000)
  )
}

// Weights can be added up before they're rounded, or as the baker's scale would.
pub type Scale = nanograms | tenths

fn Recipe.weigh(self, slot: Slot, scale: Scale) -> Int {
  if scale is :tenths { @tenths(slot) } else { @nanograms(slot) }
}

pub spec fn Recipe.has_distinct_stages(self) -> Bool {
  every at, stage in @stages {
    every earlier in 0..at { @stages[earlier].id != stage.id }
  }
}

// The weight and the part that are left in those of the `earlier` bowls that go into a stage.
spec fn Recipe.brought(self, earlier: [Bowl], stage: StageId) -> (Int, Int) {
  bowl = earlier.last() else return (0, 0)
  (weight, part) = @brought(earlier[..earlier.size - 1], stage)
  if not (@stages.get(earlier.size - 1) is some(from) and from.into == some(stage)) {
    return (weight, part)
  }

  (weight + bowl.mixed.weight - bowl.kept.weight, part + bowl.mixed.part - bowl.kept.part)
}

// Each bowl holds what's weighed into its stage, and what's left of the stages that go into that.
// What's kept back takes its share. `added` is the part that's weighed into each stage.
spec fn Recipe.mixes_to(self, mixed: [Bowl], scale: Scale, added: [Int]) -> Bool {
  mixed.size == @stages.size and added.size == @stages.size and every at, stage in @stages {
    (weight, part) = @brought(mixed[..at], stage.id)
    mixed[at].mixed.weight
        == weight + @ingredients.sum(each => @weigh(:cell(each.id, stage.id), scale))
      and mixed[at].mixed.part == part + added[at]
      and (at == @stages.size - 1
        or bowls.is_fair_sample(mixed[at], @weigh(:kept(stage.id), scale)))
  }
}

proof fn routes_agree(recipe: Recipe, steps: [Step], earlier: [Bowl], to: Int) {
  require 0 <= to < recipe.stages.size and earlier.size <= to and steps.size == recipe.stages.size
  require every from in 0..to {
    (steps[from].into == to) == (recipe.stages[from].into == some(recipe.stages[to].id))
  }

  claim bowls.brought(steps, earlier, to) == recipe.brought(earlier, recipe.stages[to].id)
}

// A bowl for each stage, given the part that's weighed into each.
fn Recipe.mix(self, scale: Scale, added: [Int]) -> List<Bowl> {
  require added.size == @stages.size

  claim result.size == @stages.size
  claim if @has_distinct_stages() { @mixes_to(result, scale, added) }
  claim result[@stages.size - 1].mixed.part + result[..@stages.size - 1].sum(bowl => bowl.kept.part)
    == added.sum()

  steps = List.filled_by(@stages.size, at => {
    stage = @stages[at]
    weight = @ingredients.sum(each => @weigh(:cell(each.id, stage.id), scale))
    Step {
      added: Portion { weight, part: added[at] },
      kept: @weigh(:kept(stage.id), scale),
      into: if stage.into is some(later) { @position(later) } else { 0 },
    }
  })

  mixed = bowls.pour(steps)
  prove if @has_distinct_stages() {
    every at, stage in @stages {
      bowls.brought(steps, mixed[..at], at) == @brought(mixed[..at], stage.id)
    }
  } by {
    prove every at, stage in @stages {
      bowls.brought(steps, mixed[..at], at) == @brought(mixed[..at], stage.id)
    } by {
      routes_agree(self, steps, mixed[..at], at)
    }
  }

  mixed
}

// A bowl for each stage, in nanograms.
pub fn Recipe.follow(self, part: Part) -> List<Bowl> {
  claim result.size == @stages.size

  // **Counted once.** The flour in the ingredients is either in the dough or kept back, and the
  // same goes for any other part.
  claim result[@stages.size - 1].mixed.part + result[..@stages.size - 1].sum(bowl => bowl.kept.part)
    == @stages.sum(stage => @part_added(part, stage.id))

  // **The right bowl.** On its way there, it goes where each stage says.
  claim if @has_distinct_stages() {
    @mixes_to(result, :nanograms, @stages.map(stage => @part_added(part, stage.id)))
  }

  @mix(:nanograms, @stages.map(stage => @part_added(part, stage.id)))
}

// The nanograms of a part that are mixed in a stage, including what earlier stages bring to it.
pub fn Recipe.part_in(self, part: Part, stage: StageId) -> Int {
  @follow(part)[@position(stage)].mixed.part
}

// Follows just the flour that's mixed in the stage at one position.
pub fn Recipe.follow_flour_of(self, from: Size) -> List<Bowl> {
  claim result.size == @stages.size
  claim if @has_distinct_stages() {
    flour = @follow(:flour)[from].mixed.part
    @mixes_to(result, :nanograms, List.filled(@stages.size, 0).with_item_at(from, flour))
  }

  var added = List.filled(@stages.size, 0)
  added[from] = @follow(:flour)[from].mixed.part
  @mix(:nanograms, added)
}

// The nanograms of the dough's flour that have been through a stage.
pub fn Recipe.flour_through(self, stage: StageId) -> Int {
  @follow_flour_of(@position(stage))[@stages.size - 1].mixed.part
}

// Follows no part. That can be done even if more is kept back than is mixed, so a recipe can be
// checked for that.
pub fn Recipe.follow_weight(self, scale: Scale) -> List<Bowl> {
  claim result.size == @stages.size
  claim if @has_distinct_stages() { @mixes_to(result, scale, List.filled(@stages.size, 0)) }

  @mix(scale, List.filled(@stages.size, 0))
}

// What a stage weighs before any is kept back, in nanograms.
pub fn Recipe.exact_weight(self, stage: StageId) -> Int {
  @follow_weight(:nanograms)[@position(stage)].mixed.weight
}

// The same in tenths of a gram, as the sum of the rounded weights that go into it.
pub fn Recipe.weight(self, stage: StageId) -> Int {
  @follow_weight(:tenths)[@position(stage)].mixed.weight
}

// The tenths of a gram that go on from a stage, once some has been kept back.
pub fn Recipe.passed_on(self, stage: StageId) -> Int { @weight(stage) - @tenths(:kept(stage)) }

// The stages that go straight into this one.
pub fn Recipe.feeders(self, stage: StageId) -> List<Stage> {
  @stages.filter(each => each.into == some(stage))
}
