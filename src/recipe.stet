// A recipe: its ingredients, its mixing stages, and how much of each ingredient goes into each.
import ./bowls { Bowl, Portion, Step }

pub type IngredientId = distinct Int
pub type StageId = distinct Int

// Ten tonnes. A batch has to end somewhere for the solver's arithmetic to stay accurate.
pub const max_tenths = 100_000_000
pub const nanograms_per_tenth = 100_000_000

pub type Tenths = Int where 0 <= it <= max_tenths
pub type Nanograms = Int where 0 <= it <= max_tenths * nanograms_per_tenth
pub type PerThousand = Int where 0 <= it <= 1000

// Names are printed on cards, so they can't hold anything that would control a terminal or printer.
pub type Name = Text where is_name(it), "a name is one line of printable text"

pub fn is_name(text: Str) -> Bool {
  not text.is_blank() and text.chars.all(char => char != '\t' and not char.is_unsafe_to_print())
}

// `tenths` is what the baker sees and weighs, in tenths of a gram. `nanograms` is the same weight
// before rounding, so that a recipe which is scaled down and up again keeps its proportions.
pub data Amount { tenths: Tenths, nanograms: Nanograms }

pub fn Amount.of_tenths(tenths: Tenths) -> Amount {
  Amount { tenths, nanograms: tenths * nanograms_per_tenth }
}

// `flour` and `water` say how much of its weight counts as each.
pub data Ingredient { id: IngredientId, name: Name, flour: PerThousand, water: PerThousand }
  where flour + water <= 1000, "its flour and water come to more than 100%"

// Each stage goes into a later one, apart from the last, which is the dough.
pub data Stage { id: StageId, name: Name, into: StageId? }

pub type Stages = List<Stage> where it.size > 0, "a recipe needs a stage"

// A place for an amount: an ingredient that's weighed into a stage, or the part of a stage that's
// kept back for tomorrow.
pub type Slot = cell(IngredientId, StageId) | kept(StageId)

pub data Recipe {
  title: Name,
  ingredients: List<Ingredient>,
  stages: Stages,
  // A slot that isn't here is empty, and the solver never fills it.
  amounts: Map<Slot, Amount>,
  loaf: Nanograms,
}

pub fn Recipe.tenths(self, slot: Slot) -> Tenths { @amounts.get(slot)?.tenths else 0 }

// A total is never stored, so it can't disagree with its cells.
pub fn Recipe.total(self, ingredient: IngredientId) -> Int {
  @stages.sum(stage => @tenths(:cell(ingredient, stage.id)))
}

pub fn Recipe.nanograms(self, slot: Slot) -> Nanograms { @amounts.get(slot)?.nanograms else 0 }

pub fn Recipe.dough(self) -> StageId { @stages[@stages.size - 1].id }

pub fn Recipe.position(self, stage: StageId) -> Size {
  @stages.find_where(each => each.id == stage) else panic("the recipe has that stage")
}

pub fn Recipe.stage(self, id: StageId) -> read Stage { @stages[@position(id)] }

pub fn Recipe.ingredient(self, id: IngredientId) -> read Ingredient {
  @ingredients.first_where(each => each.id == id) else panic("the recipe has that ingredient")
}

// Something that can be followed from the bowl that it's weighed into, through to the dough.
pub type Part = flour | water | ingredient(IngredientId)

pub fn Ingredient.share_of(self, part: Part) -> PerThousand {
  match part {
    :flour => @flour
    :water => @water
    :ingredient(id) => if id == @id { 1000 } else { 0 }
  }
}

// The nanograms of a part in the ingredients that are weighed straight into a stage.
fn Recipe.part_added(self, part: Part, stage: StageId) -> Int {
  @ingredients.sum(
    each => Int(i128(@nanograms(:cell(each.id, stage))) * each.share_of(part) / 1000)
  )
}

fn Recipe.step(self, stage: Stage, added: Portion, kept: Int) -> Step {
  Step { added, kept, into: if stage.into is some(later) { @position(later) } else { 0 } }
}

fn Recipe.steps(self, part: Part) -> List<Step> {
  @stages.map(stage => {
    weight = @ingredients.sum(each => @nanograms(:cell(each.id, stage.id)))
    @step(stage, Portion { weight, part: @part_added(part, stage.id) }, @nanograms(:kept(stage.id)))
  })
}

// A bowl for each stage, in nanograms.
pub fn Recipe.follow(self, part: Part) -> List<Bowl> {
  claim result.size == @stages.size

  // **Counted once.** The flour in the ingredients is either in the dough or kept back, and the
  // same goes for any other part.
  claim result[@stages.size - 1].mixed.part + result[..@stages.size - 1].sum(bowl => bowl.kept.part)
    == @stages.sum(stage => @part_added(part, stage.id))

  bowls.pour(@steps(part))
}

// The nanograms of a part that are mixed in a stage, including what earlier stages bring to it.
pub fn Recipe.part_in(self, part: Part, stage: StageId) -> Int {
  @follow(part)[@position(stage)].mixed.part
}

// Steps that follow no part. They can be poured even if more is kept back than is mixed, so a
// recipe can be checked for that.
fn Recipe.weight_steps(self, weigh: fn(Slot) -> Int) -> List<Step> {
  @stages.map(stage => {
    weight = @ingredients.sum(each => weigh(:cell(each.id, stage.id)))
    @step(stage, Portion { weight, part: 0 }, weigh(:kept(stage.id)))
  })
}

// The nanograms of the dough's flour that have been through a stage.
pub fn Recipe.flour_through(self, stage: StageId) -> Int {
  var steps = @weight_steps(slot => @nanograms(slot))
  steps[@position(stage)].added.part = @part_in(:flour, stage)
  bowls.pour(steps)[steps.size - 1].mixed.part
}

// What a stage weighs before any is kept back, in nanograms.
pub fn Recipe.exact_weight(self, stage: StageId) -> Int {
  bowls.pour(@weight_steps(slot => @nanograms(slot)))[@position(stage)].mixed.weight
}

// The same in tenths of a gram, as the sum of the rounded weights that go into it.
pub fn Recipe.weight(self, stage: StageId) -> Int {
  bowls.pour(@weight_steps(slot => @tenths(slot)))[@position(stage)].mixed.weight
}

// The tenths of a gram that go on from a stage, once some has been kept back.
pub fn Recipe.passed_on(self, stage: StageId) -> Int { @weight(stage) - @tenths(:kept(stage)) }

// The stages that go straight into this one.
pub fn Recipe.feeders(self, stage: StageId) -> List<Stage> {
  @stages.filter(each => each.into == some(stage))
}
