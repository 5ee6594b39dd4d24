// A recipe: its ingredients, its mixing stages, and how much of each ingredient goes into each.

pub type IngredientId = distinct Int
pub type StageId = distinct Int

// Ten tonnes. A batch has to end somewhere for the solver's arithmetic to stay accurate.
pub const max_tenths = 100_000_000
pub const nanograms_per_tenth = 100_000_000

pub type Tenths = Int where 0 <= it <= max_tenths
pub type Nanograms = Int where 0 <= it <= max_tenths * nanograms_per_tenth
pub type PerThousand = Int where 0 <= it <= 1000

// `tenths` is what the baker sees and weighs, in tenths of a gram. `nanograms` is the same weight
// before rounding, so that a recipe which is scaled down and up again keeps its proportions.
pub data Amount { tenths: Tenths, nanograms: Nanograms }

pub fn Amount.of_tenths(tenths: Tenths) -> Amount {
  Amount { tenths, nanograms: tenths * nanograms_per_tenth }
}

// `flour` and `water` say how much of its weight counts as each.
pub data Ingredient { id: IngredientId, name: Text, flour: PerThousand, water: PerThousand }
  where flour + water <= 1000, "its flour and water come to more than 100%"

// Each stage goes into a later one, apart from the last, which is the dough.
pub data Stage { id: StageId, name: Text, into: StageId? }

pub type Stages = List<Stage> where it.size > 0, "a recipe needs a stage"

// A place for an amount: an ingredient that's weighed into a stage, or the part of a stage that's
// kept back for tomorrow.
pub type Slot = cell(IngredientId, StageId) | kept(StageId)

pub data Recipe {
  title: Text,
  ingredients: List<Ingredient>,
  stages: Stages,
  // A slot that isn't here is empty, and the solver never fills it.
  amounts: Map<Slot, Amount>,
  loaf: Nanograms,
}

pub fn Recipe.tenths(self, slot: Slot) -> Tenths { @amounts.get(slot)?.tenths else 0 }

// A total is never stored, so it can't disagree with its cells.
pub fn Recipe.total(self, ingredient: IngredientId) -> Int {
  @stages.sum(stage => @tenths(:cell(ingredient, stage.id)))
}
