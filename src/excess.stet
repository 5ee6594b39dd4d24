// How to tell that an answer has more of an ingredient than is called for. It can be *above its
// percentage* of the dough's flour, or *beyond its recipe* in one stage. These tests ask that:
//
// - `Answer.piles_in`, in harms.stet, asks about both, which NOTES.md calls *piled in*. It ranks
//   finished answers, so it works in whole numbers, from the percentages as they're shown.
// - `Extra.is_beyond_recipe`, in piles.stet, only asks about the recipe, for all that's in an early
//   stage's bowl. So it also sees salt that was just moved there from the dough's bowl.
// - `Goals.overfills_dough` and `Goals.overfeeds_a_stage`, in wetness.stet, rank nothing. They tell
//   the second search to try again. The first looks for too much in the last bowl, and the second
//   for too much starter in an early stage.
import ./measures { Measure, Space, part_in }
import ./recipe { IngredientId, Recipe, StageId }
import ./solver { least_grams }

// What a stage's own recipe is measured against.
pub type Base = flour(StageId) | weight(StageId)

// A stage with no flour, such as a soaker, goes by its weight. Having flour takes 0.1 g, but each
// caller allows a different microgram or two for the solver's last digits. The solver often leaves
// a stage just 0.1 g, so making them agree would change some answers.
pub fn Base.for_stage(stage: StageId, has_flour: Bool) -> Base {
  if has_flour { :flour(stage) } else { :weight(stage) }
}

pub fn Base.measure(self) -> Measure {
  match self {
    :flour(stage) => part_in(:flour, stage)
    :weight(stage) => :weight(stage)
  }
}

pub fn Base.nanograms(self, recipe: Recipe) -> Int {
  match self {
    :flour(stage) => recipe.part_in(:flour, stage)
    :weight(stage) => recipe.exact_weight(stage)
  }
}

// Whether visibly more of it reaches the dough at `point` than the flour there calls for.
pub fn is_above_percentage(id: IngredientId, space: Space, point: [F64]) -> Bool {
  in_dough = part_in(:ingredient(id), space.recipe.dough())
  exceeds(in_dough, flour_growth(space, point), space, point)
}

// Whether a stage has visibly more of something at `point` than it has now, and than its recipe
// calls for once it's `stage_growth` times as large.
pub fn is_beyond_recipe(measure: Measure, stage_growth: F64, space: Space, point: [F64]) -> Bool {
  exceeds(measure, max(stage_growth, 1.0), space, point)
}

// Whether a measure is visibly more at `point` than so many times what it is now.
pub fn exceeds(measure: Measure, times: F64, space: Space, point: [F64]) -> Bool {
  space.value(measure, point) > times * space.value(measure, space.start()) + least_grams / 2
}

// How many times as large a measure is at `point`.
pub fn growth(measure: Measure, space: Space, point: [F64]) -> F64 {
  space.value(measure, point) / space.value(measure, space.start())
}

pub fn flour_growth(space: Space, point: [F64]) -> F64 {
  growth(part_in(:flour, space.recipe.dough()), space, point)
}
