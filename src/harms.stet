// What an answer can spoil, even though it keeps the locks and gives the figure that was typed.
import ./excess { Base }
import ./figures { Figure }
import ./recipe { Ingredient, Recipe, Slot, StageId, nanograms_per_tenth }
import ./roles
import ./wishes
import ./measures { max_swelling }

// Whether typing this figure is meant to leave every other wetness alone. Typing an ingredient's
// grams or the wettest one's percentage is a way to change a wetness.
pub fn spares_wetness(typed: Figure, recipe: Recipe) -> Bool {
  if typed.is_ingredient_grams() { return false }
  not (typed is :percent(id) and roles.is_wettest(recipe.ingredient(id), recipe))
}

pub data Harm {
  changes_dough: Bool = false,
  changed_count: Size = 0,
  piled_count: Size = 0,
  thinned_count: Size = 0,
}

// Whether the second search's answer, which does this harm, should replace the `usual` one. It may
// lose a wetness that was only kept by piling something in. If both lose the same, it's the one
// that hasn't held the flour still for a percentage's sake.
pub fn Harm.beats(self, usual: Harm) -> Bool {
  if self == usual { return @changed_count > 0 }
  @piled_count < usual.piled_count or @worst_first() < usual.worst_first()
}

fn Harm.worst_first(self) -> (Bool, Int, Int, Int) {
  (@changes_dough, @changed_count, @piled_count, @thinned_count)
}

pub fn harm(before: Recipe, after: Recipe, typed: Figure, locks: [Figure]) -> Harm {
  answer = Answer { before, after, typed, fixed: locks + [typed] }
  changed = after.stages.filter(stage => answer.changes_wetness(stage.id))
  Harm {
    changes_dough: changed.any(stage => stage.id == before.dough()),
    changed_count: changed.size,
    piled_count: before.ingredients.count(each => answer.piles_in(each)),
    thinned_count: before.ingredients.count(each => answer.thins_out(each)),
  }
}

// Counts of the ingredients with no flour whose percentage has moved. One is *held* if it has a
// locked cell, and just didn't follow the flour down. Otherwise it has *strayed*.
pub data LostPercentages { strayed_count: Size = 0, held_count: Size = 0 }

pub fn LostPercentages.beats(self, other: LostPercentages) -> Bool {
  @strayed_count == 0 and (other.strayed_count > 0 or @held_count < other.held_count)
}

pub fn lost_percentages(
  before: Recipe,
  after: Recipe,
  typed: Figure,
  locks: [Figure],
) -> LostPercentages {
  answer = Answer { before, after, typed, fixed: locks + [typed] }
  lost = before.ingredients.filter(each => {
    percent = Figure.percent(each.id)
    roles.role(each, before, answer.fixed) is :flourless
      and percent.reading(after) != percent.reading(before)
  })

  held_count = lost.count(each => answer.holds_up(each))
  LostPercentages { strayed_count: lost.size - held_count, held_count }
}

// Whether under a third of the dough is left.
pub fn has_shrunk(before: Recipe, after: Recipe) -> Bool {
  max_swelling * after.weight(after.dough()) < before.weight(before.dough())
}

// Whether an early stage has swollen with something other than flour.
pub fn swamps_a_stage(before: Recipe, after: Recipe) -> Bool {
  wishes.early_stages(before).any(stage => {
    (was, now) = (i128(before.exact_weight(stage)), i128(after.exact_weight(stage)))
    now > max_swelling * was
      and now * before.part_in(:flour, stage) > max_swelling * was * after.part_in(:flour, stage)
  })
}

// Whether one answer loses fewer wetnesses than another, or as many without swelling the batch as
// the other does. It mustn't pile more in.
pub fn spoils_less(
  one: Recipe,
  other: Recipe,
  before: Recipe,
  typed: Figure,
  locks: [Figure],
) -> Bool {
  (its, others) = (harm(before, one, typed, locks), harm(before, other, typed, locks))
  if its.piled_count > others.piled_count { return false }
  if its.lost_wetnesses() != others.lost_wetnesses() {
    return its.lost_wetnesses() < others.lost_wetnesses()
  }

  batch_weight(other) > max_swelling * max(batch_weight(one), batch_weight(before))
}

fn Harm.lost_wetnesses(self) -> (Bool, Int) { (@changes_dough, @changed_count) }

fn batch_weight(recipe: Recipe) -> Int { recipe.ingredients.sum(each => recipe.total(each.id)) }

type Answer { before: read Recipe, after: read Recipe, typed: Figure, fixed: List<Figure> }

// Whether a wetness that wasn't typed no longer reads as it did.
fn Answer.changes_wetness(self, stage: StageId) -> Bool {
  wetness = Figure.wetness(stage)
  @typed != wetness and wetness.reading(@after) != wetness.reading(@before)
}

// More of something isn't piled in if it only followed its stage, unless the stage grew to bring it
// along, as a soaker can for a wetter dough. excess.stet compares this with the tests like it.
fn Answer.piles_in(self, ingredient: Ingredient) -> Bool {
  if @percent_gain(ingredient) <= 0 { return false }

  has_more = @after.total(ingredient.id) > @before.total(ingredient.id)
  outgrows = roles.free_stages(ingredient, @before, @fixed).any(at => @outgrows(ingredient, at))
  match roles.role(ingredient, @before, @fixed) {
    :adjustable | :settled => false
    :flourless => outgrows or (has_more and @types_doughs_wetness())
    :starter => outgrows and has_more
  }
}

// Whether it was cut to give the dough's wetness, while the dough still had liquid of its own.
fn Answer.thins_out(self, ingredient: Ingredient) -> Bool {
  dough = @before.dough()
  liquid = wishes.main_liquid(@before, dough) else return false
  @types_doughs_wetness()
    and @after.tenths(:cell(liquid, dough)) > 0
    and roles.role(ingredient, @before, @fixed) is :flourless
    and @percent_gain(ingredient) < 0
}

fn Answer.holds_up(self, ingredient: Ingredient) -> Bool {
  roles.fixed_tenths(ingredient.id, @before, @fixed) > 0
    and @percent_gain(ingredient) > 0
    and @after.total(ingredient.id) <= @before.total(ingredient.id)
}

fn Answer.types_doughs_wetness(self) -> Bool { @typed == :wetness(@before.dough()) }

fn Answer.percent_gain(self, ingredient: Ingredient) -> Int {
  percent = Figure.percent(ingredient.id)
  if (percent.reading(@before), percent.reading(@after)) is (some(was), some(now)) {
    now - was
  } else {
    0
  }
}

// Whether its cell has visibly more of it, for the size of the stage, than the stage's recipe had.
// Unlike in `excess.is_beyond_recipe`, the same grams in a smaller stage count as more.
fn Answer.outgrows(self, ingredient: Ingredient, stage: StageId) -> Bool {
  base = Base.for_stage(stage, has_flour: Figure.wetness(stage).reading(@before) is not none)
  (was, now) = (base.nanograms(@before), base.nanograms(@after))

  slot = Slot.cell(ingredient.id, stage)
  visible = @after.nanograms(slot) - nanograms_per_tenth / 2
  i128(visible) * was > i128(@before.nanograms(slot)) * now
}
