// The grams of things in a recipe, as the solver needs them. A *point* gives the grams in each of
// the recipe's slots, and a *form* says how much a measure gains for a gram more in each.
//
// Weights are sums of slots, so their forms are the same everywhere. Flour and water aren't, since
// what's kept back of a stage takes a share of everything in it. Their forms are tangents, which
// give the exact value at their own point and a close one nearby.
import ./recipe { IngredientId, Part, Recipe, Slot, StageId, nanograms_per_tenth }
import ./region { dot }

pub type Measure =
  | amount(Slot)
  | total(IngredientId)
  | weight(StageId)
  | passed_on(StageId)
  | batch  // all that's weighed, which is the dough and what's kept back
  // How much of the part that's in one stage is still there in that stage or a later one.
  | part(Part, from: StageId, to: StageId)

pub fn part_in(part: Part, stage: StageId) -> Measure { :part(part, stage, stage) }

// A weight has swollen if it's over this many times another that would do, and has shrunk if that
// other is over this many times it.
pub const max_swelling = 3

pub const nanograms_per_gram = 10 * nanograms_per_tenth

pub fn grams(nanograms: Int) -> F64 { F64(nanograms) / F64(nanograms_per_gram) }

// A recipe's slots, numbered as the variables of a point.
pub type Space {
  pub readonly recipe: read Recipe,
  variables: Map<Slot, Size>,
  has_same_kept_mix: Bool = false,
}

pub fn Space.new(recipe: Recipe) -> Space {
  var variables = Map<Slot, Size>()
  for variable, slot in recipe.amounts.keys() { variables[slot] = variable }
  Space { recipe, variables }
}

// A simpler picture, in which what's kept back is always the mixture that it is now, whatever goes
// into its stage.
pub fn Space.with_same_kept_mix(self) -> Space { Space { ..self, has_same_kept_mix: true } }

// The point that the recipe is at.
pub fn Space.start(self) -> List<F64> {
  @recipe.amounts.map((_, amount) => grams(amount.nanograms))
}

pub fn Space.value(self, measure: Measure, point: [F64]) -> F64 {
  dot(@form(measure, point), point)
}

pub fn Space.form(self, measure: Measure, point: [F64]) -> List<F64> {
  var form = List.filled(@variables.size, 0.0)
  match measure {
    :amount(slot) => @add_slot(edit form, slot, 1)
    :total(id) => for stage in @recipe.stages { @add_slot(edit form, :cell(id, stage.id), 1) }
    :weight(stage) => @add_weight(edit form, stage)
    :passed_on(stage) => @add_passed_on(edit form, stage)
    :batch => for slot, _ in @variables {
      if slot is :cell(_, _) { @add_slot(edit form, slot, 1) }
    }
    :part(part, from, to) => {
      form = @part_form(part, from, point)
      var stage = from
      while stage != to {
        if @has_same_kept_mix {
          @keep_back_same_mix(edit form, stage)
        } else {
          @keep_back(edit form, stage, point)
        }

        stage = @recipe.stage(stage).into else panic("every stage leads to the dough")
      }
    }
  }

  form
}

fn Space.add_slot(self, edit form: [F64], slot: Slot, coefficient: F64) {
  if @variables.get(slot) is some(variable) { form[variable] += coefficient }
}

fn Space.add_weight(self, edit form: [F64], stage: StageId) {
  for ingredient in @recipe.ingredients { @add_slot(edit form, :cell(ingredient.id, stage), 1) }
  for feeder in @recipe.feeders(stage) { @add_passed_on(edit form, feeder.id) }
}

fn Space.add_passed_on(self, edit form: [F64], stage: StageId) {
  @add_weight(edit form, stage)
  @add_slot(edit form, :kept(stage), -1)
}

fn Space.part_form(self, part: Part, stage: StageId, point: [F64]) -> List<F64> {
  var form = List.filled(@variables.size, 0.0)
  for ingredient in @recipe.ingredients {
    share = ingredient.share_of(part)
    if share > 0 {
      @add_slot(edit form, :cell(ingredient.id, stage), F64(share) / 1000)
    }
  }

  for feeder in @recipe.feeders(stage) {
    for variable, gain in @form(:part(part, feeder.id, stage), point) { form[variable] += gain }
  }

  form
}

// Turns the form of a part in a stage into the tangent of `part * (1 - kept / weight)`.
fn Space.keep_back(self, edit form: [F64], stage: StageId, point: [F64]) {
  kept = @variables.get(:kept(stage)) else return
  weight_form = @form(:weight(stage), point)
  weight = dot(weight_form, point)
  if weight < 1e-6 { return }

  kept_share = point[kept] / weight
  strength = dot(form, point) / weight
  for variable, gain in weight_form {
    form[variable] = form[variable] * (1 - kept_share) + gain * strength * kept_share
  }

  form[kept] -= strength
}

// Takes as much of the part out with each gram that's kept back as a gram of the stage has now.
fn Space.keep_back_same_mix(self, edit form: [F64], stage: StageId) {
  kept = @variables.get(:kept(stage)) else return
  start = @start()
  weight = @value(:weight(stage), start)
  if weight >= 1e-6 { form[kept] -= dot(form, start) / weight }
}
