// Rebalances a recipe after a change: turns locks and a typed figure into the solver's goals, and
// its answer back into a recipe. choice.stet says when each kind of answer is tried.
part scraps, piles

import ./excess { Base }
import ./figures { Figure }
import ./harms
import ./measures { Measure, Space, max_swelling, part_in }
import ./recipe { Ingredient, IngredientId, Nanograms, Recipe, Slot, StageId, nanograms_per_tenth }
import ./roles
import ./rounding { Pin, TooHeavy }
import ./solver { Goal, least_grams }
import ./wetness
import ./wishes { Preference }

// A figure that the baker has typed, as a count of its last decimal place.
pub data Entry { figure: Figure, reading: Int }

// `draft` is `before` with any rows, stages and cells added or removed, and not yet balanced.
pub data Change {
  before: read Recipe,
  draft: Recipe,
  typed: Entry?,
  preference: Preference,
  // Whether a locked weight is held at the tenths that it shows, and not at its unrounded value.
  holds_shown_weights: Bool = false,
  // Goals that are demanded as well as the locks and the typed figure.
  limits: List<Goal> = [],
}

// A total that shows 474.1 g may be 474.02 g before rounding, and still has to allow 474.1 g in one
// of its cells.
pub fn Change.allowing_for_rounding(take self, locks: [Figure]) -> Change {
  as_shown = Change { ..self, holds_shown_weights: true }
  if as_shown.demands(locks) == @demands(locks) or @solve(locks) is not none { return self }
  point = as_shown.solve(locks) else return self

  // A few hundredths of a gram can be all that a huge stage needs to keep back, which is no answer.
  space = Space.new(@draft)
  limit = F64(max_swelling) * max(space.value(:batch, space.start()), @dough_grams())
  if space.value(:batch, point) <= limit { as_shown } else { self }
}

// Returns none if the solver can't make the change while these figures are locked.
pub fn Change.usual_answer(self, locks: [Figure]) -> Recipe? {
  @recipe_at(try @solve(locks), locks)
}

// Another answer, for when the `usual` one does harm.
pub fn Change.answer_keeping_wetnesses(self, locks: [Figure], usual: Recipe) -> Recipe? {
  fixed = locks + [(try @typed).figure]
  first = Space.new(usual).start()
  point = wetness.solve(Space.new(@draft), @demands(locks), fixed, @dough_grams(), first)
  @recipe_at(point, locks)
}

// Another answer, in which what has no flour keeps its percentage. Returns none if flour and the
// wettest ingredient can't give the typed figure with every other wetness as it was.
pub fn Change.answer_keeping_percentages(self, locks: [Figure]) -> Recipe? {
  fixed = locks + [(try @typed).figure]
  point = try wetness.solve_strictly(Space.new(@draft), @demands(locks), fixed, @dough_grams())
  @recipe_at(point, locks)
}

// Another answer, which doesn't try for a proportion by changing the mixture that's kept back.
// Returns none if the usual one didn't either.
pub fn Change.answer_with_same_kept_mix(self, locks: [Figure]) -> Recipe? {
  if @preference is :same_weights { return none }
  wished = @wished(locks)
  plainer = @plainest_first(wished, locks)
  if plainer == wished { return none }
  @recipe_at(try @solve_for(plainer, locks), locks)
}

// Another answer, in which a fixed fraction of each stage is kept back, so none gains by swelling.
pub fn Change.answer_with_fixed_kept_fractions(self, locks: [Figure]) -> Recipe? {
  @recipe_at(try solver.solve_steadily(Space.new(@draft), @demands(locks), @wished(locks)), locks)
}

pub fn Change.is_within_limits(self, recipe: Recipe) -> Bool {
  solver.meets_all(Space.new(@draft), Space.new(recipe).start(), @limits)
}

fn Change.recipe_at(self, point: [F64], locks: [Figure]) -> Recipe {
  var recipe = rounding.round(Space.new(@draft), point, @pins(locks))
  recipe.loaf = @loaf_after(recipe, locks)
  recipe
}

pub fn Change.solve(self, locks: [Figure], floor: F64 = 0) -> List<F64>? {
  @solve_for(@wished(locks), locks, floor)
}

fn Change.wished(self, locks: [Figure]) -> List<Goal> {
  match @preference {
    :same_weights => @plainest_first(wishes.same_weights(@draft, locks), locks)
    :same_proportions => wishes.same_proportions(@before, @dough_grams())
  }
}

fn Change.plainest_first(self, wished: [Goal], locks: [Figure]) -> List<Goal> {
  solver.plainest_first(Space.new(@draft), @demands(locks), wished)
}

fn Change.solve_for(self, wished: [Goal], locks: [Figure], floor: F64 = 0) -> List<F64>? {
  (space, demands) = (Space.new(@draft), @demands(locks))

  // Thousands of loaves could be had from a light batch, but only by making them crumbs.
  if floor < 0 or @dough_grams() > solver.modest_grams {
    return solver.solve(space, demands, wished, floor)
  }

  solver.solve_firmly(space, demands, wished)
}

// Locks that are held at their unrounded values can never contradict each other.
fn Change.demands(self, locks: [Figure]) -> List<Goal> {
  before = Space.new(@before)
  var demands = locks.filter_map(figure => match try terms(figure, @before) {
    (grams, none) if @holds_shown_weights and is_weighed(figure) =>
      Goal.equal(grams, F64(try figure.reading(@before)) / 10)
    (grams, none) => Goal.equal(grams, before.value(grams, before.start()))
    (part, some(whole)) => wishes.same_ratio(before, part, whole)
  })

  if @typed is some(entry) and terms(entry.figure, @draft) is some((part, whole)) {
    demands.push(
      if whole is some(base) {
        :ratio(part, base, entry.value() / 100)
      } else {
        :equal(part, entry.value())
      }
    )
  }

  // The dough is the loaves times their weight. If either is free, it follows the dough.
  dough = Measure.weight(@draft.dough())
  if @fixes(:loaves, locks) {
    demands.push(
      if @fixes(:loaf_weight, locks) or @loaves() == 0 {
        :equal(dough, @dough_grams())
      } else {
        :at_least(dough, @loaves() * least_grams)
      }
    )
  }

  demands + @limits
}

// A figure as so many grams, or as one measure against another. Loaves aren't either.
fn terms(figure: Figure, recipe: Recipe) -> (Measure, Measure?)? {
  dough = recipe.dough()
  match figure {
    :amount(slot) => (:amount(slot), none)
    :total(id) => (:total(id), none)
    :weight(stage) => (:weight(stage), none)
    :flour(stage) => (part_in(:flour, stage), none)
    :water(stage) => (part_in(:water, stage), none)
    :percent(id) => (part_in(:ingredient(id), dough), part_in(:flour, dough))
    :wetness(stage) => (part_in(:water, stage), part_in(:flour, stage))
    :flour_share(stage) => (:part(:flour, stage, dough), part_in(:flour, dough))
    :loaves | :loaf_weight => none
  }
}

fn Entry.value(self) -> F64 { F64(@reading) / F64(10.pow(@figure.unit().places)) }

fn Change.typed_value(self, figure: Figure) -> F64? {
  if @typed is some(entry) and entry.figure == figure { entry.value() } else { none }
}

fn Change.fixes(self, figure: Figure, locks: [Figure]) -> Bool {
  locks.has(figure) or @typed_value(figure) is not none
}

fn Change.loaves(self) -> F64 {
  @typed_value(:loaves) else F64(@before.exact_weight(@before.dough())) / F64(@before.loaf)
}

fn Change.loaf_grams(self) -> F64 { @typed_value(:loaf_weight) else measures.grams(@before.loaf) }

fn Change.dough_grams(self) -> F64 { @loaves() * @loaf_grams() }

// A loaf has to fit its tin, so its weight only follows the dough if the count can't.
fn Change.loaf_after(self, recipe: Recipe, locks: [Figure]) -> Nanograms {
  if @typed is some(entry) and entry.figure is :loaf_weight {
    return entry.reading * nanograms_per_tenth
  }

  if locks.has(:loaf_weight) or not @fixes(:loaves, locks) or @loaves() == 0 { return @before.loaf }

  nanograms = (F64(recipe.exact_weight(recipe.dough())) / @loaves()).round().to_int()
    else fail TooHeavy {}
  Nanograms.of(nanograms) else fail TooHeavy {}
}

// Whether a figure is a sum of rounded weights.
fn is_weighed(figure: Figure) -> Bool { figure is :amount(_) | :total(_) | :weight(_) }

// Those figures have to come out at the tenths that they show.
fn Change.pins(self, locks: [Figure]) -> List<Pin> {
  var entries = locks.filter_map(figure => Entry { figure, reading: try figure.reading(@before) })
  if @typed is some(entry) { entries.push(entry) }
  entries.filter_map(entry => {
    if not is_weighed(entry.figure) { return none }
    Pin { measure: (try terms(entry.figure, @draft)).0, tenths: entry.reading }
  })
}
