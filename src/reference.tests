// A second opinion on whether some figures can all be had at once. It shares no code with the
// solver, so it has mistakes of its own if any.
//
// Once the fraction that's kept back of each stage is chosen, every figure of the model is linear
// in the weights. So this tries some fractions, and solves for the weights by the textbook's
// simplex method. What it finds is checked against the model. If nothing is kept back it misses
// nothing. Otherwise it missed 3% of the answers that the table found on wild recipes, and 9% on
// the sourdough, so the counts of the table's misses may be a little low.
import random
import ./figures { Figure }
import ./model { Model, base, scale }
import ./recipe { IngredientId, Recipe, StageId }

// A figure with its unrounded value. That's none for a percentage that mustn't be shown.
pub data Target { figure: Figure, value: F64? }

pub fn as_in(recipe: Recipe, held: [Figure]) -> List<Target> {
  model = Model.of(recipe)
  held.map(figure => Target { figure, value: figure.reading(recipe).map(_ => model.value(figure)) })
}

pub fn typed(figure: Figure, reading: Int) -> Target {
  Target { figure, value: F64(reading) / scale(figure) }
}

// The most of an ingredient that a stage may hold: some grams, and so much for each gram of `size`.
pub data Limit { id: IngredientId, stage: StageId, size: Figure, grams: F64 = 0, per_gram: F64 = 0 }

fn Limit.counted(self, model: Model) -> F64 {
  model.grams_in(@id, @stage) - @per_gram * model.grams(@size)
}

// An answer counts if it weighs at most half a tonne.
const max_grams = 500_000.0

// Whether the cells that are filled in a recipe can be reweighed to meet all the targets.
pub fn can_meet(recipe: Recipe, targets: [Target], limits: [Limit] = []) -> Bool {
  now = Model.of(recipe).kept_shares.map(share => share.clamp(0, 1))
  can_keep = recipe.stages.map(stage => recipe.amounts.has(:kept(stage.id)))
  var rng = random.new(0)
  for attempt in 0..if can_keep.has(true) { 12 } else { 1 } {
    kept_shares = List.filled_by(now.size, at => {
      if attempt == 0 or not can_keep[at] { return now[at] }
      [0.0, now[at], now[at] * 2 * rng.float(), rng.float()][rng.below(4)].clamp(0, 1)
    })

    if can_meet_with(recipe, kept_shares, targets, limits) { return true }
  }

  false
}

fn can_meet_with(recipe: Recipe, kept_shares: [F64], targets: [Target], limits: [Limit]) -> Bool {
  // The variables are the filled cells, and then the loaf's weight.
  count = 1 + recipe.amounts.count((slot, _) => slot is :cell(_, _))
  units = List.filled_by(count, at => {
    model_at(recipe, kept_shares, List.filled_by(count, other => if other == at {
      1.0
    } else {
      0.0
    }))
  })

  var rows: List<Row> = [
    Row { gains: List.filled(count, 1.0), relation: :at_most, grams: max_grams },
    Row { gains: gains(units, :loaf_weight), relation: :at_least, grams: 0.1 },
  ]
  for target in targets { rows += rows_for(target, recipe, units) }
  for limit in limits {
    rows.push(Row {
      gains: units.map(unit => limit.counted(unit)),
      relation: :at_most,
      grams: limit.grams,
    })
  }

  point = nearest_point(rows, count)
  found = model_at(recipe, kept_shares, point)
  point.all(grams => grams > -1e-9)
    and point.sum() < max_grams + 1
    and targets.all(target => meets(found, target))
    and limits.all(limit => limit.counted(found) < limit.grams + 1e-8)
}

fn model_at(recipe: Recipe, kept_shares: [F64], point: [F64]) -> Model {
  var next = 0
  cells = recipe.stages.map(stage => recipe.ingredients.map(each => {
    if not recipe.amounts.has(:cell(each.id, stage.id)) { return 0.0 }
    next += 1
    point[next - 1]
  }))

  Model { recipe, cells, kept_shares: copy kept_shares, loaf: point[next] }
}

fn meets(model: Model, target: Target) -> Bool {
  grams = model.grams(target.figure)
  whole = base(target.figure, model.recipe).map(figure => model.grams(figure))
  value = target.value else return (whole else 0.0) < 0.099
  (whole else 1.0) > 0.099_999_9 and (grams - value * (whole else 1.0)).abs() < 1e-8
}

type Relation = equal | at_least | at_most

// A condition on a sum of the variables, each times its gain.
data Row { gains: List<F64>, relation: Relation, grams: F64 }

fn gains(units: [Model], figure: Figure) -> List<F64> { units.map(unit => unit.grams(figure)) }

fn rows_for(target: Target, recipe: Recipe, units: [Model]) -> List<Row> {
  part = gains(units, target.figure)
  whole = base(target.figure, recipe).map(figure => gains(units, figure))
  match (target.value, whole) {
    (none, none) => []  // It's an empty cell, which has no variable.
    (some(grams), none) => [Row { gains: part, relation: :equal, grams }]
    (none, some(flour)) => [Row { gains: flour, relation: :at_most, grams: 0.09 }]
    (some(ratio), some(against)) => [
      Row {
        gains: List.filled_by(part.size, at => part[at] - ratio * against[at]),
        relation: :equal,
        grams: 0,
      },
      Row { gains: against, relation: :at_least, grams: 0.1 },
    ]
  }
}

// The first phase of the simplex method. Each row gets a slack, and starts with an artificial
// variable that makes up its grams. It pivots until the sum of those is as small as it can be.
fn nearest_point(rows: [Row], count: Size) -> List<F64> {
  width = count + rows.size
  var tableau = List.filled_by(rows.size, at => {
    var slacks = List.filled(rows.size, 0.0)
    slacks[at] = match rows[at].relation {
      :equal => 0
      :at_least => -1
      :at_most => 1
    }

    rows[at].gains + slacks + [rows[at].grams]
  })

  // The variable that each row gives, or none while that's its artificial one.
  var basis = List<Size?>.filled(rows.size, none)
  for _ in 0..10 * width {
    var costs = List.filled(width, 0.0)
    for at, row in tableau {
      if basis[at] is none {
        for column in 0..width { costs[column] += row[column] }
      }
    }

    entering = costs.find_where(cost => cost > 1e-9) else break
    leaving = tableau.find_min_by(row => if row[entering] > 1e-11 {
      row[width] / row[entering]
    } else {
      F64.infinity()
    }) else break

    pivot = tableau[leaving].map(value => value / tableau[leaving][entering])
    for edit row in tableau {
      factor = row[entering]
      for column, value in pivot { row[column] -= factor * value }
    }

    (tableau[leaving], basis[leaving]) = (pivot, some(entering))
  }

  List.filled_by(
    count,
    variable => basis.find(some(variable)).map(at => tableau[at][width]) else 0.0,
  )
}
