// Finds grams for a recipe's slots that meet every *demand*, and as many *wishes* as they can.
//
// Each round replaces the measures by their tangents and solves that linear problem, as in Newton's
// method. It works in floats and only proposes an answer, which sheet.stet then checks.
part rescue

import ./measures { Measure, Space, max_swelling }
import ./recipe { max_tenths }
import ./region { Region, dot }

pub type Goal =
  | equal(Measure, F64)
  | ratio(Measure, Measure, F64)
  | at_least(Measure, F64)
  | at_most(Measure, F64)
  | ratio_at_least(Measure, Measure, F64)
  | ratio_at_most(Measure, Measure, F64)

// A ratio says nothing about an empty bowl, so what it's measured against has to weigh this much.
pub const least_grams = 0.1

// Most problems settle in three or four.
const max_rounds = 20

// Earlier wishes count for more. A `floor` below zero allows negative amounts.
pub fn solve(space: Space, demands: [Goal], wishes: [Goal], floor: F64 = 0) -> List<F64>? {
  solve_from(space.start(), space, demands, wishes, floor)
}

// The same, for when an answer is likelier to be near `first` than near the recipe as it is.
pub fn solve_from(
  first: [F64],
  space: Space,
  demands: [Goal],
  wishes: [Goal],
  floor: F64 = 0,
) -> List<F64>? {
  starts = starting_points(space, first)
  for start in starts {
    wished = settle(space, start, demands, wishes, floor)
    if meets_all(space, wished, demands) { return wished }

    // The wishes can pull each round a different way, so this looks nearby without them.
    nearby = settle(space, wished, demands, [], floor)
    if meets_all(space, nearby, demands) { return nearby }
  }

  // They can also lead into a corner that the tangents see no way out of.
  for start in starts {
    point = settle(space, start, demands, [], floor)
    if meets_all(space, point, demands) { return point }
  }

  none
}

// Moves to the end the wishes that could only be met by changing the mixture that's kept back.
// Otherwise a levain is drowned, so that less of its flour is kept back and no flour has to move.
pub fn plainest_first(space: Space, demands: [Goal], wishes: [Goal]) -> List<Goal> {
  simpler = space.with_same_kept_mix()
  point = next_point(simpler, space.start(), demands, wishes, 0)
  if not meets_all(simpler, point, demands) { return copy wishes }
  wishes.sorted_by(wish => not meets_all(simpler, point, [wish]))
}

// Tangents can mislead, most of all where a stage is empty or kept back whole. So after the first
// come the recipe with nothing kept, and then a little of everything everywhere.
fn starting_points(space: Space, first: [F64]) -> List<List<F64>> {
  slots = space.recipe.amounts.keys()
  if not slots.any(slot => slot is :kept(_)) { return [copy first] }  // Every tangent is exact.

  none_kept = slots.map(slot => if slot is :kept(_) {
    0.0
  } else {
    measures.grams(space.recipe.nanograms(slot))
  })

  even = slots.map(slot => if slot is :kept(_) { 50.0 } else { 100.0 })
  [copy first, none_kept, even]
}

fn settle(space: Space, start: [F64], demands: [Goal], wishes: [Goal], floor: F64) -> List<F64> {
  var point = copy start
  for _ in 0..max_rounds {
    previous = replace(edit point, next_point(space, point, demands, wishes, floor))
    if is_near(point, previous) { break }
  }

  point
}

fn next_point(
  space: Space,
  point: [F64],
  demands: [Goal],
  wishes: [Goal],
  floor: F64,
) -> List<F64> {
  var region = allowed_region(space, point, demands, floor)

  // A wish that can't be met in full waits its turn again, so that it doesn't use up the room that
  // later ones need.
  var missed = List<Condition>()
  for wish in wishes {
    condition = wish.tangent(space, point)
    if not try_to_meet(edit region, condition) { missed.push(condition) }
  }

  for condition in missed { pursue(edit region, condition) }
  for variable, slot in space.recipe.amounts.keys() {
    region.approach(space.form(:amount(slot), point), point[variable])
  }

  region.point()
}

fn allowed_region(space: Space, point: [F64], demands: [Goal], floor: F64) -> Region {
  var region = Region.new(point.size, floor)
  for stage in space.recipe.stages {
    region.at_least(space.form(:passed_on(stage.id), point), floor)
  }

  for demand in demands { pursue(edit region, demand.tangent(space, point)) }
  region
}

// A goal in linear terms: a form with its least value, and a form with its target.
type Condition { at_least: (List<F64>, F64)?, equal: (List<F64>, F64)? }

fn Goal.tangent(self, space: Space, point: [F64]) -> Condition {
  match self {
    :equal(measure, grams) => Condition {
      at_least: none,
      equal: (space.form(measure, point), grams),
    }
    :at_least(measure, grams) => Condition {
      at_least: (space.form(measure, point), grams),
      equal: none,
    }
    :at_most(measure, grams) => Condition {
      at_least: (space.form(measure, point).map(gain => -gain), -grams),
      equal: none,
    }
    :ratio_at_least(part, whole, ratio) => Condition {
      at_least: (excess(space.form(part, point), space.form(whole, point), ratio), 0.0),
      equal: none,
    }
    :ratio_at_most(part, whole, ratio) => Condition {
      at_least: (
        excess(space.form(part, point), space.form(whole, point), ratio).map(gain => -gain),
        0.0,
      ),
      equal: none,
    }
    :ratio(part, whole, ratio) => {
      whole_form = space.form(whole, point)
      equal = (excess(space.form(part, point), whole_form, ratio), 0.0)
      Condition { at_least: (whole_form, least_grams), equal }
    }
  }
}

// The form of how much more there is of a part than its ratio to the whole calls for.
fn excess(take part: List<F64>, whole: [F64], ratio: F64) -> List<F64> {
  for variable, gain in whole { part[variable] -= ratio * gain }
  part
}

fn pursue(edit region: Region, condition: Condition) {
  if condition.at_least is some((form, low)) { region.at_least(form, low) }
  if condition.equal is some((form, target)) { region.approach(form, target) }
}

fn try_to_meet(edit region: Region, condition: Condition) -> Bool {
  if condition.at_least is some((form, low)) { region.at_least(form, low) }
  if condition.equal is some((form, target)) { region.try_equal(form, target) } else { true }
}

// How far off a result may be, in grams. Floats are coarser in a larger batch.
fn tolerance(point: [F64]) -> F64 { 1e-7 + 1e-12 * point.sum(grams => grams.abs()) }

fn is_near(point: [F64], other: [F64]) -> Bool {
  allowed = tolerance(point)
  for variable, grams in point {
    if (grams - other[variable]).abs() > allowed { return false }
  }

  true
}

pub fn meets_all(space: Space, point: [F64], demands: [Goal]) -> Bool {
  allowed = 10 * tolerance(point)
  demands.all(demand => {
    condition = demand.tangent(space, point)
    if condition.at_least is some((form, low)) and dot(form, point) < low - allowed { return false }
    if condition.equal is some((form, target)) {
      (dot(form, point) - target).abs() <= allowed
    } else {
      true
    }
  })
}
