// For when Newton's method finds nothing, or runs off to tonnes.
//
// The more a stage weighs, the less of it is kept back, so a goal can seem to come ever nearer as
// the stage grows.
part of solver

const max_grams = F64(max_tenths) / 10

// A lighter answer only replaces one that's too heavy if it's under a tonne. Otherwise the baker
// did ask for tonnes, and is better refused than given a recipe that's out of proportion.
pub const modest_grams = 1e6

// As `solve`, with more ways to find an answer that isn't too heavy. If it gives one that is, the
// change really does call for that much.
pub fn solve_firmly(space: Space, demands: [Goal], wishes: [Goal]) -> List<F64>? {
  usual = solve(space, demands, wishes)
  if usual is some(point) and space.value(:batch, point) <= max_grams { return point }

  unswollen = Goal.at_most(:batch, F64(max_swelling) * space.value(:batch, space.start()))
  restrained = [unswollen] + wishes
  steady = solve_steadily(space, demands, restrained)
  if usual is none or is_modest(space, steady) { return steady }

  lightest = solve(space, demands + [Goal.at_most(:batch, max_grams)], restrained)
  if is_modest(space, lightest) { return lightest }
  if steady is none and lightest is none { none } else { usual }
}

fn is_modest(space: Space, found: List<F64>?) -> Bool {
  found is some(point) and space.value(:batch, point) <= modest_grams
}

// What's tried for the fraction of each stage that's kept back, as so many times what it is now,
// plus so much.
const fraction_changes = [(1.0, 0.0), (0.0, 0.0), (0.5, 0.0), (0.5, 0.5), (0.1, 0.9)]

// With those fractions held the problem is linear, so one round is exact and can't be led astray.
pub fn solve_steadily(space: Space, demands: [Goal], wishes: [Goal]) -> List<F64>? {
  start = space.start()
  slots = space.recipe.amounts.keys()
  for (times, plus) in fraction_changes {
    // The tangents are taken where no stage is empty, and each has its fraction kept back.
    var point = start.map(grams => grams + 1), held = copy demands
    for stage in space.recipe.stages {
      variable = slots.find(:kept(stage.id)) else continue
      weight = Measure.weight(stage.id)
      now = start[variable] / max(space.value(weight, start), least_grams)
      fraction = min(now * times + plus, 1.0)
      point[variable] = fraction * space.value(weight, point)
      held.push(:ratio(:amount(:kept(stage.id)), weight, fraction))
    }

    // The wishes are the slow part, so they wait until the demands are known to allow something.
    if meets_all(space, allowed_region(space, point, held, 0).point(), demands) {
      found = next_point(space, point, held, wishes, 0)
      if meets_all(space, found, demands) { return found }
    }

    if held.size == demands.size { break }  // Nothing is kept back.
  }

  none
}
