import ./measures { part_in }
import ./sample { dough, levain, milk, water }

fn wetness(ratio: F64) -> Goal {
  :ratio(part_in(:water, dough), part_in(:flour, dough), ratio)
}

// The grams of one measure once the sample has been solved, to the milligram.
fn solved(measure: Measure, demands: [Goal], wishes: [Goal]) -> Text? {
  recipe = sample.sourdough()
  space = Space.new(recipe)
  space.value(measure, try solve(space, demands, wishes)).to_fixed(3)
}

test "the demands are met, though what's kept back makes them curved" {
  demands = [
    wetness(0.8),
    :equal(:amount(:cell(water, levain)), 300),
    :equal(:amount(:kept(levain)), 900),
  ]
  flour: [Goal] = [:equal(part_in(:flour, dough), 5000)]
  expect solved(part_in(:water, dough), demands, flour) == "4000.000"
}

test "an earlier wish wins, and a later one comes as near as it can" {
  demands: [Goal] = [:equal(:total(water), 1000)]
  wishes: [Goal] = [
    :equal(:amount(:cell(water, levain)), 750),
    :equal(:amount(:cell(water, dough)), 2730),
  ]
  expect solved(:amount(:cell(water, dough)), demands, wishes) == "250.000"
}

test "demands that need a negative amount have no answer" {
  demands = [wetness(0.1), :equal(part_in(:flour, dough), 6000), :equal(:total(milk), 1000)]
  expect solved(:total(water), demands, []) is none
}

test "a ratio can't be met by emptying the bowl" {
  expect solved(:weight(dough), [wetness(0.7), wetness(0.8)], []) is none
}
