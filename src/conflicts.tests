import ./helpers
import ./sample { bread_flour, dough, egg, levain, milk, salt, water, whole_wheat }

fn conflict(figure: Figure, reading: Int, locks: [Figure]) -> Conflict {
  before = sample.sourdough()
  change = helpers.typed_change(before, figure, reading, locks)
  expect change.solve(locks) is none
  explain(change, locks)
}

test "only the locks that are in the way are named, with the amount that would be negative" {
  locks: [Figure] = [:percent(salt), :flour(dough), :total(milk), :loaf_weight]
  found = conflict(:wetness(dough), 10_0, locks)
  expect found.locks == [:flour(dough), :total(milk)]

  // 600 g of water, less the 1770 g in the milk, the egg and the levain.
  expect found.shortfall == Shortfall { place: :slot(:cell(water, dough)), tenths: 1170_0 }
}

test "keeping back more than a locked stage holds is a negative amount too" {
  found = conflict(:amount(:kept(levain)), 2000_0, [:weight(levain), :percent(egg)])
  expect found.locks == [:weight(levain)]
  expect found.shortfall == Shortfall { place: :passed_on(levain), tenths: 300_0 }
}

test "locks that already decide a figure are named, with no shortfall" {
  found = conflict(:weight(dough), 9000_0, [:loaves, :wetness(dough), :loaf_weight])
  expect found == Conflict { locks: [:loaves, :loaf_weight], shortfall: none }
}

test "flours that come to 103% aren't said to be 0.1 g short" {
  found = conflict(:percent(bread_flour), 90_00, [:percent(whole_wheat)])
  expect found == Conflict { locks: [:percent(whole_wheat)], shortfall: none }
}

test "a little more whole wheat isn't said to need minus ten tonnes of water" {
  totals = [bread_flour, whole_wheat].map(id => Figure.total(id))
  found = conflict(:percent(whole_wheat), 14_86, totals + [:amount(:kept(levain))])
  expect found.locks.size == 3 and found.shortfall is none
}
