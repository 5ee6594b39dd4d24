import ./balance { Entry }
import ./wishes
import ./sample { dough, egg, levain, milk, salt, water }

fn conflict(figure: Figure, reading: Int, locks: [Figure]) -> Conflict {
  before = sample.sourdough()
  preference = wishes.preference_after(figure, locks)
  change = Change { before, draft: before, typed: Entry { figure, reading }, preference }
  expect change.solve(locks) is none
  explain(change, locks)
}

test "only the locks that are in the way are named, with the amount that would be negative" {
  locks: [Figure] = [:percent(salt), :flour(dough), :total(milk), :loaf_weight]
  found = conflict(:wetness(dough), 10_0, locks)
  expect found.locks == [:flour(dough), :total(milk)]

  // 600 g of water, less the 1770 g in the milk, the egg and the levain.
  expect found.shortfall == Shortfall { place: :slot(:cell(water, dough)), tenths: 1170_0 }
}

test "keeping back more than a locked stage holds is a negative amount too" {
  found = conflict(:amount(:kept(levain)), 2000_0, [:weight(levain), :percent(egg)])
  expect found.locks == [:weight(levain)]
  expect found.shortfall == Shortfall { place: :passed_on(levain), tenths: 300_0 }
}

test "locks that already decide a figure are named, with no shortfall" {
  found = conflict(:weight(dough), 9000_0, [:loaves, :wetness(dough), :loaf_weight])
  expect found == Conflict { locks: [:loaves, :loaf_weight], shortfall: none }
}
